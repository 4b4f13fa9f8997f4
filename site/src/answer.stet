// A diagnosis as the customer reads it. An agent previews a draft with the same view.
import calls { Seen }
import icons { Icon }
import ../../share/advising
import ../../share/advising { Instruction }
import ../../src/cases
import ../../src/cases { CaseFile }
import ../../src/workflow { Diagnosis }
import ./wording { back_cover_advice, choice_label }

pub view AnswerCard(file: CaseFile, diagnosis: Diagnosis) {
  <section class="card stack answer" aria-label="The diagnosis">
    if not file.is_own { <p class="eyebrow">"Sent to {file.customer}"</p> }
    <DiagnosisText diagnosis={diagnosis}/>
    if file.is_own and file.allowed.has(:close) {
      <div class="row">
        // allow(unchecked-edit): the customer may well have watched this answer arrive.
        <button class="primary" on.click={await Server.cases.close(Seen.of(file.version))}>
          "That fixed it"
        </button>
        <span class="muted">
          "Still wrong? Correct the report to show the new top sheet, or write to us if it's the same."
        </span>
      </div>
    }
  </section>
}

pub view DiagnosisText(diagnosis: Diagnosis) {
  changes = advising.changes(diagnosis.report, diagnosis.used)

  <hgroup>
    <h2 class="headline">
      if advising.is_surely_right(diagnosis.report) {
        "Your top sheet is as it should be"
      } else if changes.is_empty() {
        "Check these settings, and print again"
      } else {
        "Change {changes.size.with_noun("setting", "settings")}, and print again"
      }
    </h2>
    <p>
      "To make the booklet, keep the pile in order and fold it with the top sheet on the outside."
    </p>
  </hgroup>
  <ul class="settings">
    for instruction in advising.instructions(diagnosis.report, diagnosis.used) {
      <SettingCard instruction={instruction}/>
    }
  </ul>
  if back_cover_advice(diagnosis.report) is some(advice) {
    <p class="alert back-cover">{advice}</p>
  }
  if not diagnosis.remark.is_blank() { <blockquote class="said">{diagnosis.remark}</blockquote> }
}

// This isn't given the diagnosis, so that it can only show what the proved instruction says.
view SettingCard(instruction: Instruction) {
  <li class.changed={instruction.instead_of is not none}>
    <small>{instruction.setting.label}</small>
    <b>{choice_label(instruction.set_to)}</b>
    <span class="instruction">
      if instruction.instead_of is some(used) {
        <Icon name={icons.wrench}/>
        "Change from “{choice_label(used)}”"
      } else {
        <Icon name={icons.check}/>
        "Just check it"
      }
    </span>
  </li>
}
