// A diagnosis as the customer reads it. An agent previews a draft with the same view.
import calls { Seen }
import icons { Icon }
import ../../share/explaining
import ../../share/explaining { Setting }
import ../../share/printing
import ../../src/cases
import ../../src/cases { CaseFile }
import ../../src/workflow { Diagnosis }
import ./wording { choice_in }

pub view AnswerCard(file: CaseFile, diagnosis: Diagnosis) {
  <section class="card stack answer" aria-label="The diagnosis">
    if not file.is_own { <p class="eyebrow">"Sent to {file.customer}"</p> }
    <DiagnosisText diagnosis={diagnosis}/>
    if file.is_own and file.allowed.has(:close) {
      <div class="row">
        // allow(unchecked-edit): the customer may well have watched this answer arrive.
        <button class="primary" on.click={await Server.cases.close(Seen.of(file.version))}>
          "That fixed it"
        </button>
        <span class="muted">"Still wrong? Correct the report to show the new top sheet."</span>
      </div>
    }
  </section>
}

pub view DiagnosisText(diagnosis: Diagnosis) {
  changes = explaining.changes(diagnosis.report, diagnosis.used)

  <hgroup>
    <h2 class="headline">
      if changes.is_empty() {
        "Your top sheet is as it should be"
      } else {
        "Change {changes.size.with_noun("setting", "settings")}, and print again"
      }
    </h2>
    <p>
      "To make the booklet, keep the pile in order and fold it with the top sheet on the outside."
    </p>
  </hgroup>
  <ul class="settings">
    for setting in Setting.all key setting {
      <SettingCard diagnosis={diagnosis} setting={setting} is_changed={changes.has(setting)}/>
    }
  </ul>
  if not diagnosis.remark.is_blank() { <blockquote class="said">{diagnosis.remark}</blockquote> }
}

// A setting that needs no change still shows its proper value. So the customer ends up right even
// if several combinations matched, and the agent picked one that they hadn't used.
view SettingCard(diagnosis: Diagnosis, setting: Setting, is_changed: Bool) {
  proper = printing.proper_settings(diagnosis.report.binding)

  <li class.changed={is_changed}>
    <small>{setting.label}</small>
    <b>{choice_in(proper, setting)}</b>
    <span class="instruction">
      if is_changed {
        <Icon name={icons.wrench}/>
        "Change from “{choice_in(diagnosis.used, setting)}”"
      } else {
        <Icon name={icons.check}/>
        "Just check it"
      }
    </span>
  </li>
}
