// Where an agent picks an explanation, reads the draft over and sends it.
import calls
import editing { Draft }
import widgets/toasts
import ../../share/words { Remark }
import ../../src/cases { CaseFile, Version }
import ../../src/diagnosing
import ../../src/diagnosing { Proposal, ShownDraft }
import ./answer { DiagnosisText }
import ./explanations { Explanations }
import ./wording

pub view Workbench(file: CaseFile, proposal: Proposal) {
  live decision = calls.deciding_on(proposal)
  live may_diagnose = file.allowed.has(:diagnose)
  live drafted = if proposal.draft is some(draft) and not draft.is_withdrawn {
    some(copy draft.diagnosis.used)
  } else {
    none
  }

  fn send() {
    await Server.diagnosing.send(@decision.seen)
    toasts.show("The diagnosis has been sent.", kind: :success)
  }

  <Explanations report={file.report}>
    view beside_match(settings) {
      if @drafted == settings {
        <div><span class="badge primary">"Drafted below"</span></div>
      } else if @may_diagnose {
        <div>
          <button
            class.primary={@drafted is none and file.answer is none}
            on.click={
              await Server.diagnosing.draft(@decision.seen, settings)
              Window.focus("draft")
            }
          >
            "Draft this diagnosis"
          </button>
        </div>
      }
    }
  </Explanations>
  if proposal.draft is some(draft) {
    if draft.is_withdrawn {
      <WithdrawnDraft draft={draft} on.dismiss={await Server.diagnosing.discard(@decision.seen)}/>
    } else {
      <DraftCard
        version={file.version}
        draft={draft}
        is_waiting={not @may_diagnose}
        on.send={await send()}
        on.discard={await Server.diagnosing.discard(@decision.seen)}
      />
    }
  }
}

view DraftCard(version: Version, draft: ShownDraft, is_waiting: Bool, on.send, on.discard) {
  var is_editing = false

  <section id="draft" class="card stack unsent-diagnosis" aria-label="The draft" tabindex="-1">
    <p class="eyebrow">"Draft by {draft.author} · The customer can't see it yet"</p>
    <DiagnosisText diagnosis={draft.diagnosis}/>

    // Send is hidden meanwhile, so that nobody takes a remark that's only typed for one that's
    // sent.
    if @is_editing {
      <RemarkForm version={version} remark={draft.diagnosis.remark} on.close={@is_editing = false}/>
    } else {
      <div class="row">
        if is_waiting {
          <span class="muted">"This waits while the engineers have the case."</span>
        } else {
          <button class="primary" on.click={await on.send()}>"Send diagnosis"</button>
          <button on.click={@is_editing = true}>
            if draft.diagnosis.remark.is_blank() { "Add a remark" } else { "Edit the remark" }
          </button>
        }
        <button class="ghost end" on.click={await on.discard()}>"Discard"</button>
      </div>
    }
  </section>
}

view RemarkForm(version: Version, remark: Remark, on.close) {
  live decision = calls.deciding_on(version)
  var typed = Draft.of(remark)

  <form
    edits={edit @typed}
    key={version.number}
    on.submit={
      await Server.diagnosing.set_remark(@decision.seen, form)
      on.close()
    }
  >
    <label>"Remark for the customer" <textarea value={edit @typed} autofocus></textarea></label>
    <div class="row">
      <button class="primary">"Save remark"</button>
      <button type="button" on.click={on.close()}>"Cancel"</button>
    </div>
  </form>
}

view WithdrawnDraft(draft: ShownDraft, on.dismiss) {
  diagnosis = draft.diagnosis

  <section class="card stack withdrawn" aria-label="The withdrawn draft">
    <header class="card-header">
      <p role="status">
        <b>"The report was corrected, so {draft.author}'s draft has been withdrawn."</b>
      </p>
      <button class="small" on.click={await on.dismiss()}>"Dismiss"</button>
    </header>
    <del class="muted">{wording.summary(diagnosis)}</del>
    if not diagnosis.remark.is_blank() { <p class="said muted">{diagnosis.remark}</p> }
  </section>
}
