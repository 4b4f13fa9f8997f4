// The forms that move a case between the agents and the driver engineers.
import calls
import ../../src/cases { CaseFile }
import ../../src/escalating

pub view Handover(file: CaseFile) {
  live decision = calls.deciding_on(file.version)

  if file.allowed.has(:escalate) {
    <form
      class="card notes handover"
      on.submit={await Server.escalating.pass_on(@decision.seen, form)}
    >
      <hgroup>
        <h2>
          if file.status is :back_from_engineers {
            "Pass it to the engineers again"
          } else {
            "Pass it to the driver engineers"
          }
        </h2>
        <p>"This goes in the internal notes. The customer only sees that the case has moved."</p>
      </hgroup>
      <label>"What should they know?" <textarea name="question" required></textarea></label>
      <div class="row">
        <button class.primary={file.status is :open and not file.has_advice_failed}>
          "Pass to engineers"
        </button>
      </div>
    </form>
  }
  if file.allowed.has(:hand_back) {
    <form
      class="card notes handover"
      on.submit={await Server.escalating.hand_back(@decision.seen, form)}
    >
      <hgroup>
        <h2>"Hand it back to the agents"</h2>
        <p>"This goes in the internal notes. An agent decides what to tell the customer."</p>
      </hgroup>
      <label>"What did you find?" <textarea name="finding" required></textarea></label>
      <div class="row"><button class="primary">"Hand back"</button></div>
    </form>
  }
}
