// One case, for its customer and for the desk. The server says what each of them may see and do.
import calls
import calls { Seen }
import widgets/relative_time { RelativeTime }
import ../../share/explaining
import ../../share/printing
import ../../src/cases
import ../../src/cases { CaseFile }
import ../../src/diagnosing
import ../../src/findings
import ../../src/notes
import ../../src/workflow { Status }
import ./answer { AnswerCard }
import ./conversation { Conversation }
import ./drawings { SheetDrawing }
import ./explanations { Explanations, RuledOut }
import ./findings_card { FindingsCard }
import ./handover { Handover }
import ./layout { Shell }
import ./notes_card { NotesCard }
import ./wording
import ./wording { StatusBadge, title_of }
import ./workbench { Workbench }

view CaseScreen(number: Int) at "/cases/{number}" in Shell {
  live file = await Server.cases.show(number)
  live proposal = await Server.diagnosing.proposal(number)
  live internal_notes = await Server.notes.list(number)
  live found_before = await Server.findings.list(number)

  <title>"Case {number}"</title>
  <CaseHeader file={@file}/>
  <div class="case-columns">
    <div class="stack">
      if @file.is_own and next_step(@file.status, @file.has_advice_failed) is some(text) {
        <div class="alert primary" role="status">{text}</div>
      }
      if @file.is_customer_disabled {
        <div class="alert danger">
          "This customer's account is disabled, so they won't be emailed. The case is only listed in “All cases” until it's enabled."
        </div>
      }
      if not @file.is_own and @file.has_advice_failed {
        <div class="alert warning">
          "A combination explains this sheet, and its advice was already sent. The customer has written since, so read whether it helped."
        </div>
      }
      if @file.answer is some(diagnosis) { <AnswerCard file={@file} diagnosis={diagnosis}/> }
      <ReportCard file={@file}/>
      if @proposal is some(shown) {
        <Workbench file={@file} proposal={shown}/>
      } else if not @file.is_own {
        <Explanations report={@file.report}/>
      }
      if not @file.is_own {
        <Handover file={@file}/>
        <RuledOut report={@file.report}/>
      }
    </div>
    <div class="stack">
      <Conversation file={@file}/>
      if @internal_notes is some(shown) { <NotesCard number={number} shown={shown}/> }
      if @found_before is some(found) and not found.newest.is_empty() {
        <FindingsCard found={found}/>
      }
    </div>
  </div>
}

table next_step(status: Status, has_advice_failed: Bool) -> Str? {
  :open or :back_from_engineers | _     => "An agent will look at your sheet, and we'll email you when there's a reply. Keep the pile as it is until then."
  :with_engineers               | true  => "Our advice didn't help, so our driver engineers are looking into it."
  :with_engineers               | false => "No combination of settings explains this sheet, so our driver engineers are looking into it."
  :waiting_for_customer         | _     => "We've asked you something in the conversation. Reply there, or correct the report."
  :answered or :closed          | _     => none
}

view CaseHeader(file: CaseFile) {
  live decision = calls.deciding_on(file.version)

  // An agent is stopped once if something came in while they were looking.
  // allow(unchecked-edit): for a customer, that's usually the very answer that they're closing for.
  live seen = if file.is_own { Seen.of(file.version) } else { @decision.seen }

  <header>
    <hgroup>
      <h1>{title_of(file.report)}</h1>
      <p>
        "#{file.version.number} · {file.customer} · {file.report.printer} · "
        <RelativeTime at={file.opened_at} is_past={true}/>
      </p>
    </hgroup>
    <div class="row">
      <StatusBadge status={file.status} is_own={file.is_own}/>
      if file.allowed.has(:close) {
        <button on.click={await Server.cases.close(@seen)}>"Close case"</button>
      }
      if file.allowed.has(:reopen) {
        <button on.click={await Server.cases.reopen(@seen)}>"Reopen case"</button>
      }
    </div>
  </header>
}

view ReportCard(file: CaseFile) {
  report = file.report
  proper = explaining.labeled_top_sheet(report, printing.proper_settings(report.binding))

  <section class="card stack" aria-label="The report">
    <header class="card-header">
      <hgroup>
        <h2>"The top sheet"</h2>
        <p class="padding">{wording.describe_padding(report.page_count)}</p>
        <p class="numbers">{wording.describe_numbering(report.page_count, report.numbering)}</p>
      </hgroup>
      if file.allowed.has(:correct) {
        <a class="button small" href="/cases/{file.version.number}/correct">"Correct the report"</a>
      }
    </header>
    <div class="compared">
      <div class="reported"><h3>"As it came out"</h3><SheetDrawing sheet={report.sheet}/></div>
      <div class="proper"><h3>"As it should be"</h3><SheetDrawing sheet={proper}/></div>
    </div>
  </section>
}
