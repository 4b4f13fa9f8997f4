// The people and cases that the scenes begin with. page_helpers.tests has what needs a page.
import calls { Edit, Seen }
import server/scenarios { TestClient, stored_rows }
import ../share/numbering { numbering_of }
import ../share/printing { Settings }
import ../share/report { Binding, PageCount, PrinterModel, Report, report_of, sheet_of }
import ../share/words { Message }
import ./cases { CaseFile, Version }
import ./diagnosing { Proposal }
import ./escalating
import ./people { invited }
import ./workflow { Diagnosis }

pub fn agent(name: Str) -> TestClient { invited(name, :agent).0 }
pub fn engineer(name: Str) -> TestClient { invited(name, :engineer).0 }

pub const long_edge = Settings { binding: :left, flip_edge: :long_edge, stacking: :cover_on_top }

// By default, the report is of a booklet that was printed with `long_edge`.
pub fn open_case(
  customer: TestClient,
  sheet: Str = "8 1 7v 2v",
  page_count: PageCount = 8,
  binding: Binding = :left,
  numbering: Str = "0/0/1",
  printer: PrinterModel = "Kiri L420",
) -> Int {
  report = Report { ..report_of(page_count, binding, sheet, numbering), printer }
  customer.send(Server.cases.open(report))
}

// Corrects the parts that are given, and leaves the rest as they are.
pub fn correct_report(
  person: TestClient,
  number: Int,
  sheet: Str? = none,
  page_count: PageCount? = none,
  binding: Binding? = none,
  numbering: Str? = none,
  printer: Str? = none,
) {
  was = file_of(person, number).report
  corrected = Report {
    sheet: sheet.map(text => sheet_of(text)) else was.sheet,
    page_count: page_count else was.page_count,
    binding: binding else was.binding,
    numbering: numbering.map(text => numbering_of(text)) else was.numbering,
    printer: printer else was.printer,
  }

  _ = person.send(Server.cases.correct(number, Edit.of(was, corrected)))
}

pub fn file_of(person: TestClient, number: Int) -> CaseFile {
  person.send(Server.cases.show(number))
}

// The case as this person would see it now.
pub fn seen(person: TestClient, number: Int) -> Seen<Version> {
  Seen.of(file_of(person, number).version)
}

pub fn proposal(person: TestClient, number: Int) -> Seen<Proposal> {
  Seen.of(person.send(Server.diagnosing.proposal(number)) else panic("they can't diagnose it"))
}

pub fn draft(person: TestClient, number: Int, used: Settings = long_edge) {
  person.send(Server.diagnosing.draft(proposal(person, number), used))
}

pub fn send_draft(person: TestClient, number: Int) {
  person.send(Server.diagnosing.send(proposal(person, number)))
}

pub fn sent_diagnoses(customer: TestClient, number: Int) -> List<Diagnosis> {
  file_of(customer, number).history.filter_map(entry => {
    if entry.deed is :diagnosed(diagnosis) { some(copy diagnosis) } else { none }
  })
}

// Opens a case whose customer has followed its diagnosis, and got the same sheet.
pub fn case_with_failed_advice(customer: TestClient, person: TestClient) -> Int {
  number = open_case(customer)
  draft(person, number)
  send_draft(person, number)
  customer.send(Server.cases.write(number, "Short edge prints the same"))
  number
}

// No combination prints this, since page 1 is there twice.
pub const unexplained = "8 1 1 7"

pub fn escalate(person: TestClient, number: Int) {
  person.send(Server.escalating.pass_on(seen(person, number), "Nothing explains this."))
}

// Tries to pass the case on, and says whether that was refused because its sheet is explained.
pub fn is_escalation_refused(person: TestClient, number: Int) -> Bool {
  _ = escalate(person, number) catch e { return e.message.contains("isn't one for the engineers") }
  false
}

pub fn hand_back(
  person: TestClient,
  number: Int,
  finding: Message = "It's a fault in driver 4.2.",
) {
  person.send(Server.escalating.hand_back(seen(person, number), finding))
}

// Every case, history, draft and note, as it's stored.
pub fn saved_work() -> List<Text> {
  ["cases", "events", "unsent", "notes"].flat_map(
    table => stored_rows(table).map(row => "{table} {row.key} {row.value}")
  )
}
