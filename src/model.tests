// Plays generated steps on the real server and on a plain model of one case, which was written from
// NOTES.md. It covers what no claim does: the lanes, the waits, the notes' text and the mail.
import calls { Seen }
import extra/data_table { Query }
import server/scenarios { TestClient, checkpoint, kill, start, wait }
import ./account { signed_in }
import ./cases
import ./diagnosing
import ./diagnosing { Proposal }
import ./escalating
import ./helpers {
  agent, correct_report, engineer, file_of, long_edge, open_case, seen, unexplained,
}
import ./main { play }
import ./notes
import ./people { invited }
import ./queue
import ./queue { Lane }
import ./workflow { Status }

// `long_edge` explains those that are explained. The last three differ only in their numbering.
table Sheet       | text: Str   | numbering: Str | is_explained: Bool {
  full            | "8 1 7v 2v" | "0/0/1"        | true
  partial         | "8 1 7v ?"  | "0/0/1"        | true
  faulty          | "8 1 1 7"   | "0/0/1"        | false
  misnumbered     | "B F 5v ?"  | "0/0/1"        | false
  numbered_later  | "B F 5v ?"  | "2/0/1"        | true
  numbered_higher | "B F 5v ?"  | "3/1/2"        | true
}

type Step =
  | correct(Sheet)
  | respell(is_by_agent: Bool)
  | correct_with_model(Sheet)
  | write
  | reply
  | ask
  | draft
  | discard
  | send
  | pass_on
  | hand_back
  | note
  | close
  | reopen
  | restart
  | set_disabled(Bool)

type Draft = missing | ready | withdrawn

// `since` is the last step that changed the status, and each note's text is its step's number.
data Model {
  sheet: Sheet,
  status: Status = :open,
  since: Int = -1,
  draft: Draft = :missing,
  has_answer: Bool = false,
  has_advice_failed: Bool = false,
  is_reply_owed: Bool = false,
  was_passed_on: Bool = false,
  is_disabled: Bool = false,
  notes: List<Text> = [],
  events: Int = 1,
  mails: Int = 0,
}

fn Step.is_the_customers(self) -> Bool {
  self is :correct(_) | :correct_with_model(_) | :respell(false) | :write | :close | :reopen
}

fn Model.allows(self, step: Step) -> Bool {
  match step {
    :note | :restart | :set_disabled(_) => true
    :reopen => @status is :closed
    _ if @status is :closed => false
    :ask => @status is not :with_engineers
    :draft => @status is not :with_engineers and @sheet.is_explained
    :send => @status is not :with_engineers and @draft is :ready
    :pass_on => @status is not :with_engineers and (not @sheet.is_explained or @has_advice_failed)
    :hand_back => @status is :with_engineers
    :correct(sheet) => sheet != @sheet
    :respell(_) | :correct_with_model(_) | :write | :reply | :discard | :close => true
  }
}

fn Model.apply(edit self, step: Step, index: Int) {
  was = @status
  match step {
    :correct(sheet) | :correct_with_model(sheet) if sheet != @sheet => {
      (@sheet, @has_answer, @has_advice_failed) = (sheet, false, false)
      if @draft is :ready { @draft = :withdrawn }
      if sheet.is_explained or was is not :with_engineers { @status = :open }
    }
    :respell(_) | :correct(_) | :correct_with_model(_) => {
      if @draft is :ready { @draft = :withdrawn }
      if was is :waiting_for_customer { @status = :open }
    }
    :write => if was is :answered | :waiting_for_customer { @status = :open }
    :ask => @status = :waiting_for_customer
    :draft => @draft = :ready
    :discard => @draft = :missing
    :send => (@status, @draft, @has_answer) = (:answered, :missing, true)
    :pass_on => (@status, @was_passed_on) = (:with_engineers, true)
    :hand_back => @status = :back_from_engineers
    :close => (@status, @draft) = (:closed, :missing)
    :reopen => @status = :open
    :set_disabled(is_disabled) => @is_disabled = is_disabled
    :reply | :note | :restart => {}
  }

  if @status != was { @since = index }
  if step is :write and @has_answer { @has_advice_failed = true }
  if step is :send { @has_advice_failed = false }
  if step is :write { @is_reply_owed = true }
  if step is :reply | :ask | :send | :close { @is_reply_owed = false }
  if step is :reply | :ask | :send and not @is_disabled { @mails += 1 }
  if step is :note | :pass_on | :hand_back { @notes.push("{index}") }
  if step is not (:draft | :discard | :note | :restart | :set_disabled(_)) { @events += 1 }
}

fn Model.is_in(self, lane: Lane) -> Bool {
  match (lane, @status) {
    (:everything, _) => true
    _ if @is_disabled => false
    (:engineers, :with_engineers) => true
    (:customers, :answered | :waiting_for_customer) => true
    (:agents, :open | :back_from_engineers) => true
    (:agents, :with_engineers) => @is_reply_owed
    else => false
  }
}

data People { ann: TestClient, ann_id: Text, mika: TestClient, kenji: TestClient }

const number = 1001

fn take_step(people: People, step: Step, index: Int) {
  People { ann, ann_id, mika, kenji } = people
  version = seen(mika, number)
  shown = Seen.of(mika.send(Server.diagnosing.proposal(number))
    else Proposal { number, revision: version.value.revision, draft: none })
  match step {
    :correct(sheet) => correct_report(ann, number, sheet: sheet.text, numbering: sheet.numbering)
    :correct_with_model(sheet) => correct_report(
      ann,
      number,
      sheet: sheet.text,
      numbering: sheet.numbering,
      printer: "Kiri L{index}",
    )
    :respell(is_by_agent) =>
      correct_report(if is_by_agent { mika } else { ann }, number, printer: "Kiri L{index}")
    :write => ann.send(Server.cases.write(number, "Any news?"))
    :reply => mika.send(Server.cases.reply(version, "Not yet."))
    :ask => mika.send(Server.cases.ask(version, "Which tray?"))
    :draft => mika.send(Server.diagnosing.draft(shown, long_edge))
    :discard => mika.send(Server.diagnosing.discard(shown))
    :send => mika.send(Server.diagnosing.send(shown))
    :pass_on => mika.send(Server.escalating.pass_on(version, "{index}"))
    :hand_back => kenji.send(Server.escalating.hand_back(version, "{index}"))
    :note => mika.send(Server.notes.add(number, "{index}"))
    :close => ann.send(Server.cases.close(version))
    :reopen => ann.send(Server.cases.reopen(version))
    :restart => {
      kill()
      start([])
    }
    :set_disabled(is_disabled) =>
      signed_in("admin").send(Server.people.set_disabled(ann_id, is_disabled))
  }
}

fn rows(person: TestClient, lane: Lane) -> List<queue.Row> {
  person.send(Server.queue.list(lane, Query {})).page.rows
}

fn compare(people: People, model: Model) {
  People { ann, mika, kenji, .. } = people
  file = file_of(if model.is_disabled { mika } else { ann }, number)
  expect (file.status, file.answer is not none, file.has_advice_failed, file.history.size)
    == (model.status, model.has_answer, model.has_advice_failed, model.events)
  draft: Draft = match mika.send(Server.diagnosing.proposal(number))?.draft?.is_withdrawn {
    none => :missing
    some(false) => :ready
    some(true) => :withdrawn
  }

  expect draft == model.draft
  expect mika.send(Server.notes.list(number))?.map(note => copy note.text) == model.notes
  counts = [Lane.agents, :engineers, :customers].map(lane => if model.is_in(lane) { 1 } else { 0 })
  for lane in Lane.all {
    found = mika.send(Server.queue.list(lane, Query {}))
    expect found.page.rows.is_empty() != model.is_in(lane)
    expect [found.counts.agents, found.counts.engineers, found.counts.customers] == counts
  }

  expect rows(kenji, :everything).is_empty() != model.was_passed_on
}

fn play_steps(first: Sheet, steps: [Step]) {
  play(() => {
    (ann, ann_id) = invited("ann")
    var people = People { ann, ann_id, mika: agent("mika"), kenji: engineer("kenji") }
    expect open_case(people.ann, first.text, numbering: first.numbering) == number
    since = checkpoint()
    var model = Model { sheet: first }
    for index, step in steps {
      waiting_since = rows(people.mika, :everything)[0].since
      if model.is_disabled and step.is_the_customers() {
        expect take_step(people, step, index) fails e and e.kind is :signed_out
      } else if model.allows(step) {
        take_step(people, step, index)
        model.apply(step, index)
        if step is :set_disabled(false) { people.ann = signed_in("ann") }
      } else {
        expect take_step(people, step, index) fails e and e.kind is :invalid | :not_found
      }

      wait(1m)
      compare(people, model)
      expect (rows(people.mika, :everything)[0].since != waiting_since) == (model.since == index)
      expect since.outgoing_calls("MAIL").size == model.mails
    }
  })
}

type Steps = List<Step> where it.size <= 20

test "the server agrees with a plain model of a case" (first: Sheet, steps: Steps) with scenarios {
  set_time_limit(5m)
  play_steps(first, steps)
}

// Generated steps seldom get as far as a diagnosis, so these begin after one has failed.
test "it agrees once the advice has failed" (is_passed_on: Bool, steps: Steps) with scenarios {
  set_time_limit(5m)
  var first: List<Step> = [:draft, :send, :write, :draft]
  if is_passed_on { first.push(:pass_on) }
  play_steps(:full, first + steps)
}

// Nor do they get this far.
test "it agrees through a case's whole life" with scenarios {
  play_steps(:faulty, [
    :draft, :note, :ask, :write, :pass_on, :write, :ask, :restart, :reply, :hand_back, :hand_back,
    :pass_on, :correct(:full), :draft, :correct(:partial), :send, :correct(:full), :restart, :send,
    :draft, :discard, :draft, :send, :send, :write, :draft, :close, :note, :write, :reopen, :send,
    :correct(:faulty),
  ])
}

test "it agrees when only the numbering is corrected" with scenarios {
  play_steps(:misnumbered, [
    :draft, :pass_on, :correct(:numbered_later), :pass_on, :draft, :correct(:numbered_higher),
    :send, :restart, :correct(:numbered_later), :send, :draft, :send, :write,
    :correct(:numbered_later), :pass_on, :correct(:numbered_higher), :pass_on,
  ])
}

test "it agrees when only the model is corrected, at every stage" with scenarios {
  respell = each(Step.respell(true), Step.respell(false), Step.correct_with_model(:full))
  first: List<Step> = [:draft, :send]
  stages: List<Step> = [
    :note, :draft, :send, :ask, :write, :pass_on, :write, :restart, :hand_back, :close, :reopen,
    :pass_on, :hand_back, :correct_with_model(:partial), :correct(:full), :pass_on,
  ]
  play_steps(:full, first + stages.flat_map(stage => [stage, respell]))
}

test "it agrees while the desk works on a disabled account's case" with scenarios {
  stages: List<Step> = [
    :note, :ask, :draft, :send, :write, :pass_on, :write, :reply, :hand_back, :respell(true),
    :close,
  ]

  // Each step is tried while Ann is disabled, and hers are taken again once she's enabled.
  play_steps(:full, stages.flat_map(stage => {
    var steps: List<Step> = [:set_disabled(true), stage, :restart, :set_disabled(false)]
    if stage.is_the_customers() { steps.push(stage) }
    steps
  }))
}
