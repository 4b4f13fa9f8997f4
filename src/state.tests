// These tests break each rule on purpose. The mutations never do, so nothing else would notice if a
// rule were weakened or removed.
import ../share/report { Report, report_of }
import ./helpers { long_edge, unexplained }
import ./workflow { Status }

const now = Moment.epoch()

fn case_of(customer_id: Str) -> Case {
  Case { customer_id, report: report_of(8, :left, "8 1 7v 2v"), opened_at: now, since: now }
}

fn diagnosis_of(sheet: Str) -> Diagnosis {
  Diagnosis { report: report_of(8, :left, sheet), used: long_edge, remark: "" }
}

// Saves a case and its event as a mutation would, but without any of its checks.
fn force(edit db: State, author_id: Str, number: CaseNumber, case: Case, deed: Deed) {
  db.events.put((number, case.revision), Event { author_id, at: now, deed })
  db.cases.put(number, case.after(deed, now))
}

fn force_open(edit db: State, author_id: Str, number: CaseNumber, case: Case) {
  force(edit db, author_id, number, case, :reported(case.report))
}

fn first_case(db: State) -> Case { db.cases.get(1) else panic("every test has it") }

fn force_deed(edit db: State, author_id: Str, deed: Deed) {
  force(edit db, author_id, 1, first_case(db), deed)
}

// Returns the rule that this edit breaks, or "" if it's allowed. Ann has reported case 1, and
// Mika has drafted a diagnosis and written a note for it.
fn broken_rule(user_id: Str, role: Role, make_edit: fn(edit State)) -> Text {
  broken_rule_after(_ => {}, user_id, role, make_edit)
}

// The same, once `set_up` has taken the case further.
fn broken_rule_after(
  set_up: fn(edit State),
  user_id: Str,
  role: Role,
  make_edit: fn(edit State),
) -> Text {
  var before = State {}
  force_open(edit before, "ann", 1, case_of("ann"))
  before.unsent.put(1, Unsent { diagnosis: diagnosis_of("8 1 7v 2v"), author_id: "mika" })
  force_note(edit before, "mika")
  set_up(edit before)
  var after = copy before, tx = saved_state.fake_tx(user_id, now, role.rank())
  make_edit(edit after)
  saved_state.run_rules(before, after, edit tx)
  if tx.broken_rule is some(rule) { "{rule.text()}" } else { "" }
}

test "only an admin can set someone else's name" {
  expect broken_rule("ann", :customer, db => db.names.put("ann", "Ann")) == ""
  expect broken_rule("bo", :admin, db => db.names.put("ann", "Ann")) == ""
  expect broken_rule("bo", each(Role.customer, Role.agent), db => db.names.put("ann", "Ann"))
    .contains("someone else's name")
}

test "an account is only listed as disabled if it is" {
  expect broken_rule("bo", :admin, db => db.disabled.put("ann", ())).contains("listed as disabled")
}

test "a case belongs for good to whoever reported it" {
  expect broken_rule("bo", :customer, db => force_open(edit db, "bo", 2, case_of("bo"))) == ""
  rule = "belongs for good"
  expect broken_rule("bo", :agent, db => force_open(edit db, "bo", 2, case_of("ann")))
    .contains(rule)
  expect broken_rule("bo", :agent, db => db.cases.put(1, case_of("bo"))).contains(rule)
  expect broken_rule("ann", :customer, db => db.cases.remove(1)).contains(rule)
}

test "a history is only added to, in one's own name" {
  rule = "only added to"
  expect broken_rule("ann", :admin, db => db.events.remove((1, 0))).contains(rule)
  expect broken_rule("ann", :admin, db => force(edit db, "ann", 1, case_of("ann"), :closed))
    .contains(rule)
  expect broken_rule("bo", :agent, db => force_deed(edit db, "ann", :closed)).contains(rule)
}

test "every change to a case is in its history" {
  expect broken_rule("bo", :agent, db => db.cases.put(1, Case {
    ..first_case(db),
    status: :closed,
  })).contains("is in its history")
}

fn force_change(edit db: State, change: fn(edit Case)) { _ = db.cases.update(1, change) }

test "an event doesn't excuse a change that it doesn't account for" {
  (rule, other) = ("accounts for it", report_of(8, :left, "8 1 2 7"))
  expect broken_rule("bo", :agent, db => force_deed(edit db, "bo", :desk_wrote("Hello"))) == ""
  field = each("report", "status", "was_escalated", "opened_at", "revision")
  expect broken_rule("bo", :agent, db => {
    force_deed(edit db, "bo", :desk_wrote("Hello"))
    force_change(edit db, case => match field {
      "report" => case.report = other
      "status" => case.status = :answered
      "was_escalated" => case.was_escalated = true
      "opened_at" => case.opened_at = now + 1h
      else => case.revision += 1
    })
  }).contains(rule)
}

test "a report is saved just as its event has it" {
  (rule, other) = ("accounts for it", report_of(8, :left, "8 1 2 7"))
  expect broken_rule("ann", :customer, db => {
    force_deed(edit db, "ann", :corrected(report_of(8, :left, "8 1 ? ?")))
    force_change(edit db, case => { case.report = other })
  }).contains(rule)

  expect broken_rule(
    "bo",
    :customer,
    db => force(edit db, "bo", 2, case_of("bo"), :reported(other)),
  ).contains(rule)
  expect broken_rule("bo", :customer, db => force_open(edit db, "bo", 2, Case {
    ..case_of("bo"),
    was_escalated: true,
  })).contains(rule)
}

test "an event can't come at the wrong stage of a case" {
  (rule, report) = ("accounts for it", case_of("ann").report)
  out_of_turn = each(Deed.reported(report), Deed.corrected(report), Deed.reopened, Deed.handed_back)
  expect broken_rule("bo", :admin, db => force_deed(edit db, "bo", out_of_turn)).contains(rule)
  expect broken_rule_after(
    db => force_deed(edit db, "ann", :closed),
    "ann",
    :customer,
    db => force_deed(edit db, "ann", :customer_wrote("Wait")),
  ).contains(rule)
}

test "correcting only the model doesn't move a case, unless it's waiting for its customer" {
  respelling = Deed.corrected(Report { ..case_of("ann").report, printer: "Kiri L-420" })
  (was, right, wrong) = each(
    (Status.answered, Status.answered, Status.open),
    (Status.back_from_engineers, Status.back_from_engineers, Status.open),
    (Status.waiting_for_customer, Status.open, Status.waiting_for_customer),
  )
  for status in [right, wrong] {
    broken = broken_rule_after(
      db => force_change(edit db, case => { case.status = was }),
      "ann",
      :customer,
      db => {
        force_deed(edit db, "ann", respelling)
        force_draft(edit db, "8 1 7v 2v", is_withdrawn: true)
        force_change(edit db, case => { case.status = status })
      },
    )

    expect if status == right { broken == "" } else { broken.contains("accounts for it") }
  }
}

test "each event is the next thing to happen to its case" {
  key = each((1, 1), (1, 7), (2, 0))
  event = Event { author_id: "bo", at: now, deed: :closed }
  expect broken_rule("bo", :agent, db => db.events.put(key, event)).contains("the next thing")
  expect broken_rule("bo", :agent, db => {
    force_deed(edit db, "bo", :closed)
    db.events.put((1, 1), Event { ..event, at: now - 1h })
  }).contains("the next thing")
}

test "a report has a known position, and only what its numbering prints" {
  (sheet, numbering) =
    each(("? ? ? ?", "0/0/1"), ("9 1 2 7", "0/0/1"), ("8 1 2 7", "1/0/1"), ("- ? ? ?", "5/4/1"))
  case = Case { ..case_of("bo"), report: report_of(8, :left, sheet, numbering) }
  expect broken_rule("bo", :customer, db => force_open(edit db, "bo", 2, case))
    .contains("a known position")
}

fn pass_on(edit db: State) {
  force_deed(edit db, "ann", :corrected(report_of(8, :left, unexplained)))
  db.unsent.remove(1)
  force_deed(edit db, "mika", :escalated)
}

test "each person does only their own part in a case" {
  rule = "only their own part"
  (closer_id, role) = each(("ann", Role.customer), ("bo", Role.agent))
  expect broken_rule(closer_id, role, db => {
    force_deed(edit db, closer_id, :closed)
    db.unsent.remove(1)
  }) == ""

  expect broken_rule(
    "bo",
    each(Role.customer, Role.engineer),
    db => force_deed(edit db, "bo", :closed),
  ).contains(rule)
  expect broken_rule_after(
    db => pass_on(edit db),
    "bo",
    :engineer,
    db => force_deed(edit db, "bo", :handed_back),
  ) == ""
  expect broken_rule_after(
    db => pass_on(edit db),
    "bo",
    :agent,
    db => force_deed(edit db, "bo", :handed_back),
  ).contains(rule)
  sending = Deed.diagnosed(diagnosis_of("8 1 7v 2v"))
  expect broken_rule(
    "ann",
    each(Role.customer, Role.agent),
    db => force_deed(edit db, "ann", sending),
  ).contains(rule)
}

fn flood(edit db: State, count: Int) {
  for _ in 0..count { force_deed(edit db, "ann", :customer_wrote("Hello?")) }
}

test "a customer adds at most 50 events to a history without a reply" {
  expect broken_rule_after(db => flood(edit db, 48), "ann", :customer, db => flood(edit db, 1))
    == ""
  expect broken_rule_after(db => flood(edit db, 49), "ann", :customer, db => flood(edit db, 1))
    .contains("without a reply")
}

fn force_draft(edit db: State, sheet: Str, is_withdrawn: Bool = false) {
  db.unsent.put(1, Unsent { diagnosis: diagnosis_of(sheet), author_id: "mika", is_withdrawn })
}

test "a draft explains the report as it stands" {
  expect broken_rule("mika", :agent, db => force_draft(edit db, each("8 1 2 7", "8 1 ? ?")))
    .contains("a draft explains")
  expect broken_rule("mika", :agent, db => {
    _ = db.unsent.update(1, draft => { draft.diagnosis.used.flip_edge = :short_edge })
  }).contains("a draft explains")
}

test "correcting a report withdraws any unsent diagnosis" {
  correction = Deed.corrected(report_of(8, :left, "8 1 7v ?"))
  expect broken_rule("ann", :customer, db => force_deed(edit db, "ann", correction))
    .contains("withdraws")
  expect broken_rule("ann", :customer, db => {
    force_deed(edit db, "ann", correction)
    force_draft(edit db, "8 1 7v 2v", is_withdrawn: true)
  }) == ""
}

fn force_send(edit db: State) {
  force_deed(edit db, "mika", :diagnosed(diagnosis_of("8 1 7v 2v")))
  db.unsent.remove(1)
}

fn force_correction(edit db: State, sheet: Str) {
  force_deed(edit db, "ann", :corrected(report_of(8, :left, sheet)))
  _ = db.unsent.update(1, draft => { draft.is_withdrawn = true })
}

fn correct_and_change_back(edit db: State) {
  force_correction(edit db, "8 1 2 7")
  force_correction(edit db, "8 1 7v 2v")
}

test "a withdrawn draft stays withdrawn, even once the report has been changed back" {
  rule = "stays withdrawn"
  expect broken_rule_after(db => correct_and_change_back(edit db), "mika", :agent, db => {
    force_deed(edit db, "mika", :desk_wrote("It's the first sheet again."))
    force_draft(edit db, "8 1 7v 2v")
  }).contains(rule)

  // Only a draft in one's own name, and without the old remark, is a fresh one.
  (author_id, remark) = each(("ren", ""), ("mika", ""), ("ren", "For the first report"))
  broken = broken_rule_after(db => correct_and_change_back(edit db), "ren", :agent, db => {
    db.unsent.put(1, Unsent {
      diagnosis: Diagnosis { ..diagnosis_of("8 1 7v 2v"), remark },
      author_id,
    })
  })

  expect if author_id == "ren" and remark == "" { broken == "" } else { broken.contains(rule) }
}

test "only agents work on a draft, and that isn't in the history" {
  rule = "only agents work on a draft"
  expect broken_rule("ren", each(Role.agent, Role.admin), db => db.unsent.remove(1)) == ""
  (user_id, role) = each(("ann", Role.agent), ("bo", Role.customer), ("kenji", Role.engineer))
  expect broken_rule(user_id, role, db => db.unsent.remove(1)).contains(rule)
  expect broken_rule("mika", :agent, db => {
    db.unsent.remove(1)
    force_deed(edit db, "mika", :desk_wrote("I've thought again."))
  }).contains(rule)
}

fn force_escalation(edit db: State) { force_deed(edit db, "mika", :escalated) }

test "no diagnosis is drafted or sent while the engineers have the case" {
  expect broken_rule_after(db => force_escalation(edit db), "ren", :agent, db => {
    _ = db.unsent.update(1, draft => { draft.diagnosis.remark = "Meanwhile" })
  }).contains("while the engineers have")

  expect broken_rule_after(
    db => force_escalation(edit db),
    "mika",
    :agent,
    db => force_send(edit db),
  ).contains("accounts for it")
  expect broken_rule_after(
    db => force_escalation(edit db),
    "ren",
    :agent,
    db => db.unsent.remove(1),
  ) == ""
}

test "sending a diagnosis or closing a case leaves no draft" {
  deed = each(Deed.closed, Deed.diagnosed(diagnosis_of("8 1 7v 2v")))
  expect broken_rule("mika", :agent, db => force_deed(edit db, "mika", deed))
    .contains("leaves no draft")
}

test "only a draft that still explains the report is sent" {
  drafted = diagnosis_of("8 1 7v 2v")
  expect broken_rule("mika", :agent, db => force_send(edit db)) == ""
  expect broken_rule_after(
    db => correct_and_change_back(edit db),
    "mika",
    :agent,
    db => force_send(edit db),
  ).contains("only a draft")
  other = each(diagnosis_of("8 1 ? ?"), Diagnosis { ..drafted, remark: "Never drafted" })
  expect broken_rule("mika", :agent, db => force_deed(edit db, "mika", :diagnosed(other)))
    .contains("only a draft")
}

fn force_note(edit db: State, author_id: Str) {
  db.notes.put((1, db.notes.size()), Private(author_id, Note { at: now, text: "A note" }))
}

test "notes are only added to, in one's own name" {
  expect broken_rule("ren", :agent, db => force_note(edit db, "ren")) == ""
  expect broken_rule("ren", :agent, db => force_note(edit db, "mika"))
    .contains("notes are only added")
  expect broken_rule("mika", :agent, db => db.notes.remove((1, 0))).contains("notes are only added")
}

test "a customer never writes a note" {
  expect broken_rule("bo", :customer, db => force_note(edit db, "bo")).contains("never writes")
  expect broken_rule("ann", :agent, db => force_note(edit db, "ann")).contains("never writes")
}

test "a note is on a case that its author can see" {
  rule = "that its author can see"
  expect broken_rule_after(
    db => pass_on(edit db),
    "kenji",
    :engineer,
    db => force_note(edit db, "kenji"),
  ) == ""
  expect broken_rule("kenji", :engineer, db => force_note(edit db, "kenji")).contains(rule)
  expect broken_rule("ren", :agent, db => db.notes.put((2, 0), Private("ren", Note {
    at: now,
    text: "Early",
  }))).contains(rule)
}

test "a note adds nothing to the history, apart from a handover" {
  expect broken_rule("ren", :agent, db => {
    force_note(edit db, "ren")
    force_deed(edit db, "ren", :desk_wrote("I've made a note."))
  }).contains("adds nothing to the history")
}

fn rule_broken_by_passing_on(history: [Deed]) -> Text {
  broken_rule_after(
    db => {
      for deed in history { force_deed(edit db, "ann", deed) }
    },
    "mika",
    :agent,
    db => force_escalation(edit db),
  )
}

test "a case is with the engineers only while nothing explains it, or its advice has failed" {
  (sent, wrote) = (Deed.diagnosed(diagnosis_of("8 1 7v 2v")), Deed.customer_wrote("No better"))
  corrected = Deed.corrected(report_of(8, :left, "8 1 7v ?"))
  respelled = Deed.corrected(Report { ..case_of("ann").report, printer: "Kiri L-420" })
  expect rule_broken_by_passing_on([sent, wrote]) == ""
  sent_afresh = Deed.diagnosed(diagnosis_of("8 1 7v ?"))
  expect rule_broken_by_passing_on([corrected, sent_afresh, wrote, :closed, :reopened]) == ""
  expect rule_broken_by_passing_on([sent, respelled, wrote]) == ""
  expect rule_broken_by_passing_on([sent, wrote, respelled]) == ""
  histories: List<List<Deed>> = [
    [], [wrote], [wrote, sent], [sent, :desk_wrote("Any luck?")], [sent, wrote, sent],
    [sent, wrote, corrected], [sent, corrected, wrote], [corrected, sent, wrote], [sent, respelled],
    [sent, wrote, corrected, respelled],
  ]
  for deeds in histories {
    expect rule_broken_by_passing_on(deeds).contains("only while nothing")
  }
}
