// What a customer and the desk both see of a case, and what both can do to it.
import calls { Edit, Seen }
import server/backend { Tx, User }
import ../share/explaining
import ../share/report { Report }
import ../share/words { Message }
import ./access
import ./account
import ./answers
import ./history
import ./permissions
import ./state { CaseNumber, State }
import ./workflow { Action, Case, Diagnosis, Status }

const first_number = 1001

// Anyone can join, so this keeps one account from burying the queue.
const most_cases_a_day = 20

pub data OwnCase { key number: CaseNumber, report: Report, status: Status, opened_at: Moment }

export query mine(user: User, db: State) -> List<OwnCase> {
  claim succeeds and every listed in result {
    db.cases.row(listed.number) is some(case)
      and permissions.is_own(user, case)
      and listed == OwnCase {
        number: listed.number,
        report: case.report,
        status: case.status,
        opened_at: case.opened_at,
      }
  }

  claim succeeds and every number: CaseNumber {
    if db.cases.row(number) is some(case) and permissions.is_own(user, case) {
      result.any(listed => listed.number == number)
    }
  }

  access.own_cases(db, user).map(((number, case)) => {
    OwnCase { number, report: case.report, status: case.status, opened_at: case.opened_at }
  })
}

// A case as someone saw it when they made a decision. Anything new in its history changes this.
pub data Version { key number: CaseNumber, revision: Int }

pub spec fn may_decide(db: State, user: User, seen: Seen<Version>, action: Action) -> Bool {
  permissions.allows(db, user, seen.value.number, action)
    and db.cases.row(seen.value.number)?.revision == seen.value.revision
}

pub fn check_unchanged(seen: Seen<Version>, case: Case) {
  seen.check_unchanged(
    Version { number: seen.value.number, revision: case.revision },
    message: "Something has happened on this case since you saw it. Have a look, and try again.",
  )
}

pub data CaseFile {
  version: Version,
  customer: Text,
  is_customer_disabled: Bool,
  is_own: Bool,
  report: Report,
  status: Status,
  opened_at: Moment,
  answer: Diagnosis?,
  has_advice_failed: Bool,
  history: List<history.Entry>,
  allowed: List<Action>,
}

export query show(user: User, db: State, number: CaseNumber) -> CaseFile {
  claim succeeds == (db.cases.row(number) is some(asked) and permissions.may_see(user, asked))
  claim if succeeds { db.cases.row(number)?.report == result.report }
  claim if succeeds { history.is_history_of(db, number, result.history) }
  claim if succeeds and answers.all_fit(db) and result.answer is some(answer) {
    answers.differ_in_model_at_most(answer.report, result.report)
      and explaining.explains(answer.used, result.report)
  }

  claim if succeeds and db.cases.row(number) is some(saved) {
    answers.is_answer_of(db, number, saved, result.answer)
      and result.has_advice_failed == answers.advice_has_failed(db, number, saved)
  }

  case = access.case(db, user, number, :see)
  current = answers.current(db, number, case)
  CaseFile {
    version: Version { number, revision: case.revision },
    customer: account.name_of(db, case.customer_id),
    is_customer_disabled: db.disabled.has(case.customer_id),
    is_own: access.role_in(user, case) == :customer,
    report: case.report,
    status: case.status,
    opened_at: case.opened_at,
    answer: current?.diagnosis,
    has_advice_failed: current?.has_failed == true,
    history: history.entries(db, number),
    allowed: access.allowed(db, user, number, case),
  }
}

export mutation open(user: User, edit db: State, edit tx: Tx, report: Report) -> CaseNumber {
  claim if succeeds {
    not (old db).cases.has(result) and history.latest(db, result) == :reported(report)
  }

  if report.problem() is some(problem) { fail calls.invalid(problem) }
  recent = access.own_cases(db, user).count(((_, earlier)) => tx.now - earlier.opened_at < 24h)
  if recent >= most_cases_a_day {
    fail calls.invalid(
      "You've reported {most_cases_a_day} booklets in a day. Write in one of those cases, or try tomorrow."
    )
  }

  number = first_number + db.cases.size()
  if db.cases.has(number) { panic("no case is ever removed, so this number is unused") }
  case = Case { customer_id: user.id, report, opened_at: tx.now, since: tx.now }
  history.record(edit db, edit tx, number, case, :reported(report))
  number
}

export mutation correct(
  user: User,
  edit db: State,
  edit tx: Tx,
  number: CaseNumber,
  change: Edit<Report>,
) -> Report {
  claim if succeeds {
    permissions.allows(old db, user, number, :correct) and db.cases.row(number)?.report == result
  }

  // Whoever is told that it was saved can count on its being in the history.
  claim if succeeds {
    history.latest(db, number) == :corrected(result)
      and db.cases.row(number)?.revision != (old db).cases.row(number)?.revision
  }

  // The harm to avoid is that a case loses its place or its failed advice, though the booklet that
  // it's about is just what it was.
  claim if succeeds
      and (old db).cases.row(number) is some(was)
      and answers.differ_in_model_at_most(result, was.report) {
    db.cases.row(number) is some(saved)
      and saved.status == (if was.status is :waiting_for_customer { :open } else { was.status })
      and answers.advice_has_failed(db, number, saved)
        == answers.advice_has_failed(old db, number, was)
  }

  case = access.case(db, user, number, :correct)
  report = change.over(case.report)
  if report.problem() is some(problem) { fail calls.invalid(problem) }
  if report == case.report {
    fail calls.invalid(
      "Nothing in the report has changed. If the sheet is still like this, say so in the case's conversation."
    )
  }

  history.record(edit db, edit tx, number, case, :corrected(report))
  report
}

export mutation write(
  user: User,
  edit db: State,
  edit tx: Tx,
  number: CaseNumber,
  message: Message,
) {
  claim succeeds == permissions.allows(old db, user, number, :write)
  claim if succeeds { history.latest(db, number) == :customer_wrote(message) }

  case = access.case(db, user, number, :write)
  history.record(edit db, edit tx, number, case, :customer_wrote(message))
}

// This counts as the answer to all that the customer has written, so the agent has to have seen it.
export mutation reply(
  user: User,
  edit db: State,
  edit tx: Tx,
  seen: Seen<Version>,
  message: Message,
) {
  claim succeeds == may_decide(old db, user, seen, :reply)
  claim if succeeds {
    history.latest(db, seen.value.number) == :desk_wrote(message)
  }

  case = access.case(db, user, seen.value.number, :reply)
  check_unchanged(seen, case)
  history.record(edit db, edit tx, seen.value.number, case, :desk_wrote(message))
}

// This takes the case out of the agents' queue, so it mustn't bury a message that has just come.
export mutation ask(
  user: User,
  edit db: State,
  edit tx: Tx,
  seen: Seen<Version>,
  message: Message,
) {
  claim succeeds == may_decide(old db, user, seen, :ask)
  claim if succeeds {
    history.latest(db, seen.value.number) == :desk_asked(message)
  }

  case = access.case(db, user, seen.value.number, :ask)
  check_unchanged(seen, case)
  history.record(edit db, edit tx, seen.value.number, case, :desk_asked(message))
}

export mutation close(user: User, edit db: State, edit tx: Tx, seen: Seen<Version>) {
  claim succeeds == may_decide(old db, user, seen, :close)
  claim if succeeds { history.latest(db, seen.value.number) == :closed }

  case = access.case(db, user, seen.value.number, :close)
  check_unchanged(seen, case)
  history.record(edit db, edit tx, seen.value.number, case, :closed)
}

export mutation reopen(user: User, edit db: State, edit tx: Tx, seen: Seen<Version>) {
  claim succeeds == may_decide(old db, user, seen, :reopen)
  claim if succeeds { history.latest(db, seen.value.number) == :reopened }

  case = access.case(db, user, seen.value.number, :reopen)
  check_unchanged(seen, case)
  history.record(edit db, edit tx, seen.value.number, case, :reopened)
}
