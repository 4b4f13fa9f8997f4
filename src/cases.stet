// Reporting a booklet, and the cases that a customer has reported.
import calls
import server/backend { Tx, User }
import ../share/report { Report }
import ./access
import ./state { Case, CaseNumber, State }

const first_number = 1001

pub data OwnCase { key number: CaseNumber, report: Report, opened_at: Moment }

export query mine(user: User, db: State) -> List<OwnCase> {
  access.own_cases(db, user)
    .map(((number, case)) => OwnCase { number, report: case.report, opened_at: case.opened_at })
}

export mutation open(user: User, edit db: State, edit tx: Tx, report: Report) -> CaseNumber {
  if report.problem() is some(problem) { fail calls.invalid(problem) }
  number = first_number + db.cases.size()  // No case is ever removed, so this is unused.
  db.cases.insert(number, Case { customer_id: user.id, report, opened_at: tx.now })
  number
}
