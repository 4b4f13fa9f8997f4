// The desk's list of cases, in lanes by whose turn it is.
import fields
import text_search
import unicode
import extra/data_table { Query, ServerPage }
import server/backend { User }
import ../share/report { Report }
import ./access
import ./account
import ./permissions
import ./roles
import ./state { AccountIds, CaseNumber, State }
import ./workflow { Case, Status }

pub type Lane = agents | engineers | customers | everything

// Whether the case is waiting for this lane's people. One that's with the engineers also needs an
// agent while its customer is owed a reply.
pub fn is_turn_of(lane: Lane, case: Case) -> Bool {
  match lane {
    :agents => case.status is :open | :back_from_engineers or case.is_reply_owed
    :engineers => case.status is :with_engineers
    :customers => case.status is :waiting_for_customer | :answered
    :everything => true
  }
}

// Whether the lane shows and counts the case. Of a disabled account's cases, the three lanes show
// none, whoever's turn it is.
fn is_listed_in(lane: Lane, case: Case, disabled: AccountIds) -> Bool {
  is_turn_of(lane, case) and (lane is :everything or not disabled.has(case.customer_id))
}

pub data Row {
  number: CaseNumber,
  customer: Text,
  is_customer_disabled: Bool,
  report: Report,
  status: Status,
  since: Moment,
  is_reply_owed: Bool,
  has_draft: Bool,
}

pub Row is fields.Fields

pub data Counts { agents: Int, engineers: Int, customers: Int }
pub data Queue { lane: Lane, counts: Counts, page: ServerPage<Row> }

// With no lane, it gives the one that the user works from.
export query list(user: User, db: State, chosen: Lane?, query: Query) -> Queue {
  claim if succeeds {
    every row in result.page.rows { may_be_listed(user, db, result.lane, row) }
  }

  lane = chosen
    else if roles.with_rank(user.role) is :engineer { Lane.engineers } else { Lane.agents }
  cases = access.desk_cases(db, user, with_closed: lane is :everything)
  disabled = db.disabled
  counts = Counts {
    agents: cases.count(((_, case)) => is_listed_in(:agents, case, disabled)),
    engineers: cases.count(((_, case)) => is_listed_in(:engineers, case, disabled)),
    customers: cases.count(((_, case)) => is_listed_in(:customers, case, disabled)),
  }

  var rows = cases
    .filter(((_, case)) => is_listed_in(lane, case, disabled))
    .map(((number, case)) => row_for(db, number, case))
  keep_matching(edit rows, query.search_words())
  sort(edit rows, query.order(if lane is :everything { "-case" } else { "since" }))
  Queue { lane, counts, page: query.page_of(rows) }
}

// A disabled account's cases are only in the list of everything, and their rows say so.
spec fn may_be_listed(user: User, db: State, lane: Lane, row: Row) -> Bool {
  db.cases.row(row.number) is some(case)
    and permissions.works_on(user, case)
    and row.report == case.report
    and row.is_customer_disabled == db.disabled.has(case.customer_id)
    and (lane is :everything or not row.is_customer_disabled)
}

fn row_for(db: State, number: CaseNumber, case: Case) -> Row {
  Row {
    number,
    customer: account.name_of(db, case.customer_id),
    is_customer_disabled: db.disabled.has(case.customer_id),
    report: case.report,
    status: case.status,
    since: case.since,
    is_reply_owed: case.is_reply_owed,
    has_draft: db.unsent.get(number)?.is_withdrawn == false,
  }
}

fn keep_matching(edit rows: List<Row>, words: [Text]) {
  claim every row in rows { (old rows).has(row) }

  rows.retain(
    row => words.all(
      word => text_search.contains("#{row.number} {row.customer} {row.report.printer}", word)
    )
  )
}

fn sort(edit rows: List<Row>, order: data_table.Sort) {
  claim every row in rows { (old rows).has(row) }

  match order.field {
    "case" => rows.sort_by(row => row.number)
    "customer" => rows.sort_by(row => unicode.lower(row.customer))
    "printer" => rows.sort_by(row => unicode.lower(row.report.printer))
    "status" => rows.sort_by(row => Int(row.status))
    else => rows.sort_by(row => row.since)
  }

  if order.is_descending { rows.reverse() }
}
