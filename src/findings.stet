// What the engineers have already found on other cases with the same printer model.
import server/backend { User }
import ../share/report { PageCount, Sheet }
import ./access
import ./account
import ./printers
import ./state { CaseNumber, State }
import ./workflow { Case }

const most_shown = 3

pub data Finding {
  key number: CaseNumber,
  page_count: PageCount,
  sheet: Sheet,
  author: Text,
  at: Moment,
  text: Text,
}

// `more` counts the cases that there's no room for.
pub data FoundBefore { newest: List<Finding>, more: Int }

// The case's customer gets none, whether or not there are any.
export query list(user: User, db: State, number: CaseNumber) -> FoundBefore? {
  case = access.case(db, user, number, :see)
  if access.role_in(user, case) == :customer { return none }

  model = printers.model_key(case.report.printer)
  alike = db.cases.all_with_key(it => it.model, model).to_list()
  others = alike.filter(((other, _)) => other != number)
  shorten(others.filter_map(((other, other_case)) => latest_on(db, user, other, other_case)))
}

// A finding is a note, so there's none on a case that the user reported.
fn latest_on(db: State, user: User, number: CaseNumber, case: Case) -> Finding? {
  readable = try access.notes(db, user, number)
  (author_id, note) = try readable.last_where(((_, written)) => written.kind is :finding)
  Finding {
    number,
    page_count: case.report.page_count,
    sheet: case.report.sheet,
    author: account.name_of(db, author_id),
    at: note.at,
    text: note.text,
  }
}

fn shorten(take found: List<Finding>) -> FoundBefore {
  var newest = found
  newest.sort_by(finding => (finding.at, finding.number))
  newest.reverse()
  more = max(newest.size - most_shown, 0)
  newest.truncate(most_shown)
  FoundBefore { newest, more }
}
