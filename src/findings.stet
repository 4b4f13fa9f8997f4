// What the engineers have already found on other cases with the same printer model.
import server/backend { User }
import ../share/report { PageCount, Sheet }
import ./access
import ./account
import ./permissions
import ./printers
import ./state { CaseNumber, State }
import ./workflow { Case }

const most_shown = 3

pub data Finding {
  key number: CaseNumber,
  page_count: PageCount,
  sheet: Sheet,
  author: Text,
  at: Moment,
  text: Text,
}

// `more` counts the cases that there's no room for.
pub data FoundBefore { newest: List<Finding>, more: Int }

// The case's customer gets none, whether or not there are any.
export query list(user: User, db: State, number: CaseNumber) -> FoundBefore? {
  claim succeeds == permissions.allows(db, user, number, :see)
  claim if succeeds {
    (result is not none)
      == (db.cases.row(number) is some(asked) and permissions.works_on(user, asked))
  }

  claim if succeeds and result is some(found) {
    every finding in found.newest { belongs_on(db, user, number, finding) }
  }

  claim if succeeds and result is some(found) {
    every i in 1..found.newest.size { not is_before(found.newest[i], found.newest[i - 1]) }
  }

  // Each case that could be listed is counted once, and one that the user reported never is.
  claim if succeeds and result is some(found) and db.cases.row(number) is some(shown) {
    total = passed_on_with(db, printers.model_key(shown.report.printer))
      .count(((other, _)) => other != number and has_finding_for(db, user, other))
    found.newest.size == min(total, 3) and found.newest.size + found.more == total
  }

  case = access.case(db, user, number, :see)
  if access.role_in(user, case) == :customer { return none }

  alike = passed_on_with(db, printers.model_key(case.report.printer))
  others = alike.filter(((other, _)) => other != number)
  shorten(others.filter_map(((other, other_case)) => latest_on(db, user, other, other_case)))
}

fn passed_on_with(db: State, model_key: Text) -> List<(CaseNumber, Case)> {
  claim every (number, case) in result {
    db.cases.row(number) == case and printers.model_key(case.report.printer) == model_key
  }

  claim every number: CaseNumber {
    if db.cases.row(number) is some(case)
        and case.was_escalated
        and printers.model_key(case.report.printer) == model_key {
      result.has((number, case))
    }
  }

  db.cases.all_with_key(it => it.model, model_key).to_list()
}

// A finding is a note, so there's none on a case that the user reported.
fn latest_on(db: State, user: User, number: CaseNumber, case: Case) -> Finding? {
  claim if result is some(finding) { is_latest(db, finding) }
  claim (result is not none) == has_finding_for(db, user, number)

  readable = try access.notes(db, user, number)
  last = try readable.find_last_where(((_, written)) => written.kind is :finding)
  (author_id, note) = readable[last]
  spec indexes = access.note_indexes(db, number)
  prove access.note_at(db, number, indexes[last]) == readable[last]
  prove every i in 0..indexes.size {
    indexes[i] <= indexes[last] or not is_finding(db, number, indexes[i])
  }

  prove every later: Int { later <= indexes[last] or not is_finding(db, number, later) }
  Finding {
    number,
    page_count: case.report.page_count,
    sheet: case.report.sheet,
    author: account.name_of(db, author_id),
    at: note.at,
    text: note.text,
  }
}

pub fn shorten(take found: List<Finding>) -> FoundBefore {
  claim result.newest.size == min(found.size, 3) and result.newest.size + result.more == found.size
  claim every finding in result.newest { found.has(finding) }
  claim every i in 1..result.newest.size { not is_before(result.newest[i], result.newest[i - 1]) }
  claim every other in found {
    result.newest.has(other) or every finding in result.newest { not is_before(other, finding) }
  }

  var newest = found
  newest.sort_by(finding => (finding.at, finding.number))
  newest.reverse()
  more = max(newest.size - most_shown, 0)
  newest.truncate(most_shown)
  FoundBefore { newest, more }
}

// ## What the claims mean

spec fn belongs_on(db: State, user: User, number: CaseNumber, finding: Finding) -> Bool {
  case = db.cases.row(number) else return false
  other = db.cases.row(finding.number) else return false
  finding.number != number
    and permissions.works_on(user, other)
    and printers.model_key(other.report.printer) == printers.model_key(case.report.printer)
    and finding.page_count == other.report.page_count
    and finding.sheet == other.report.sheet
    and is_latest(db, finding)
}

spec fn is_latest(db: State, finding: Finding) -> Bool {
  any index: Int {
    access.note_at(db, finding.number, index) is some((author_id, note))
      and finding.author == (db.names.row(author_id) else "")
      and (note.kind, note.at, note.text) == (:finding, finding.at, finding.text)
      and every later: Int { later <= index or not is_finding(db, finding.number, later) }
  }
}

spec fn has_finding_for(db: State, user: User, number: CaseNumber) -> Bool {
  db.cases.row(number) is some(case)
    and permissions.works_on(user, case)
    and any index: Int { is_finding(db, number, index) }
}

spec fn is_finding(db: State, number: CaseNumber, index: Int) -> Bool {
  access.note_at(db, number, index) is some((_, note)) and note.kind is :finding
}

spec fn is_before(one: Finding, other: Finding) -> Bool {
  one.at > other.at or (one.at == other.at and one.number > other.number)
}
