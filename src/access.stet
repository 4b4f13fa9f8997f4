// Who may see and do what. Queries and mutations get their rows from these functions, and don't
// test the user themselves.
import calls
import server/backend { User }
import server/private_rows
import ../share/explaining
import ./answers
import ./permissions
import ./roles
import ./roles { Role }
import ./state { CaseNumber, Note, State }
import ./workflow { Action, Case }

// The part that a user plays in a case, or none if they may not know that it exists.
pub fn role_in(user: User, case: Case) -> Role? {
  claim (result is not none) == permissions.may_see(user, case)
  claim (result == :customer) == permissions.is_own(user, case)

  if case.customer_id == user.id { return :customer }
  match roles.with_rank(user.role) {
    :customer => none
    :engineer if not case.was_escalated => none
    role => role
  }
}

// The first row that matches wins.
table may(role: Role, action: Action) -> Bool {
  _                | :see                                    => true
  :agent or :admin | :write                                  => false
  :admin           | _                                       => true
  :agent           | :hand_back                              => false
  :agent           | _                                       => true
  :engineer        | :use_notes or :hand_back                => true
  :customer        | :correct or :write or :close or :reopen => true
  _                | _                                       => false
}

// Says why nobody can do this to the case as it stands, or gives none if it can be done.
fn obstacle(db: State, number: CaseNumber, case: Case, action: Action) -> Str? {
  spec needs_engineers =
    not explaining.is_explained(case.report) or answers.advice_has_failed(db, number, case)
  claim (result is none)
    == (case.obstacle(action) is none and (action is not :escalate or needs_engineers))

  if case.obstacle(action) is some(reason) { return reason }
  if action is :escalate
      and explaining.is_explained(case.report)
      and answers.current(db, number, case)?.has_failed != true {
    return "A combination of settings explains this sheet, so it isn't one for the engineers until the customer has answered a diagnosis."
  }

  none
}

// What the page should offer the user for this case.
pub fn allowed(db: State, user: User, number: CaseNumber, case: Case) -> List<Action> {
  claim every action: Action {
    result.has(action) == permissions.may_do(db, user, number, case, action)
  }

  role = role_in(user, case) else return []
  Action.all.filter(action => may(role, action) and obstacle(db, number, case, action) is none)
}

// Returns the case if the user may do `action` to it now. Otherwise the page shows why they can't.
pub fn case(db: State, user: User, number: CaseNumber, action: Action) -> Case {
  claim succeeds == permissions.allows(db, user, number, action)
  claim if succeeds { db.cases.row(number) == result }
  claim if not (db.cases.row(number) is some(hidden) and permissions.may_see(user, hidden)) {
    fails refusal and identical(refusal, no_such_case())
  }

  found = db.cases.get(number) else fail no_such_case()
  role = role_in(user, found) else fail no_such_case()
  if not may(role, action) {
    fail calls.forbidden("As this case's {role.name}, you can't do that.")
  }

  if obstacle(db, number, found, action) is some(reason) { fail calls.invalid(reason) }
  if role is :customer and action is not :see and is_flooded(db, number, found) {
    fail calls.invalid(
      "This case can't take any more until we've replied. If it's closed, report the booklet again."
    )
  }

  found
}

const most_events_without_reply = 50

fn is_flooded(db: State, number: CaseNumber, case: Case) -> Bool {
  case.revision >= most_events_without_reply
    and every earlier in case.revision - most_events_without_reply..case.revision {
      db.events.get((number, earlier))?.deed
        is not some(:desk_wrote(_) | :desk_asked(_) | :diagnosed(_))
    }
}

pub fn no_such_case() -> calls.CallError { calls.not_found("You have no case with that number.") }

// The cases that the user reported, newest first.
pub fn own_cases(db: State, user: User) -> List<(CaseNumber, Case)> {
  claim every (number, case) in result {
    db.cases.row(number) == case and permissions.is_own(user, case)
  }

  claim every number: CaseNumber {
    if db.cases.row(number) is some(case) and permissions.is_own(user, case) {
      result.has((number, case))
    }
  }

  db.cases.all_with_key(it => it.customer, user.id).to_list().reversed()
}

// The cases that the user may work on, oldest first. Their own aren't among them.
pub fn desk_cases(db: State, user: User, with_closed: Bool) -> List<(CaseNumber, Case)> {
  claim succeeds == (roles.with_rank(user.role) is not :customer)
  claim if succeeds {
    every (number, case) in result {
      db.cases.row(number) == case and permissions.works_on(user, case)
    }
  }

  claim if succeeds {
    every number: CaseNumber {
      if db.cases.row(number) is some(case)
          and permissions.works_on(user, case)
          and (with_closed or case.status is not :closed) {
        result.has((number, case))
      }
    }
  }

  check_at_desk(user)
  found = if with_closed {
    db.cases.all().to_list()
  } else {
    db.cases.all_with_key(it => it.is_closed, false).to_list()
  }

  found.filter(((_, case)) => role_in(user, case) is some(:agent | :engineer | :admin))
}

fn check_at_desk(user: User) {
  if roles.with_rank(user.role) is :customer {
    fail calls.forbidden("Only the support desk can see that.")
  }
}

// A case's notes, each after its author's id, or none if the user may not read them.
pub fn notes(db: State, user: User, number: CaseNumber) -> List<(Text, Note)>? {
  claim (result is not none)
    == (db.cases.row(number) is some(noted) and permissions.works_on(user, noted))
  claim if result is some(shown) {
    every (author, _) in shown {
      any index: Int { db.notes.row((number, index))?.owner == author }
    }
  }

  // They're all of its notes, as they were saved and in order.
  spec indexes = note_indexes(db, number)
  claim if result is some(shown) {
    shown.size == indexes.size
      and (every i, index in indexes { note_at(db, number, index) == shown[i] })
      and (every i in 0..indexes.size {
        every j in 0..i { indexes[j] < indexes[i] }
      })
      and every index: Int { note_at(db, number, index) is none or indexes.has(index) }
  }

  role = try role_in(user, try db.cases.get(number))
  if not may(role, :use_notes) { return none }
  rows = db.notes.all().under(number).to_list()
  prove every (key, stored) in rows { db.notes.row((number, key.1))?.owner == stored.owner }
  prove every (key, _) in rows { key.0 == number }
  prove every i in 0..rows.size { indexes[i] == rows[i].0.1 }
  prove every i in 0..rows.size {
    every j in 0..i { rows[j].0.1 < rows[i].0.1 }
  }

  rows.map(((_, stored)) => {
    note = stored.read(private_rows.read_as(stored.owner)) else panic("its owner can read it")
    (copy stored.owner, copy note)
  })
}

// A saved note, after its author's id.
pub spec fn note_at(db: State, number: CaseNumber, index: Int) -> (Text, Note)? {
  stored = try db.notes.row((number, index))
  (stored.owner, try stored.read(private_rows.read_as(stored.owner)))
}

// Where each of a case's notes is saved, in order.
pub spec fn note_indexes(db: State, number: CaseNumber) -> [Int] {
  db.notes.all().under(number).to_list().map(((key, _)) => key.1)
}
