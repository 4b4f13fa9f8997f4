// The rules that every change to the store has to follow, whichever mutation or job made it. Each
// compares the State before the change with the one after. state.stet names them and applies them.
import server/saved_state { Tx }
import ../share/explaining
import ./roles
import ./roles { Role }
import ./state { CaseNumber, State }
import ./workflow { Deed, Diagnosis }

pub fn names_are_own(before: State, after: State, tx: Tx) -> Bool {
  tx.role >= Role.admin.rank()
    or after.names.all_changes(before.names, (id, _, _) => id == tx.user_id)
}

// ## Cases

pub fn cases_stay_theirs(before: State, after: State, tx: Tx) -> Bool {
  after.cases.all_changes(before.cases, (_, old_case, new_case) => {
    new_case?.customer_id == (old_case?.customer_id else tx.user_id)
  })
}

pub fn history_is_fixed(before: State, after: State, tx: Tx) -> Bool {
  after.events.all_old_rows(before.events, _ => false)
    and after.events.all_new_values(before.events, event => event.author_id, id => id == tx.user_id)
}

pub fn changes_are_recorded(before: State, after: State) -> Bool {
  after.cases.all_changes(before.cases, (number, old_case, _) => {
    key = (number, old_case?.revision else 0)
    after.events.has(key) and not before.events.has(key)
  })
}

pub fn deeds_suit_roles(before: State, after: State, tx: Tx) -> Bool {
  after.events.all_changes(before.events, ((number, _), _, event) => {
    added = event else return true
    suits(
      added.deed,
      is_customer: is_customer_of(after, number, tx),
      role: roles.with_rank(tx.role),
    )
  })
}

// This says again, and on purpose, what access.stet says about actions. A slip there is caught
// here.
fn suits(deed: Deed, is_customer: Bool, role: Role) -> Bool {
  is_agent = not is_customer and role is :agent | :admin
  match deed {
    :reported(_) | :customer_wrote(_) => is_customer
    :corrected(_) | :closed | :reopened => is_customer or is_agent
    :desk_wrote(_) | :desk_asked(_) | :diagnosed(_) | :escalated => is_agent
    :handed_back => not is_customer and role is :engineer | :admin
  }
}

fn is_customer_of(db: State, number: CaseNumber, tx: Tx) -> Bool {
  db.cases.get(number)?.customer_id == tx.user_id
}

pub fn engineers_get_only_the_unexplained(before: State, after: State) -> Bool {
  after.cases.all_new_values(
    before.cases,
    case => (case.status, copy case.report),
    ((status, report)) => status is not :with_engineers or not explaining.is_explained(report),
  )
}

// ## Diagnoses

pub fn drafts_explain(before: State, after: State) -> Bool {
  after.unsent.all_changes(before.unsent, (number, _, draft) => {
    kept = draft else return true
    kept.is_withdrawn or is_explained_by(after, number, kept.diagnosis)
  })
}

pub fn corrections_withdraw(before: State, after: State) -> Bool {
  after.cases.all_changes(before.cases, (number, old_case, new_case) => {
    old_case is none
      or old_case?.report == new_case?.report
      or after.unsent.get(number)?.is_withdrawn != false
  })
}

pub fn only_right_drafts_are_sent(before: State, after: State) -> Bool {
  after.events.all_changes(before.events, ((number, _), _, event) => {
    some(:diagnosed(diagnosis)) = event?.deed else return true
    draft = before.unsent.get(number) else return false
    draft.diagnosis == diagnosis
      and not draft.is_withdrawn
      and is_explained_by(after, number, diagnosis)
  })
}

fn is_explained_by(db: State, number: CaseNumber, diagnosis: Diagnosis) -> Bool {
  case = db.cases.get(number) else return false
  diagnosis.report == case.report and explaining.explains(diagnosis.used, case.report)
}

// ## Notes

pub fn notes_are_fixed(before: State, after: State, tx: Tx) -> Bool {
  after.notes.all_old_rows(before.notes, _ => false)
    and after.notes.all_new_values(before.notes, note => note.owner, id => id == tx.user_id)
}

pub fn notes_are_internal(before: State, after: State, tx: Tx) -> Bool {
  after.notes.all_changes(before.notes, ((number, _), _, _) => {
    roles.with_rank(tx.role) is not :customer and not is_customer_of(after, number, tx)
  })
}
