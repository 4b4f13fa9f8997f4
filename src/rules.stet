// The rules that every change to the store has to follow, whichever mutation or job made it. Each
// compares the State before the change with the one after. state.stet names them and applies them.
import server/saved_state { Tx }
import ../share/explaining
import ../share/report { Report }
import ./answers
import ./roles
import ./roles { Role }
import ./state { CaseNumber, State, Unsent }
import ./workflow { Case, Deed, Diagnosis, Status }

pub fn names_are_own(before: State, after: State, tx: Tx) -> Bool {
  tx.role >= Role.admin.rank()
    or after.names.all_changes(before.names, (id, _, _) => id == tx.user_id)
}

pub fn disabled_follows_the_accounts(before: State, after: State, tx: Tx) -> Bool {
  after.disabled.all_changes(before.disabled, (id, _, row) => {
    (row is not none) == (tx.members.get(id)?.disabled == true)
  })
}

// ## Cases

pub fn cases_stay_theirs(before: State, after: State, tx: Tx) -> Bool {
  after.cases.all_changes(before.cases, (_, old_case, new_case) => {
    new_case?.customer_id == (old_case?.customer_id else tx.user_id)
  })
}

pub fn history_is_fixed(before: State, after: State, tx: Tx) -> Bool {
  after.events.all_old_rows(before.events, _ => false)
    and after.events.all_new_values(before.events, event => event.author_id, id => id == tx.user_id)
}

// What this change adds to a case's history. `events_are_in_order` allows one event at most.
fn deed_on(before: State, after: State, number: CaseNumber) -> Deed? {
  key = (number, before.cases.get(number)?.revision else 0)
  if before.events.has(key) { none } else { after.events.get(key)?.deed }
}

pub fn changes_are_recorded(before: State, after: State) -> Bool {
  after.cases.all_changes(before.cases, (number, old_case, new_case) => {
    deed = deed_on(before, after, number) else return false
    case = new_case else return false
    if old_case is some(was) { accounts_for(deed, was, case) } else { begins(deed, case) }
  })
}

fn begins(deed: Deed, case: Case) -> Bool {
  deed == :reported(case.report)
    and case.status is :open
    and not case.was_escalated
    and case.revision == 1
}

// This and `moves` don't call `Case.after`, so that a slip there is caught here.
fn accounts_for(deed: Deed, was: Case, case: Case) -> Bool {
  has_right_report = if deed is :corrected(report) {
    case.report == report and report != was.report
  } else {
    case.report == was.report
  }

  has_right_report
    and moves(deed, was.report, was.status, case.status)
    and case.was_escalated == (was.was_escalated or deed is :escalated)
    and case.opened_at == was.opened_at
    and case.revision == was.revision + 1
}

// Whether `deed` can take a case that had this report from one status to the other.
fn moves(deed: Deed, was_reported: Report, was: Status, now: Status) -> Bool {
  if was is :closed { return deed is :reopened and now is :open }
  match deed {
    :reported(_) | :reopened => false
    :corrected(_) if was is :waiting_for_customer => now is :open
    :corrected(report) if answers.differ_in_model_at_most(report, was_reported) => now == was
    :corrected(report) if was is :with_engineers and not explaining.is_explained(report) =>
      now == was
    :corrected(_) => now is :open
    :customer_wrote(_) if was is :waiting_for_customer | :answered => now is :open
    :customer_wrote(_) | :desk_wrote(_) => now == was
    :desk_asked(_) => was is not :with_engineers and now is :waiting_for_customer
    :diagnosed(_) => was is not :with_engineers and now is :answered
    :escalated => was is not :with_engineers and now is :with_engineers
    :handed_back => was is :with_engineers and now is :back_from_engineers
    :closed => now is :closed
  }
}

// Without this, a history could say that something happened, and leave the case as it was.
pub fn events_are_in_order(before: State, after: State, tx: Tx) -> Bool {
  after.events.all_changes(before.events, ((number, revision), _, event) => {
    event?.at == tx.now
      and revision == (before.cases.get(number)?.revision else 0)
      and after.cases.get(number) is some(case)
      and case.revision > revision
  })
}

// Every combination would explain a report that says nothing.
pub fn reports_make_sense(before: State, after: State) -> Bool {
  after.cases.all_new_values(
    before.cases,
    case => copy case.report,
    report => report.problem() is none,
  )
}

pub fn deeds_suit_roles(before: State, after: State, tx: Tx) -> Bool {
  after.events.all_changes(before.events, ((number, _), _, event) => {
    added = event else return true
    suits(
      added.deed,
      is_customer: is_customer_of(after, number, tx),
      role: roles.with_rank(tx.role),
    )
  })
}

// This says again, and on purpose, what access.stet says about actions. A slip there is caught
// here.
fn suits(deed: Deed, is_customer: Bool, role: Role) -> Bool {
  is_agent = not is_customer and role is :agent | :admin
  match deed {
    :reported(_) | :customer_wrote(_) => is_customer
    :corrected(_) | :closed | :reopened => is_customer or is_agent
    :desk_wrote(_) | :desk_asked(_) | :diagnosed(_) | :escalated => is_agent
    :handed_back => not is_customer and role is :engineer | :admin
  }
}

// Anyone can join, and a history is kept for good and shown whole. So it may only grow as fast as
// the desk answers it.
pub fn customers_cannot_flood(before: State, after: State, tx: Tx) -> Bool {
  after.events.all_changes(before.events, ((number, revision), _, _) => {
    not is_customer_of(after, number, tx)
      or revision < 50
      or any earlier in revision - 50..revision {
        before.events.get((number, earlier))?.deed
          is some(:desk_wrote(_) | :desk_asked(_) | :diagnosed(_))
      }
  })
}

fn is_customer_of(db: State, number: CaseNumber, tx: Tx) -> Bool {
  db.cases.get(number)?.customer_id == tx.user_id
}

// A start tests every case, so there's never one that was out of place before a change. A proof
// doesn't know that, and begins from any rows at all.
pub fn engineers_get_only_what_advice_cannot_mend(before: State, after: State) -> Bool {
  after.cases.all_changes(before.cases, (number, _, _) => {
    not is_wrongly_with_engineers(after, number) or is_wrongly_with_engineers(before, number)
  })
}

fn is_wrongly_with_engineers(db: State, number: CaseNumber) -> Bool {
  db.cases.get(number) is some(case)
    and case.status is :with_engineers
    and explaining.is_explained(case.report)
    and not answers.advice_has_failed(db, number, case)
}

// ## Diagnoses

pub fn drafts_explain(before: State, after: State) -> Bool {
  after.unsent.all_changes(before.unsent, (number, _, draft) => {
    kept = draft else return true
    kept.is_withdrawn or is_explained_by(after, number, kept.diagnosis)
  })
}

pub fn corrections_withdraw(before: State, after: State) -> Bool {
  after.cases.all_changes(before.cases, (number, old_case, new_case) => {
    old_case is none
      or old_case?.report == new_case?.report
      or after.unsent.get(number)?.is_withdrawn != false
  })
}

// A withdrawn draft can only be dismissed, or replaced by one that an agent starts afresh. So
// nothing that happens to the case brings it back, not even changing the report back.
pub fn withdrawn_drafts_stay_so(before: State, after: State, tx: Tx) -> Bool {
  after.unsent.all_changes(before.unsent, (number, old_draft, new_draft) => {
    if old_draft?.is_withdrawn != true { return true }
    draft = new_draft else return true
    not draft.is_withdrawn
      and draft.author_id == tx.user_id
      and draft.diagnosis.remark.is_empty()
      and deed_on(before, after, number) is none
  })
}

// Otherwise the customer could tell from their history that there's a draft, or change it.
pub fn drafts_are_the_agents_own(before: State, after: State, tx: Tx) -> Bool {
  after.unsent.all_changes(before.unsent, (number, old_draft, new_draft) => {
    match deed_on(before, after, number) {
      none => roles.with_rank(tx.role) is :agent | :admin
        and not is_customer_of(after, number, tx)
        and after.cases.get(number)?.status != :closed
      some(:corrected(_)) => old_draft is some(was)
        and new_draft == Unsent { ..was, is_withdrawn: true }
      some(:diagnosed(_) | :closed) => new_draft is none
      some(_) => false
    }
  })
}

// It can still be discarded, or withdrawn by a correction. `moves` says that it isn't sent.
pub fn drafts_wait_for_the_engineers(before: State, after: State) -> Bool {
  after.unsent.all_changes(before.unsent, (number, _, draft) => {
    before.cases.get(number)?.status != :with_engineers or draft?.is_withdrawn != false
  })
}

pub fn no_draft_is_left_over(before: State, after: State) -> Bool {
  after.events.all_changes(before.events, ((number, _), _, event) => {
    event?.deed is not some(:diagnosed(_) | :closed) or not after.unsent.has(number)
  })
}

pub fn only_right_drafts_are_sent(before: State, after: State) -> Bool {
  after.events.all_changes(before.events, ((number, _), _, event) => {
    some(:diagnosed(diagnosis)) = event?.deed else return true
    draft = before.unsent.get(number) else return false
    draft.diagnosis == diagnosis
      and not draft.is_withdrawn
      and is_explained_by(after, number, diagnosis)
  })
}

fn is_explained_by(db: State, number: CaseNumber, diagnosis: Diagnosis) -> Bool {
  case = db.cases.get(number) else return false
  diagnosis.report == case.report and explaining.explains(diagnosis.used, case.report)
}

// ## Notes

pub fn notes_are_fixed(before: State, after: State, tx: Tx) -> Bool {
  after.notes.all_old_rows(before.notes, _ => false)
    and after.notes.all_new_values(before.notes, note => note.owner, id => id == tx.user_id)
}

pub fn notes_are_internal(before: State, after: State, tx: Tx) -> Bool {
  after.notes.all_changes(before.notes, ((number, _), _, _) => {
    roles.with_rank(tx.role) is not :customer and not is_customer_of(after, number, tx)
  })
}

pub fn notes_are_on_seen_cases(before: State, after: State, tx: Tx) -> Bool {
  after.notes.all_changes(before.notes, ((number, _), _, _) => {
    case = before.cases.get(number) else return false
    case.was_escalated or roles.with_rank(tx.role) is not :engineer
  })
}

// A handover is the only event that comes with a note.
pub fn notes_leave_no_trace(before: State, after: State) -> Bool {
  after.notes.all_changes(before.notes, ((number, _), _, _) => {
    deed_on(before, after, number) is none | some(:escalated | :handed_back)
  })
}
