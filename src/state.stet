// What the server saves, and the rules that it follows. Rows are held in memory, and each change is
// synced to a log on disk before the reply is sent.
import server/members
import server/private_rows { Private }
import server/saved_state
import server/store
import ../share/explaining
import ../share/words { Message }
import ./roles
import ./roles { Role }
import ./workflow { Case, Deed, Diagnosis }

// A form shows the message that follows each `where`.
pub type UserName = Text
  where not it.is_blank() and it.char_count() <= 100, "Enter a name of up to 100 characters."

pub type CaseNumber = Int

pub data Event { author_id: Text, at: Moment, deed: Deed }

// A withdrawn diagnosis is kept only so that the agents can see what became of it.
pub data Unsent { diagnosis: Diagnosis, author_id: Text, is_withdrawn: Bool = false }

// A question goes with a case to the engineers, and a finding comes back with it.
pub type NoteKind = plain | question | finding

pub data Note { at: Moment, text: Message, kind: NoteKind = :plain }

pub data CaseIndexes { customer: store.Index<Text>, is_closed: store.Index<Bool> }

pub CaseIndexes is store.Indexes<CaseNumber, Case> {
  fn add_keys(edit self, _number: CaseNumber, case: Case) {
    @customer.add(case.customer_id)
    @is_closed.add(case.status is :closed)
  }
}

pub type State {
  // By user id. Show these to others, and not email addresses.
  pub names: store.Table<Text, UserName> = store.Table(),
  pub cases: store.Table<CaseNumber, Case, store.InMemory, CaseIndexes> = store.Table(),

  // By case, and then by the revision that the event followed.
  pub events: store.Table<(CaseNumber, Int), Event> = store.Table(),
  pub unsent: store.Table<CaseNumber, Unsent> = store.Table(),

  // By case, and then in order. A row's owner is its author, and only access.notes can look inside.
  pub notes: store.Table<(CaseNumber, Int), Private<Note>> = store.Table(),
}

pub State is store.Tables

pub const database = saved_state.Database<State>.new()

// Users sign in with an email address that they've shown is theirs. Their session is in a cookie.
pub const store_options: saved_state.Options = saved_state.Options {
  members: members.Options {
    token_transport: :cookie,
    names: :confirmed_emails,
    // This lets an admin who leaves be removed by another.
    top_role: Role.admin.rank(),
  },
}

pub State is saved_state.Stored {
  keeps_members = true
  keeps_jobs = true
  staff_role = Role.admin.rank()  // Only admins may call an export that takes `Staff`.

  // This runs after every change, whichever mutation, job or sign-up made it. If a rule is broken,
  // nothing is saved.
  fn rules(before: State, after: State, edit tx: saved_state.Tx) {
    State { names, cases, events, unsent, notes } = after

    only_own_name = names.all_changes(before.names, (member_id, _, _) => member_id == tx.user_id)
    tx.guard_rule(
      "only an admin can set someone else's name",
      only_own_name or tx.role >= Role.admin.rank(),
    )

    stays_theirs = cases.all_changes(before.cases, (_, old_case, new_case) => {
      new_case?.customer_id == (old_case?.customer_id else tx.user_id)
    })

    tx.guard_rule("a case belongs for good to whoever reported it", stays_theirs)

    history_is_fixed = events.all_old_rows(before.events, _ => false)
      and events.all_new_values(before.events, event => event.author_id, id => id == tx.user_id)
    tx.guard_rule("a history is only added to, in one's own name", history_is_fixed)

    is_recorded = cases.all_changes(before.cases, (number, old_case, _) => {
      key = (number, old_case?.revision else 0)
      events.has(key) and not before.events.has(key)
    })

    tx.guard_rule("every change to a case is in its history", is_recorded)

    by_the_right_people = cases.all_old_rows(before.cases, case => {
      case.customer_id == tx.user_id or roles.with_rank(tx.role) is not :customer
    })

    tx.guard_rule("a customer can only change their own case", by_the_right_people)

    drafts_are_right = unsent.all_changes(before.unsent, (number, _, draft) => {
      kept = draft else return true
      kept.is_withdrawn or after.is_explained_by(number, kept.diagnosis)
    })

    tx.guard_rule("a draft explains the report as it stands", drafts_are_right)

    corrections_withdraw = cases.all_changes(before.cases, (number, old_case, new_case) => {
      old_case is none
        or old_case?.report == new_case?.report
        or unsent.get(number)?.is_withdrawn != false
    })

    tx.guard_rule("correcting a report withdraws any unsent diagnosis", corrections_withdraw)

    sent_are_right = events.all_changes(before.events, ((number, _), _, event) => {
      some(:diagnosed(diagnosis)) = event?.deed else return true
      (after.is_explained_by(number, diagnosis)
        and before.unsent.get(number) is some(draft)
        and draft.diagnosis == diagnosis
        and not draft.is_withdrawn)
    })

    tx.guard_rule("only a draft that still explains the report is sent", sent_are_right)

    notes_are_fixed = notes.all_old_rows(before.notes, _ => false)
      and notes.all_new_values(before.notes, note => note.owner, id => id == tx.user_id)
    tx.guard_rule("notes are only added to, in one's own name", notes_are_fixed)

    notes_are_internal = notes.all_changes(before.notes, ((number, _), _, _) => {
      roles.with_rank(tx.role) is not :customer and cases.get(number)?.customer_id != tx.user_id
    })

    tx.guard_rule("a customer never writes a note", notes_are_internal)
  }

  fn invariants(before: State, after: State, edit checks: saved_state.Checks) {
    only_unexplained = after.cases.all_new_values(
      before.cases,
      case => (case.status, copy case.report),
      ((status, report)) => status is not :with_engineers or not explaining.is_explained(report),
    )
    checks.guard_rule(
      "a case is with the engineers only while nothing explains it",
      only_unexplained,
    )
  }
}

fn State.is_explained_by(self, number: CaseNumber, diagnosis: Diagnosis) -> Bool {
  @cases.get(number) is some(case) and diagnosis.is_right_for(case.report)
}
