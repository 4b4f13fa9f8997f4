// What the server saves, and the names of its rules, which are in rules.stet. Rows are held in
// memory, and each change is synced to a log on disk before the reply is sent.
import server/members
import server/private_rows { Private }
import server/saved_state
import server/store
import ../share/words { Message }
import ./answers
import ./printers
import ./roles { Role }
import ./rules
import ./workflow { Case, Deed, Diagnosis }

// A form shows the message that follows each `where`.
pub type UserName = Text
  where not it.is_blank() and it.char_count() <= 100, "Enter a name of up to 100 characters."

pub type CaseNumber = Int
pub type AccountIds = store.Table<Text, ()>

pub data Event { author_id: Text, at: Moment, deed: Deed }

// A withdrawn diagnosis is kept only so that the agents can see what became of it.
pub data Unsent { diagnosis: Diagnosis, author_id: Text, is_withdrawn: Bool = false }

// A question goes with a case to the engineers, and a finding comes back with it.
pub type NoteKind = plain | question | finding

pub data Note { at: Moment, text: Message, kind: NoteKind = :plain }

pub data CaseIndexes {
  customer: store.Index<Text>,
  is_closed: store.Index<Bool>,

  // This only has the cases that have been passed on, since no other can have a finding.
  model: store.Index<Text>,
}

pub CaseIndexes is store.Indexes<CaseNumber, Case> {
  fn add_keys(edit self, _number: CaseNumber, case: Case) {
    @customer.add(case.customer_id)
    @is_closed.add(case.status is :closed)
    if case.was_escalated { @model.add(printers.model_key(case.report.printer)) }
  }
}

pub type State {
  // By user id. Show these to others, and not email addresses.
  pub names: store.Table<Text, UserName> = store.Table(),

  // The ids of the disabled accounts. A query that read the accounts themselves would be polled,
  // and couldn't be reasoned about in secrecy.stet. people.stet keeps this copy true.
  pub disabled: AccountIds = store.Table(),
  pub cases: store.Table<CaseNumber, Case, store.InMemory, CaseIndexes> = store.Table(),

  // By case, and then by the revision that the event followed.
  pub events: store.Table<(CaseNumber, Int), Event> = store.Table(),
  pub unsent: store.Table<CaseNumber, Unsent> = store.Table(),

  // By case, and then in order. A row's owner is its author, and only access.notes can look inside.
  pub notes: store.Table<(CaseNumber, Int), Private<Note>> = store.Table(),
}

pub State is store.Tables

pub const database = saved_state.Database<State>.new()

// Users sign in with an email address that they've shown is theirs. Their session is in a cookie.
pub const store_options: saved_state.Options = saved_state.Options {
  members: members.Options {
    token_transport: :cookie,
    names: :confirmed_emails,
    // This lets an admin who leaves be removed by another.
    top_role: Role.admin.rank(),
  },
}

pub State is saved_state.Stored {
  keeps_members = true
  keeps_jobs = true
  staff_role = Role.admin.rank()  // Only admins may call an export that takes `Staff`.

  // A change that breaks a rule saves nothing. `proved require` shows that no mutation tries to.
  fn rules(before: State, after: State, edit tx: saved_state.Tx) {
    // A new table won't compile until it's listed here, as a reminder to give it rules.
    State { names: _, disabled: _, cases: _, events: _, unsent: _, notes: _ } = after

    kept_names = tx.keeps_rule(
      "only an admin can set someone else's name",
      rules.names_are_own(before, after, tx),
    )
    proved require kept_names

    kept_accounts = tx.keeps_rule(
      "an account is only listed as disabled, or no longer so, if that's true",
      rules.disabled_follows_the_accounts(before, after, tx),
    )
    proved require kept_accounts

    kept_owners = tx.keeps_rule(
      "a case belongs for good to whoever reported it",
      rules.cases_stay_theirs(before, after, tx),
    )
    proved require kept_owners

    kept_history = tx.keeps_rule(
      "a history is only added to, in one's own name",
      rules.history_is_fixed(before, after, tx),
    )
    proved require kept_history

    kept_record = tx.keeps_rule(
      "every change to a case is in its history, as the event that accounts for it",
      rules.changes_are_recorded(before, after),
    )
    proved require kept_record

    kept_roles = tx.keeps_rule(
      "each person does only their own part in a case",
      rules.deeds_suit_roles(before, after, tx),
    )
    proved require kept_roles

    kept_order = tx.keeps_rule(
      "each event is the next thing to happen to its case",
      rules.events_are_in_order(before, after, tx),
    )
    proved require kept_order

    kept_pace = tx.keeps_rule(
      "a customer adds at most 50 events to a history without a reply",
      rules.customers_cannot_flood(before, after, tx),
    )
    proved require kept_pace

    kept_reports = tx.keeps_rule(
      "a report has a known position, and only what its numbering prints",
      rules.reports_make_sense(before, after),
    )
    proved require kept_reports

    kept_drafts =
      tx.keeps_rule("a draft explains the report as it stands", rules.drafts_explain(before, after))
    proved require kept_drafts

    kept_withdrawal = tx.keeps_rule(
      "correcting a report withdraws any unsent diagnosis",
      rules.corrections_withdraw(before, after),
    )
    proved require kept_withdrawal

    kept_sending = tx.keeps_rule(
      "only a draft that still explains the report is sent",
      rules.only_right_drafts_are_sent(before, after),
    )
    proved require kept_sending

    kept_withdrawn = tx.keeps_rule(
      "a withdrawn draft stays withdrawn",
      rules.withdrawn_drafts_stay_so(before, after, tx),
    )
    proved require kept_withdrawn

    kept_drafting = tx.keeps_rule(
      "only agents work on a draft, and that isn't in the history",
      rules.drafts_are_the_agents_own(before, after, tx),
    )
    proved require kept_drafting

    kept_waiting = tx.keeps_rule(
      "no diagnosis is drafted while the engineers have the case",
      rules.drafts_wait_for_the_engineers(before, after),
    )
    proved require kept_waiting

    kept_clearing = tx.keeps_rule(
      "sending a diagnosis or closing a case leaves no draft",
      rules.no_draft_is_left_over(before, after),
    )
    proved require kept_clearing

    kept_notes = tx.keeps_rule(
      "notes are only added to, in one's own name",
      rules.notes_are_fixed(before, after, tx),
    )
    proved require kept_notes

    kept_privacy =
      tx.keeps_rule("a customer never writes a note", rules.notes_are_internal(before, after, tx))
    proved require kept_privacy

    kept_reach = tx.keeps_rule(
      "a note is on a case that its author can see",
      rules.notes_are_on_seen_cases(before, after, tx),
    )
    proved require kept_reach

    kept_silence = tx.keeps_rule(
      "a note adds nothing to the history, apart from a handover",
      rules.notes_leave_no_trace(before, after),
    )
    proved require kept_silence

    // Only the tests that break a rule on purpose skip a proof, as package.stet makes sure.
    if not tx.skips_proof {
      proved require if answers.all_fit(before) { answers.all_fit(after) }
    }
  }

  fn invariants(before: State, after: State, edit checks: saved_state.Checks) {
    kept_escalation = checks.keeps_rule(
      "a case is with the engineers only while nothing explains it, or its advice has failed",
      rules.engineers_get_only_what_advice_cannot_mend(before, after),
    )
    proved require kept_escalation
  }
}
