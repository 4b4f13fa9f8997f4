// An agent drafts a diagnosis, reads it as the customer will, and sends it.
import calls { Edit, Seen }
import server/backend { Tx, User }
import ../share/explaining
import ../share/printing { Settings }
import ../share/words { Remark }
import ./access
import ./account
import ./cases
import ./cases { Version }
import ./history
import ./permissions
import ./state { CaseNumber, State, Unsent }
import ./workflow { Action, Case, Diagnosis }

pub data ShownDraft { diagnosis: Diagnosis, author: Text, is_withdrawn: Bool }

// All that an agent's decision about a diagnosis rests on. A draft isn't in the case's history,
// which the customer sees, so the revision alone wouldn't show a change to one.
pub data Proposal { key number: CaseNumber, revision: Int, draft: ShownDraft? }

fn proposal_for(db: State, number: CaseNumber, case: Case) -> Proposal {
  draft = db.unsent.get(number).map(unsent => ShownDraft {
    diagnosis: unsent.diagnosis,
    author: account.name_of(db, unsent.author_id),
    is_withdrawn: unsent.is_withdrawn,
  })

  Proposal { number, revision: case.revision, draft }
}

spec fn may_decide(db: State, user: User, seen: Seen<Proposal>, action: Action) -> Bool {
  number = seen.value.number
  case = db.cases.row(number) else return false
  permissions.may_do(db, user, number, case, action)
    and seen.value == proposal_for(db, number, case)
}

spec fn explains_case(db: State, number: CaseNumber, used: Settings) -> Bool {
  db.cases.row(number) is some(case) and explaining.explains(used, case.report)
}

// Gives none to anyone who may see the case but can't so much as discard a draft.
export query proposal(user: User, db: State, number: CaseNumber) -> Proposal? {
  case = access.case(db, user, number, :see)
  if access.allowed(db, user, number, case).has(:discard) {
    proposal_for(db, number, case)
  } else {
    none
  }
}

// Choosing another explanation keeps the remark, unless that was written for an earlier report.
export mutation draft(
  user: User,
  edit db: State,
  edit tx: Tx,
  seen: Seen<Proposal>,
  used: Settings,
) {
  claim succeeds
    == (may_decide(old db, user, seen, :diagnose)
      and explains_case(old db, seen.value.number, used))
  claim if succeeds {
    db.unsent.row(seen.value.number) is some(saved)
      and saved.diagnosis.used == used
      and not saved.is_withdrawn
  }

  number = seen.value.number
  case = access.case(db, user, number, :diagnose)
  seen.check_unchanged(proposal_for(db, number, case))
  if not explaining.explains(used, case.report) {
    fail calls.invalid("That combination doesn't reproduce the sheet that was reported.")
  }

  previous = db.unsent.get(number)
  remark = if previous is some(unsent) and not unsent.is_withdrawn {
    unsent.diagnosis.remark
  } else {
    ""
  }

  diagnosis = Diagnosis { report: case.report, used, remark }
  db.unsent.put(number, Unsent { diagnosis, author_id: tx.user_id })
}

// The draft may have been withdrawn and replaced meanwhile, which the old remark wouldn't show.
export mutation set_remark(
  user: User,
  edit db: State,
  seen: Seen<Version>,
  change: Edit<Remark>,
) -> Remark {
  claim if succeeds {
    cases.may_decide(old db, user, seen, :diagnose)
      and db.unsent.row(seen.value.number)?.diagnosis.remark == result
  }

  number = seen.value.number
  case = access.case(db, user, number, :diagnose)
  var unsent = sendable(db, number, case)
  cases.check_unchanged(seen, case)
  unsent.diagnosis.remark = change.over(unsent.diagnosis.remark)
  db.unsent.put(number, unsent)
  unsent.diagnosis.remark
}

export mutation discard(user: User, edit db: State, seen: Seen<Proposal>) {
  claim succeeds == may_decide(old db, user, seen, :discard)
  claim if succeeds { not db.unsent.has(seen.value.number) }

  number = seen.value.number
  case = access.case(db, user, number, :discard)
  seen.check_unchanged(proposal_for(db, number, case))
  db.unsent.remove(number)
}

export mutation send(user: User, edit db: State, edit tx: Tx, seen: Seen<Proposal>) {
  // What's sent is the very draft that the agent was looking at.
  spec asked = seen.value.number
  spec shown = seen.value.draft
  claim succeeds
    == (may_decide(old db, user, seen, :diagnose)
      and shown is some(ready)
      and not ready.is_withdrawn
      and (old db).cases.row(asked)?.report == ready.diagnosis.report
      and explains_case(old db, asked, ready.diagnosis.used))
  claim if succeeds {
    shown is some(sent) and history.latest(db, asked) == :diagnosed(sent.diagnosis)
  }

  number = seen.value.number
  case = access.case(db, user, number, :diagnose)
  unsent = sendable(db, number, case)
  seen.check_unchanged(proposal_for(db, number, case))
  history.record(edit db, edit tx, number, case, :diagnosed(unsent.diagnosis))
}

fn sendable(db: State, number: CaseNumber, case: Case) -> Unsent {
  unsent = db.unsent.get(number)
    else fail calls.invalid("That diagnosis has already been sent or discarded.")
  if unsent.is_withdrawn {
    fail calls.invalid("The report has been corrected, so that diagnosis was withdrawn.")
  }

  // An earlier release may have saved the draft, and simulated the printer differently.
  Diagnosis { report, used, .. } = unsent.diagnosis
  if report != case.report or not explaining.explains(used, report) {
    fail calls.invalid("That diagnosis no longer fits the report. Draft it again.")
  }

  unsent
}
