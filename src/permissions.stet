// NOTES.md's table of who may do what, in words that claims can use. None of this runs. It shares
// no code with access.stet or `Case.obstacle`, which are proved against it.
import server/backend { User }
import ../share/explaining
import ./answers
import ./roles
import ./state { CaseNumber, State }
import ./workflow { Action, Case }

pub spec fn is_own(user: User, case: Case) -> Bool { case.customer_id == user.id }

// On a case that they reported themselves, anyone is just its customer.
spec fn is_agent_on(user: User, case: Case) -> Bool {
  not is_own(user, case) and roles.with_rank(user.role) is :agent | :admin
}

spec fn is_engineer_on(user: User, case: Case) -> Bool {
  not is_own(user, case) and case.was_escalated and roles.with_rank(user.role) is :engineer
}

pub spec fn works_on(user: User, case: Case) -> Bool {
  is_agent_on(user, case) or is_engineer_on(user, case)
}

pub spec fn may_see(user: User, case: Case) -> Bool { is_own(user, case) or works_on(user, case) }

pub spec fn may_do(db: State, user: User, number: CaseNumber, case: Case, action: Action) -> Bool {
  (is_customer, is_agent) = (is_own(user, case), is_agent_on(user, case))
  (is_closed, is_with_engineers) = (case.status is :closed, case.status is :with_engineers)
  match action {
    :see => may_see(user, case)
    :use_notes => works_on(user, case)
    :write => is_customer and not is_closed
    :correct | :close => (is_customer or is_agent) and not is_closed
    :reopen => (is_customer or is_agent) and is_closed
    :reply | :discard => is_agent and not is_closed
    :ask | :diagnose => is_agent and not is_closed and not is_with_engineers
    :escalate => is_agent
      and not is_closed
      and not is_with_engineers
      and (not explaining.is_explained(case.report) or answers.advice_has_failed(db, number, case))
    :hand_back =>
      is_with_engineers and works_on(user, case) and roles.with_rank(user.role) is not :agent
  }
}

pub spec fn allows(db: State, user: User, number: CaseNumber, action: Action) -> Bool {
  db.cases.row(number) is some(case)
    and may_do(db, user, number, case, action)
    and (action is :see or not is_own(user, case) or has_room(db, number, case))
}

// A customer has to wait for a reply once 50 events in a row have had none.
spec fn has_room(db: State, number: CaseNumber, case: Case) -> Bool {
  case.revision < 50 or any earlier in case.revision - 50..case.revision {
    db.events.row((number, earlier))?.deed is some(:desk_wrote(_) | :desk_asked(_) | :diagnosed(_))
  }
}
