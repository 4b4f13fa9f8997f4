// Who may see and do what. Queries and mutations get their rows from these functions, and don't
// test the user themselves.
import server/backend { User }
import ./state { Case, CaseNumber, State }

// The cases that the user reported, newest first.
pub fn own_cases(db: State, user: User) -> List<(CaseNumber, Case)> {
  db.cases.all_with_key(it => it.customer, user.id).to_list().reversed()
}
