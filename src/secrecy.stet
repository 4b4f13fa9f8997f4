// Proves that a customer learns nothing from the desk's own tables. Nothing calls these functions.
import server/backend { User }
import server/private_rows { Private }
import server/store
import ./cases
import ./diagnosing
import ./notes
import ./roles
import ./state { CaseNumber, Note, State, Unsent }

// If every note and draft were replaced by any others at all, a customer would get the same reply
// or refusal from their list of cases and from each query about one. So would an agent or an
// engineer, for their own case.
pub fn customers_learn_nothing(
  edit db: State,
  user: User,
  number: CaseNumber,
  take other_notes: store.Table<(CaseNumber, Int), Private<Note>>,
  take other_drafts: store.Table<CaseNumber, Unsent>,
) -> ProofOnly<Bool> fails nothing {
  claim result

  is_customer =
    roles.with_rank(user.role) is :customer or db.cases.get(number)?.customer_id == user.id
  if not is_customer { return proof_only(true) }

  before = (
    outcome(() => cases.mine(user, db)),
    outcome(() => cases.show(user, db, number)),
    outcome(() => diagnosing.proposal(user, db, number)),
    outcome(() => notes.list(user, db, number)),
  )

  db.notes = other_notes
  db.unsent = other_drafts
  after = (
    outcome(() => cases.mine(user, db)),
    outcome(() => cases.show(user, db, number)),
    outcome(() => diagnosing.proposal(user, db, number)),
    outcome(() => notes.list(user, db, number)),
  )

  proof_only(identical(before, after))
}

type Outcome<T, E> = replied(T) | refused(E)

fn outcome<T, E>(query: fn() -> T fails E) -> Outcome<T, E> {
  :replied(query() catch refusal { return :refused(refusal) })
}
