// Proves that nobody does harm from a screen that's out of date. Nothing calls these functions.
import server/backend { Tx, User }
import ./mutations
import ./mutations { Mutation }
import ./queue
import ./state { CaseNumber, State }

// Whether the caller had seen everything in this case's history.
fn is_up_to_date(db: State, mutation: Mutation, number: CaseNumber) -> Bool {
  mutations.case_named(mutation) == number
    and mutations.revision_seen(mutation) is some(revision)
    and db.cases.get(number)?.revision == revision
}

// So nothing that was written for one report goes into the draft for another. A correction is let
// off, since it only withdraws the draft.
pub fn drafts_only_change_in_view(
  edit db: State,
  edit tx: Tx,
  user: User,
  mutation: Mutation,
  number: CaseNumber,
) -> ProofOnly<Bool> fails nothing {
  claim result

  if mutation is :correct(_, _) or is_up_to_date(db, mutation, number) { return proof_only(true) }

  proof { cases mutation }
  before = db.unsent.get(number)
  _ = mutations.run(user, edit db, edit tx, mutation) catch _ { return proof_only(true) }
  proof_only(db.unsent.get(number) == before)
}

fn needs_an_agent(db: State, number: CaseNumber) -> Bool {
  db.cases.get(number) is some(case) and queue.is_turn_of(:agents, case)
}

// So no message or correction is left unread in a case that the agents have stopped looking at.
pub fn cases_only_leave_the_agents_in_view(
  edit db: State,
  edit tx: Tx,
  user: User,
  mutation: Mutation,
  number: CaseNumber,
) -> ProofOnly<Bool> fails nothing {
  claim result

  if not needs_an_agent(db, number) or is_up_to_date(db, mutation, number) {
    return proof_only(true)
  }

  proof { cases mutation }
  _ = mutations.run(user, edit db, edit tx, mutation) catch _ { return proof_only(true) }
  proof_only(needs_an_agent(db, number))
}
