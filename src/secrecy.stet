// Proves that nobody learns what isn't theirs to know, by asking twice with the secret changed in
// between. Nothing calls these functions.
import calls { Seen }
import extra/data_table { Query }
import server/backend { Tx, User }
import server/private_rows { Private }
import server/store
import ../share/words { Message }
import ./access
import ./cases
import ./cases { Version }
import ./diagnosing
import ./findings
import ./mutations
import ./mutations { Mutation, effect }
import ./notes
import ./permissions
import ./queue
import ./queue { Lane }
import ./roles
import ./state { CaseNumber, Note, State, Unsent }

type Notes = store.Table<(CaseNumber, Int), Private<Note>>
type Drafts = store.Table<CaseNumber, Unsent>

// An agent or an engineer is a customer too, for their own case.
fn is_customer(db: State, user: User, number: CaseNumber) -> Bool {
  roles.with_rank(user.role) is :customer or db.cases.get(number)?.customer_id == user.id
}

type Outcome<T, E> = replied(T) | refused(E)

fn outcome<T, E>(query: fn() -> T fails E) -> Outcome<T, E> {
  :replied(query() catch refusal { return :refused(refusal) })
}

// ## Notes and drafts

// If every note and draft were replaced by any others at all, a customer would get the same reply
// or refusal from their list of cases and from each query about one.
pub fn customers_learn_nothing(
  edit db: State,
  user: User,
  number: CaseNumber,
  take other_notes: Notes,
  take other_drafts: Drafts,
) -> ProofOnly<Bool> fails nothing {
  claim result

  if not is_customer(db, user, number) { return proof_only(true) }

  before = (
    outcome(() => cases.mine(user, db)),
    outcome(() => cases.show(user, db, number)),
    outcome(() => diagnosing.proposal(user, db, number)),
    outcome(() => notes.list(user, db, number)),
    outcome(() => findings.list(user, db, number)),
  )

  db.notes = other_notes
  db.unsent = other_drafts
  after = (
    outcome(() => cases.mine(user, db)),
    outcome(() => cases.show(user, db, number)),
    outcome(() => diagnosing.proposal(user, db, number)),
    outcome(() => notes.list(user, db, number)),
    outcome(() => findings.list(user, db, number)),
  )

  proof_only(identical(before, after))
}

// Reporting, correcting, writing, closing and reopening would also give the same reply or refusal,
// and save and mail the same.
pub fn customers_learn_nothing_from_customer_mutations(
  edit db: State,
  tx: Tx,
  user: User,
  mutation: Mutation,
  take other_notes: Notes,
  take other_drafts: Drafts,
) -> ProofOnly<Bool> fails nothing {
  claim result

  if is_only_for_the_desk(mutation) { return proof_only(true) }

  // Taking one kind of mutation at a time keeps the search short.
  proof { cases mutation }
  ends_the_same(edit db, tx, user, mutation, other_notes, other_drafts)
}

// So would the mutations that are only for the desk, if a customer tried one. One proof for both
// kinds is more than the prover can search.
pub fn customers_learn_nothing_from_desk_mutations(
  edit db: State,
  tx: Tx,
  user: User,
  mutation: Mutation,
  take other_notes: Notes,
  take other_drafts: Drafts,
) -> ProofOnly<Bool> fails nothing {
  claim result

  if not is_only_for_the_desk(mutation) { return proof_only(true) }

  // Taking one kind of mutation at a time keeps the search short.
  proof { cases mutation }
  ends_the_same(edit db, tx, user, mutation, other_notes, other_drafts)
}

fn is_only_for_the_desk(mutation: Mutation) -> Bool {
  mutation is not (:open(_) | :correct(_, _) | :write(_, _) | :close(_) | :reopen(_))
}

inline fn ends_the_same(
  edit db: State,
  tx: Tx,
  user: User,
  mutation: Mutation,
  take other_notes: Notes,
  take other_drafts: Drafts,
) -> ProofOnly<Bool> fails nothing {
  if mutations.case_named(mutation) is some(number) and not is_customer(db, user, number) {
    return proof_only(true)
  }

  before = effect(user, db, tx, mutation)
  db.notes = other_notes
  db.unsent = other_drafts
  after = effect(user, db, tx, mutation)
  proof_only(identical(before, after))
}

// The queue shows which cases have a draft, but tells staff nothing about a case of their own.
pub fn the_queue_tells_them_nothing(
  edit db: State,
  user: User,
  lane: Lane?,
  query: Query,
  number: CaseNumber,
  take other_notes: Notes,
  other_draft: Unsent?,
) -> ProofOnly<Bool> fails nothing {
  claim result

  if not is_customer(db, user, number) { return proof_only(true) }

  // So the draft that's changed below isn't that of any row in the queue.
  prove if db.cases.row(number) is some(case) { not permissions.works_on(user, case) }
  before = outcome(() => queue.list(user, db, lane, query))
  db.notes = other_notes
  if other_draft is some(draft) { db.unsent.put(number, draft) } else { db.unsent.remove(number) }
  after = outcome(() => queue.list(user, db, lane, query))
  proof_only(identical(before, after))
}

// Adding a note, or working on a draft, changes no case or history and mails nobody.
pub fn internal_work_leaves_no_trace(
  db: State,
  tx: Tx,
  user: User,
  mutation: Mutation,
) -> ProofOnly<Bool> fails nothing {
  claim result

  if mutation is not (:add_note(_, _) | :draft(_, _) | :set_remark(_, _) | :discard(_)) {
    return proof_only(true)
  }

  done = effect(user, db, tx, mutation)
  :saved(_, after) = done.ending else return proof_only(true)
  before = mutations.visible(db)
  proof_only(identical(before, after) and identical(done.tx, tx))
}

// What an agent or an engineer writes with a handover makes no difference to the case, its history
// or the mail. No mutation can read a note once it's saved, as main.stet claims.
pub fn handover_notes_never_reach_a_case(
  db: State,
  tx: Tx,
  user: User,
  seen: Seen<Version>,
  text: Message,
  other_text: Message,
) -> ProofOnly<Bool> fails nothing {
  claim result

  one = (effect(user, db, tx, :pass_on(seen, text)), effect(user, db, tx, :hand_back(seen, text)))
  other = (
    effect(user, db, tx, :pass_on(seen, other_text)),
    effect(user, db, tx, :hand_back(seen, other_text)),
  )
  proof_only(identical(one, other))
}

// ## Other people's cases

// That's another customer, or an engineer if the case has never been passed on. Everyone is a
// stranger to a case that doesn't exist, so they can't tell one from the other.
fn is_stranger(db: State, user: User, number: CaseNumber) -> Bool {
  case = db.cases.get(number) else return true
  case.customer_id != user.id and match roles.with_rank(user.role) {
    :customer => true
    :engineer => not case.was_escalated
    :agent | :admin => false
  }
}

// Each query about the case gives a stranger the one refusal, which says nothing of the case.
pub fn strangers_find_no_case(db: State, user: User, number: CaseNumber) -> ProofOnly<Bool>
    fails nothing {
  claim result

  if not is_stranger(db, user, number) { return proof_only(true) }

  file = outcome(() => cases.show(user, db, number))
  proposal = outcome(() => diagnosing.proposal(user, db, number))
  listed = outcome(() => notes.list(user, db, number))
  found = outcome(() => findings.list(user, db, number))
  refusal = access.no_such_case()
  proof_only(
    identical(
      (file, proposal, listed, found),
      (:refused(refusal), :refused(refusal), :refused(refusal), :refused(refusal)),
    )
  )
}

// Correcting, writing, closing and reopening end just as they would if the case weren't there.
pub fn strangers_learn_nothing_from_customer_mutations(
  edit db: State,
  tx: Tx,
  user: User,
  mutation: Mutation,
) -> ProofOnly<Bool> fails nothing {
  claim result

  if is_only_for_the_desk(mutation) { return proof_only(true) }

  // Taking one kind of mutation at a time keeps the search short.
  proof { cases mutation }
  ends_as_with_no_case(edit db, tx, user, mutation)
}

// So do the mutations that are only for the desk.
pub fn strangers_learn_nothing_from_desk_mutations(
  edit db: State,
  tx: Tx,
  user: User,
  mutation: Mutation,
) -> ProofOnly<Bool> fails nothing {
  claim result

  if not is_only_for_the_desk(mutation) { return proof_only(true) }

  // Taking one kind of mutation at a time keeps the search short.
  proof { cases mutation }
  ends_as_with_no_case(edit db, tx, user, mutation)
}

inline fn ends_as_with_no_case(
  edit db: State,
  tx: Tx,
  user: User,
  mutation: Mutation,
) -> ProofOnly<Bool> fails nothing {
  number = mutations.case_named(mutation) else return proof_only(true)
  if not is_stranger(db, user, number) { return proof_only(true) }

  // So access.case refuses them, whatever they asked to do.
  prove if db.cases.row(number) is some(case) { not permissions.may_see(user, case) }
  before = effect(user, db, tx, mutation)
  db.cases.remove(number)
  after = effect(user, db, tx, mutation)
  proof_only(identical(before, after))
}
