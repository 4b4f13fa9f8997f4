// Passing a case to the driver engineers, and handing it back. The customer sees each move, but
// what the agent and the engineer say to each other goes in the notes.
import calls { Seen }
import server/backend { Tx, User }
import ../share/words { Message }
import ./access
import ./cases
import ./cases { Version }
import ./history
import ./notes
import ./state { Note, State }

export mutation pass_on(
  user: User,
  edit db: State,
  edit tx: Tx,
  seen: Seen<Version>,
  question: Message,
) {
  claim succeeds == cases.may_decide(old db, user, seen, :escalate)
  claim if succeeds { history.latest(db, seen.value.number) == :escalated }

  number = seen.value.number
  case = access.case(db, user, number, :escalate)
  cases.check_unchanged(seen, case)
  notes.append(edit db, tx, number, Note { at: tx.now, text: question, kind: :question })
  history.record(edit db, edit tx, number, case, :escalated)
}

export mutation hand_back(
  user: User,
  edit db: State,
  edit tx: Tx,
  seen: Seen<Version>,
  finding: Message,
) {
  claim succeeds == cases.may_decide(old db, user, seen, :hand_back)
  claim if succeeds { history.latest(db, seen.value.number) == :handed_back }

  number = seen.value.number
  case = access.case(db, user, number, :hand_back)
  cases.check_unchanged(seen, case)
  notes.append(edit db, tx, number, Note { at: tx.now, text: finding, kind: :finding })
  history.record(edit db, edit tx, number, case, :handed_back)
}
