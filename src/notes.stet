// The notes between agents and engineers. Adding one doesn't touch the case or its history, so the
// customer can't tell that it happened.
import server/backend { Tx, User }
import server/private_rows { Private }
import ../share/words { Message }
import ./access
import ./account
import ./permissions
import ./state { CaseNumber, Note, NoteKind, State }

pub data ShownNote { author: Text, at: Moment, text: Text, kind: NoteKind }

// Oldest first. The case's customer gets none, whether or not there are any.
export query list(user: User, db: State, number: CaseNumber) -> List<ShownNote>? {
  _ = access.case(db, user, number, :see)
  readable = try access.notes(db, user, number)
  readable.map(((author_id, note)) => {
    ShownNote {
      author: account.name_of(db, author_id),
      at: note.at,
      text: note.text,
      kind: note.kind,
    }
  })
}

export mutation add(user: User, edit db: State, edit tx: Tx, number: CaseNumber, text: Message) {
  claim succeeds == permissions.allows(old db, user, number, :use_notes)

  _ = access.case(db, user, number, :use_notes)
  append(edit db, tx, number, Note { at: tx.now, text })
}

// The caller has to have got the case from access.stet.
pub fn append(edit db: State, tx: Tx, number: CaseNumber, take note: Note) {
  db.notes.insert((number, db.notes.count_under(number)), Private(tx.user_id, note))
}
