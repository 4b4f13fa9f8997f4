// A case's history, which its customer and the desk both see.
import server/backend { Tx }
import ./account
import ./answers
import ./case_mail
import ./state { CaseNumber, Event, State }
import ./workflow { Case, Deed }

// Every change to a case goes through here, so that its status always follows from its history.
pub fn record(edit db: State, edit tx: Tx, number: CaseNumber, case: Case, deed: Deed) {
  // Only the case's own customer is mailed, and just when the desk has said something to them.
  spec is_reply = deed is :desk_wrote(_) | :desk_asked(_) | :diagnosed(_)
  claim case_mail.tell_customer.calls.size == if is_reply { 1 } else { 0 }
  claim before case_mail.tell_customer(_, to, about) { to == case.customer_id and about == number }

  // Only a new diagnosis, or a correction of more than the model, undoes advice that has failed.
  claim if succeeds
      and answers.advice_has_failed(old db, number, case)
      and deed is not :diagnosed(_)
      and not answers.changes_booklet(deed, case.report) {
    db.cases.row(number) is some(saved) and answers.advice_has_failed(db, number, saved)
  }

  db.events.insert((number, case.revision), Event { author_id: tx.user_id, at: tx.now, deed })
  db.cases.put(number, case.after(deed, tx.now))
  match deed {
    :corrected(_) => _ = db.unsent.update(number, unsent => { unsent.is_withdrawn = true })
    :diagnosed(_) | :closed => db.unsent.remove(number)
    else => {}
  }

  if deed is :diagnosed(_) | :desk_wrote(_) | :desk_asked(_) {
    case_mail.tell_customer(edit tx, case.customer_id, number)
  }
}

// The newest event in a case's history.
pub spec fn latest(db: State, number: CaseNumber) -> Deed? {
  case = try db.cases.row(number)
  db.events.row((number, case.revision - 1))?.deed
}

pub data Entry { author: Text, at: Moment, deed: Deed }

spec fn shows(db: State, entry: Entry, event: Event?) -> Bool {
  event is some(saved)
    and entry
      == Entry { author: db.names.row(saved.author_id) else "", at: saved.at, deed: saved.deed }
}

// Whether these are all of that case's events and no other's, each under its author's name.
pub spec fn is_history_of(db: State, number: CaseNumber, history: [Entry]) -> Bool {
  (every entry in history {
    any revision: Int { shows(db, entry, db.events.row((number, revision))) }
  })
    and every revision: Int {
      if db.events.row((number, revision)) is some(event) {
        any entry in history { shows(db, entry, event) }
      }
    }
}

// Whether these are the case's events in the order in which they happened.
spec fn is_oldest_first(db: State, number: CaseNumber, history: [Entry]) -> Bool {
  saved = db.events.all().under(number).to_list()
  history.size == saved.size
    and (every i, (_, event) in saved { shows(db, history[i], event) })
    and every i in 1..saved.size { saved[i - 1].0.1 < saved[i].0.1 }
}

// The caller has to have got the case from access.stet.
pub fn entries(db: State, number: CaseNumber) -> List<Entry> {
  claim is_history_of(db, number, result)
  claim is_oldest_first(db, number, result)

  rows = db.events.all().under(number).to_list()

  // This shows the prover the revision that each entry came from.
  prove every (key, event) in rows { db.events.row((number, key.1)) == event }
  rows.map(((_, event)) => Entry {
    author: account.name_of(db, event.author_id),
    at: event.at,
    deed: event.deed,
  })
}
