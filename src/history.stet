// A case's history, which its customer and the desk both see.
import server/backend { Tx }
import ../share/explaining
import ./account
import ./case_mail
import ./rules
import ./state { CaseNumber, Event, State }
import ./workflow { Case, Deed, Diagnosis }

// Every change to a case goes through here, so that its status always follows from its history.
pub fn record(edit db: State, edit tx: Tx, number: CaseNumber, case: Case, deed: Deed) {
  // Only the case's own customer is mailed, and just when the desk has said something to them.
  spec is_reply = deed is :desk_wrote(_) | :desk_asked(_) | :diagnosed(_)
  claim case_mail.tell_customer.calls.size == if is_reply { 1 } else { 0 }
  claim before case_mail.tell_customer(_, to, about) { to == case.customer_id and about == number }

  // Only a new diagnosis or a correction undoes advice that has failed.
  claim if succeeds
      and rules.advice_has_failed(old db, number, case)
      and deed is not (:diagnosed(_) | :corrected(_)) {
    db.cases.row(number) is some(saved) and rules.advice_has_failed(db, number, saved)
  }

  db.events.insert((number, case.revision), Event { author_id: tx.user_id, at: tx.now, deed })
  db.cases.put(number, case.after(deed, tx.now))
  match deed {
    :corrected(_) => _ = db.unsent.update(number, unsent => { unsent.is_withdrawn = true })
    :diagnosed(_) | :closed => db.unsent.remove(number)
    else => {}
  }

  if deed is :diagnosed(_) | :desk_wrote(_) | :desk_asked(_) {
    case_mail.tell_customer(edit tx, case.customer_id, number)
  }
}

// The newest event in a case's history.
pub spec fn latest(db: State, number: CaseNumber) -> Deed? {
  case = try db.cases.row(number)
  db.events.row((number, case.revision - 1))?.deed
}

pub data Entry { author: Text, at: Moment, deed: Deed }

spec fn shows(db: State, entry: Entry, event: Event?) -> Bool {
  event is some(saved)
    and entry
      == Entry { author: db.names.row(saved.author_id) else "", at: saved.at, deed: saved.deed }
}

// Whether these are all of that case's events and no other's, each under its author's name.
pub spec fn is_history_of(db: State, number: CaseNumber, history: [Entry]) -> Bool {
  (every entry in history {
    any revision: Int { shows(db, entry, db.events.row((number, revision))) }
  })
    and every revision: Int {
      if db.events.row((number, revision)) is some(event) {
        any entry in history { shows(db, entry, event) }
      }
    }
}

// Oldest first. The caller has to have got the case from access.stet.
pub fn entries(db: State, number: CaseNumber) -> List<Entry> {
  claim is_history_of(db, number, result)
  claim if answers_fit(db) and current_answer(result) is some(answer) {
    db.cases.row(number)?.report == answer.report
      and explaining.explains(answer.used, answer.report)
  }

  rows = db.events.all().under(number).to_list()
  prove every (key, event) in rows { key.0 == number and db.events.row((number, key.1)) == event }
  history = rows.map(((_, event)) => Entry {
    author: account.name_of(db, event.author_id),
    at: event.at,
    deed: event.deed,
  })

  prove every i in 0..rows.size {
    every j in 0..rows.size {
      if rows[i].0.1 < rows[j].0.1 { i < j }
    }
  }

  prove every revision: Int {
    if db.events.row((number, revision)) is some(event) {
      any j in 0..rows.size { rows[j].0.1 == revision and history[j].deed == event.deed }
    }
  }

  prove every i in 0..rows.size {
    if is_corrected_after(db, number, rows[i].0.1) { not is_last_word(history, i) }
  }

  history
}

spec fn is_last_word(history: [Entry], at: Int) -> Bool {
  every later, entry in history {
    later <= at or entry.deed is not (:diagnosed(_) | :corrected(_))
  }
}

// The last diagnosis that was sent, unless the report has been corrected since.
pub fn current_answer(history: [Entry]) -> Diagnosis? {
  claim every i, entry in history {
    if entry.deed is :diagnosed(sent) and is_last_word(history, i) { result == sent }
  }

  claim if result is some(answer) {
    any i in 0..history.size {
      history[i].deed == :diagnosed(answer) and is_last_word(history, i)
    }
  }

  for entry in reverse history {
    if entry.deed is :diagnosed(diagnosis) { return diagnosis }
    if entry.deed is :corrected(_) { return none }
  }

  none
}

// Whether the customer has written since the answer that the case has now. What they wrote is for
// an agent to judge.
pub fn has_advice_failed(db: State, number: CaseNumber, case: Case) -> Bool {
  claim result == rules.advice_has_failed(db, number, case)

  var has_written = false
  for revision in reverse 0..case.revision {
    invariant every later in revision..case.revision {
      db.events.row((number, later))?.deed is not some(:diagnosed(_) | :corrected(_))
    }

    invariant has_written == any later in revision..case.revision {
      db.events.row((number, later))?.deed is some(:customer_wrote(_))
    }

    match db.events.get((number, revision))?.deed {
      some(:diagnosed(_)) => return has_written
      some(:corrected(_)) => return false
      some(:customer_wrote(_)) => has_written = true
      else => {}
    }
  }

  false
}

// The harm to avoid is that the engineers get a sheet which a setting would mend, when its customer
// was never told of that setting, or only for another report.
pub proof fn failed_advice_was_for_this_report(db: State, number: CaseNumber, case: Case) {
  require answers_fit(db), db.cases.row(number) == case, rules.advice_has_failed(db, number, case)
  claim any revision: Int {
    db.events.row((number, revision))?.deed is some(:diagnosed(sent))
      and sent.report == case.report
      and explaining.explains(sent.used, case.report)
  }
}

// Every diagnosis that has been sent explains its case's report, unless that was corrected later.
pub spec fn answers_fit(db: State) -> Bool {
  every number: CaseNumber {
    every revision: Int {
      if db.events.row((number, revision))?.deed is some(:diagnosed(sent)) {
        db.cases.row(number) is some(case)
          and revision < case.revision
          and explaining.explains(sent.used, sent.report)
          and (sent.report == case.report or is_corrected_after(db, number, revision))
      }
    }
  }
}

spec fn is_corrected_after(db: State, number: CaseNumber, revision: Int) -> Bool {
  case = db.cases.row(number) else return false
  any later: Int {
    revision < later < case.revision and db.events.row((number, later))?.deed is some(:corrected(_))
  }
}

// `State.rules` shows that every change keeps it so.
pub proof fn answers_fit_at_first() { claim answers_fit(State {}) }
