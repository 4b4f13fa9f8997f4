// A case's history, which its customer and the desk both see.
import server/backend { Tx }
import ../share/explaining
import ./account
import ./case_mail
import ./rules
import ./state { CaseNumber, Event, State }
import ./workflow { Case, Deed, Diagnosis }

// Every change to a case goes through here, so that its status always follows from its history.
pub fn record(edit db: State, edit tx: Tx, number: CaseNumber, case: Case, deed: Deed) {
  // Only the case's own customer is mailed, and just when the desk has said something to them.
  spec is_reply = deed is :desk_wrote(_) | :desk_asked(_) | :diagnosed(_)
  claim case_mail.tell_customer.calls.size == if is_reply { 1 } else { 0 }
  claim before case_mail.tell_customer(_, to, about) { to == case.customer_id and about == number }

  // Only a new diagnosis, or a correction of more than the model, undoes advice that has failed.
  claim if succeeds
      and rules.advice_has_failed(old db, number, case)
      and rules.leaves_advice(deed, case.report) {
    db.cases.row(number) is some(saved) and rules.advice_has_failed(db, number, saved)
  }

  db.events.insert((number, case.revision), Event { author_id: tx.user_id, at: tx.now, deed })
  db.cases.put(number, case.after(deed, tx.now))
  match deed {
    :corrected(_) => _ = db.unsent.update(number, unsent => { unsent.is_withdrawn = true })
    :diagnosed(_) | :closed => db.unsent.remove(number)
    else => {}
  }

  if deed is :diagnosed(_) | :desk_wrote(_) | :desk_asked(_) {
    case_mail.tell_customer(edit tx, case.customer_id, number)
  }
}

// The newest event in a case's history.
pub spec fn latest(db: State, number: CaseNumber) -> Deed? {
  case = try db.cases.row(number)
  db.events.row((number, case.revision - 1))?.deed
}

pub data Entry { author: Text, at: Moment, deed: Deed }

spec fn shows(db: State, entry: Entry, event: Event?) -> Bool {
  event is some(saved)
    and entry
      == Entry { author: db.names.row(saved.author_id) else "", at: saved.at, deed: saved.deed }
}

// Whether these are all of that case's events and no other's, each under its author's name.
pub spec fn is_history_of(db: State, number: CaseNumber, history: [Entry]) -> Bool {
  (every entry in history {
    any revision: Int { shows(db, entry, db.events.row((number, revision))) }
  })
    and every revision: Int {
      if db.events.row((number, revision)) is some(event) {
        any entry in history { shows(db, entry, event) }
      }
    }
}

// Oldest first. The caller has to have got the case from access.stet.
pub fn entries(db: State, number: CaseNumber) -> List<Entry> {
  claim is_history_of(db, number, result)
  claim if answers_fit(db) and current_answer(result) is some(answer) {
    db.cases.row(number) is some(case)
      and rules.differ_in_model_at_most(answer.report, case.report)
      and explaining.explains(answer.used, case.report)
  }

  claim is_answer_of(db, number, current_answer(result))

  rows = db.events.all().under(number).to_list()
  prove every (key, event) in rows { key.0 == number and db.events.row((number, key.1)) == event }
  history = rows.map(((_, event)) => Entry {
    author: account.name_of(db, event.author_id),
    at: event.at,
    deed: event.deed,
  })

  prove every i in 0..rows.size {
    every j in 0..rows.size {
      if rows[i].0.1 < rows[j].0.1 { i < j }
    }
  }

  prove every revision: Int {
    if db.events.row((number, revision)) is some(event) {
      any j in 0..rows.size { rows[j].0.1 == revision and history[j].deed == event.deed }
    }
  }

  prove every i in 0..rows.size {
    if history[i].deed is :diagnosed(sent) {
      is_last_word(history, i, sent) == still_stands(db, number, rows[i].0.1, sent)
    }
  }

  history
}

// A case's answer is the diagnosis in its history that still stands, if there is one.
pub spec fn is_answer_of(db: State, number: CaseNumber, answer: Diagnosis?) -> Bool {
  if answer is some(shown) {
    any revision: Int {
      db.events.row((number, revision))?.deed == :diagnosed(shown)
        and still_stands(db, number, revision, shown)
    }
  } else {
    every revision: Int {
      if db.events.row((number, revision))?.deed is some(:diagnosed(sent)) {
        not still_stands(db, number, revision, sent)
      }
    }
  }
}

spec fn still_stands(db: State, number: CaseNumber, revision: Int, sent: Diagnosis) -> Bool {
  every later: Int {
    later <= revision or rules.leaves_advice(db.events.row((number, later))?.deed, sent.report)
  }
}

spec fn is_last_word(history: [Entry], at: Int, sent: Diagnosis) -> Bool {
  every later, entry in history { later <= at or rules.leaves_advice(entry.deed, sent.report) }
}

// The last diagnosis that was sent, unless more than the model has been corrected since.
pub fn current_answer(history: [Entry]) -> Diagnosis? {
  claim every i, entry in history {
    if entry.deed is :diagnosed(sent) and is_last_word(history, i, sent) { result == sent }
  }

  claim if result is some(answer) {
    any i in 0..history.size {
      history[i].deed == :diagnosed(answer) and is_last_word(history, i, answer)
    }
  }

  last = try history.find_last_where(entry => entry.deed is :diagnosed(_))
  :diagnosed(diagnosis) = history[last].deed else panic("that's what was looked for")
  for entry in history[last + 1..] {
    if entry.deed is :corrected(report) and not report.is_same_booklet(diagnosis.report) {
      return none
    }
  }

  diagnosis
}

// Whether the customer has written since the answer that the case has now. What they wrote is for
// an agent to judge.
pub fn has_advice_failed(db: State, number: CaseNumber, case: Case) -> Bool {
  claim result == rules.advice_has_failed(db, number, case)

  var has_written = false
  for revision in reverse 0..case.revision {
    invariant every later in revision..case.revision {
      rules.leaves_advice(db.events.row((number, later))?.deed, case.report)
    }

    invariant has_written == any later in revision..case.revision {
      db.events.row((number, later))?.deed is some(:customer_wrote(_))
    }

    match db.events.get((number, revision))?.deed {
      some(:diagnosed(sent)) => return has_written and sent.report.is_same_booklet(case.report)
      some(:corrected(report)) if not report.is_same_booklet(case.report) => return false
      some(:customer_wrote(_)) => has_written = true
      else => {}
    }
  }

  false
}

// The harm to avoid is that the engineers get a sheet which a setting would mend, when its customer
// was never told of that setting, or only for another booklet.
pub proof fn failed_advice_was_for_this_report(db: State, number: CaseNumber, case: Case) {
  require answers_fit(db), db.cases.row(number) == case, rules.advice_has_failed(db, number, case)
  claim any revision: Int {
    db.events.row((number, revision))?.deed is some(:diagnosed(sent))
      and rules.differ_in_model_at_most(sent.report, case.report)
      and explaining.explains(sent.used, case.report)
  }
}

// Every diagnosis that has been sent explains its case's report, unless more than the model was
// corrected later.
pub spec fn answers_fit(db: State) -> Bool {
  every number: CaseNumber {
    every revision: Int {
      if db.events.row((number, revision))?.deed is some(:diagnosed(sent)) {
        db.cases.row(number) is some(case)
          and revision < case.revision
          and explaining.explains(sent.used, sent.report)
          and (rules.differ_in_model_at_most(sent.report, case.report)
            or is_corrected_after(db, number, revision, sent))
      }
    }
  }
}

spec fn is_corrected_after(db: State, number: CaseNumber, revision: Int, sent: Diagnosis) -> Bool {
  case = db.cases.row(number) else return false
  any later: Int {
    revision < later < case.revision
      and db.events.row((number, later))?.deed is some(:corrected(report))
      and not rules.differ_in_model_at_most(report, sent.report)
  }
}

// `State.rules` shows that every change keeps it so.
pub proof fn answers_fit_at_first() { claim answers_fit(State {}) }
