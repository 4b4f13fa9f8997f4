// A case's answer, and whether that advice has failed. `current` finds both, and is all that the
// queries and mutations call. The rest of this file judges it.
import ../share/explaining
import ../share/report { Report }
import ./state { CaseNumber, State }
import ./workflow { Case, Deed, Diagnosis }

// ## What runs

// Advice has failed once the customer has written. What they wrote is for an agent to judge.
pub data Answer { diagnosis: Diagnosis, has_failed: Bool }

// The last diagnosis that was sent, unless more than the model has been corrected since.
pub fn current(db: State, number: CaseNumber, case: Case) -> Answer? {
  claim is_answer_of(db, number, case, result?.diagnosis)
  claim (result?.has_failed == true) == advice_has_failed(db, number, case)

  var has_written = false
  for revision in reverse 0..case.revision {
    // None of the newer events undoes an answer, and `has_written` covers them all.
    invariant still_stands(db, number, case, revision, case.report)
    invariant has_written == any later in revision..case.revision {
      deed_at(db, number, later) is some(:customer_wrote(_))
    }

    match db.events.get((number, revision))?.deed {
      some(:diagnosed(sent)) if sent.report.is_same_booklet(case.report) => return Answer {
        diagnosis: sent,
        has_failed: has_written,
      }
      some(:diagnosed(_)) => return none
      some(:corrected(report)) if not report.is_same_booklet(case.report) => return none
      some(:customer_wrote(_)) => has_written = true
      else => {}
    }
  }

  none
}

// ## What judges it
// These are NOTES.md's definitions, for claims and for the store's rules. They share no code with
// `current` or `Report.is_same_booklet`, so that a slip there is caught here.

pub fn differ_in_model_at_most(one: Report, other: Report) -> Bool {
  Report { printer: _, page_count, binding, sheet, numbering } = one
  page_count == other.page_count
    and binding == other.binding
    and sheet == other.sheet
    and numbering == other.numbering
}

// Whether this corrects more than the model of `report`, which takes away any answer for it.
pub fn changes_booklet(deed: Deed?, report: Report) -> Bool {
  deed is some(:corrected(corrected)) and not differ_in_model_at_most(corrected, report)
}

// Whether the event at this revision sent the answer that the case has now.
fn is_answer_at(db: State, number: CaseNumber, case: Case, revision: Int) -> Bool {
  deed_at(db, number, revision) is some(:diagnosed(sent))
    and differ_in_model_at_most(sent.report, case.report)
    and still_stands(db, number, case, revision + 1, sent.report)
}

// Whether advice for `report` outlasts every event from the revision `start` on.
fn still_stands(db: State, number: CaseNumber, case: Case, start: Int, report: Report) -> Bool {
  every later in start..case.revision {
    deed_at(db, number, later) is not some(:diagnosed(_))
      and not changes_booklet(deed_at(db, number, later), report)
  }
}

pub spec fn is_answer_of(db: State, number: CaseNumber, case: Case, answer: Diagnosis?) -> Bool {
  if answer is some(shown) {
    any revision in 0..case.revision {
      is_answer_at(db, number, case, revision)
        and deed_at(db, number, revision) == :diagnosed(shown)
    }
  } else {
    every revision in 0..case.revision { not is_answer_at(db, number, case, revision) }
  }
}

pub fn advice_has_failed(db: State, number: CaseNumber, case: Case) -> Bool {
  any revision in 0..case.revision {
    is_answer_at(db, number, case, revision) and any later in revision + 1..case.revision {
      deed_at(db, number, later) is some(:customer_wrote(_))
    }
  }
}

fn deed_at(db: State, number: CaseNumber, revision: Int) -> Deed? {
  db.events.get((number, revision))?.deed
}

// ## What always holds

// Every diagnosis that has been sent explains its case's report, unless more than the model was
// corrected later.
pub spec fn all_fit(db: State) -> Bool {
  every number: CaseNumber {
    every revision: Int {
      if db.events.row((number, revision))?.deed is some(:diagnosed(sent)) {
        db.cases.row(number) is some(case)
          and revision < case.revision
          and explaining.explains(sent.used, sent.report)
          and (differ_in_model_at_most(sent.report, case.report)
            or any later in revision + 1..case.revision {
              changes_booklet(deed_at(db, number, later), sent.report)
            })
      }
    }
  }
}

// `State.rules` shows that every change keeps it so.
pub proof fn all_fit_at_first() { claim all_fit(State {}) }

// The harm to avoid is that a customer loses an answer, though nothing since has overtaken it.
pub proof fn no_answer_is_lost(
  db: State,
  number: CaseNumber,
  case: Case,
  revision: Int,
  sent: Diagnosis,
) {
  require all_fit(db), db.cases.row(number) == case
  require revision >= 0, deed_at(db, number, revision) == :diagnosed(sent)
  require still_stands(db, number, case, revision + 1, sent.report)
  claim current(db, number, case)?.diagnosis == sent
}

// The harm to avoid is that the engineers get a sheet which a setting would mend, when its customer
// was never told of that setting, or only for another booklet.
pub proof fn failed_advice_was_for_this_report(db: State, number: CaseNumber, case: Case) {
  require all_fit(db), db.cases.row(number) == case, advice_has_failed(db, number, case)
  claim any revision: Int {
    db.events.row((number, revision))?.deed is some(:diagnosed(sent))
      and differ_in_model_at_most(sent.report, case.report)
      and explaining.explains(sent.used, case.report)
  }
}
