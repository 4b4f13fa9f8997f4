// Every mutation about a case as one value, so that secrecy.stet and staleness.stet can prove
// something of them all. Nothing else calls this.
import calls
import calls { Edit, Seen }
import error
import server/backend { Tx, User }
import server/store
import ../share/printing { Settings }
import ../share/report { Report }
import ../share/words { Message, Remark }
import ./cases
import ./cases { Version }
import ./diagnosing
import ./diagnosing { Proposal }
import ./escalating
import ./notes
import ./state { AccountIds, CaseIndexes, CaseNumber, Event, State, UserName }
import ./workflow { Case }

// Add a case for each new mutation, with all of its arguments.
pub type Mutation =
  | open(Report)
  | correct(CaseNumber, Edit<Report>)
  | write(CaseNumber, Message)
  | reply(Seen<Version>, Message)
  | ask(Seen<Version>, Message)
  | close(Seen<Version>)
  | reopen(Seen<Version>)
  | draft(Seen<Proposal>, Settings)
  | set_remark(Seen<Version>, Edit<Remark>)
  | discard(Seen<Proposal>)
  | send(Seen<Proposal>)
  | pass_on(Seen<Version>, Message)
  | hand_back(Seen<Version>, Message)
  | add_note(CaseNumber, Message)

pub type Reply = done | opened(CaseNumber) | report(Report) | remark(Remark)

pub fn run(user: User, edit db: State, edit tx: Tx, mutation: Mutation) -> Reply {
  match mutation {
    :open(report) => return :opened(cases.open(user, edit db, edit tx, report))
    :correct(number, change) =>
      return :report(cases.correct(user, edit db, edit tx, number, change))
    :write(number, message) => cases.write(user, edit db, edit tx, number, message)
    :reply(seen, message) => cases.reply(user, edit db, edit tx, seen, message)
    :ask(seen, message) => cases.ask(user, edit db, edit tx, seen, message)
    :close(seen) => cases.close(user, edit db, edit tx, seen)
    :reopen(seen) => cases.reopen(user, edit db, edit tx, seen)
    :draft(seen, used) => diagnosing.draft(user, edit db, edit tx, seen, used)
    :set_remark(seen, change) => return :remark(diagnosing.set_remark(user, edit db, seen, change))
    :discard(seen) => diagnosing.discard(user, edit db, seen)
    :send(seen) => diagnosing.send(user, edit db, edit tx, seen)
    :pass_on(seen, question) => escalating.pass_on(user, edit db, edit tx, seen, question)
    :hand_back(seen, finding) => escalating.hand_back(user, edit db, edit tx, seen, finding)
    :add_note(number, text) => notes.add(user, edit db, edit tx, number, text)
  }

  :done
}

pub fn case_named(mutation: Mutation) -> CaseNumber? {
  match mutation {
    :open(_) => none
    :correct(number, _) | :write(number, _) | :add_note(number, _) => number
    :ask(seen, _) | :close(seen) | :reopen(seen) | :pass_on(seen, _) | :hand_back(seen, _) =>
      seen.value.number
    :draft(seen, _) | :discard(seen) | :send(seen) => seen.value.number
    :reply(seen, _) | :set_remark(seen, _) => seen.value.number
  }
}

// How many events the case had on the caller's screen, or none if the mutation doesn't say.
pub fn revision_seen(mutation: Mutation) -> Int? {
  match mutation {
    :open(_) | :correct(_, _) | :write(_, _) | :add_note(_, _) => none
    :ask(seen, _) | :close(seen) | :reopen(seen) | :pass_on(seen, _) | :hand_back(seen, _) =>
      seen.value.revision
    :draft(seen, _) | :discard(seen) | :send(seen) => seen.value.revision
    :reply(seen, _) | :set_remark(seen, _) => seen.value.revision
  }
}

// The tables that customers' queries read.
pub data Visible {
  cases: store.Table<CaseNumber, Case, store.InMemory, CaseIndexes>,
  events: store.Table<(CaseNumber, Int), Event>,
  names: store.Table<Text, UserName>,
  disabled: AccountIds,
}

pub fn visible(db: State) -> Visible {
  // A new table won't compile until it's listed here, as a reminder to say who sees it.
  State { cases: _, events: _, names: _, disabled: _, unsent: _, notes: _ } = db

  Visible {
    cases: copy db.cases,
    events: copy db.events,
    names: copy db.names,
    disabled: copy db.disabled,
  }
}

// A mutation that's refused or fails saves nothing.
pub type Ending = saved(Reply, Visible) | refused(calls.CallError) | failed(error.Error)

// `tx` holds the mail that's waiting to be sent.
pub data Effect { ending: Ending, tx: Tx }

pub fn effect(user: User, db: State, tx: Tx, mutation: Mutation) -> Effect {
  var new_db = copy db, new_tx = copy tx
  reply = run(user, edit new_db, edit new_tx, mutation) catch failure {
    ending: Ending = match failure {
      calls.CallError(refusal) => :refused(refusal)
      error.Error(problem) => :failed(problem)
    }

    return Effect { ending, tx: copy tx }
  }

  Effect { ending: :saved(reply, visible(new_db)), tx: new_tx }
}
