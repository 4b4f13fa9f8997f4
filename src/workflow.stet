// The life of a case: what can happen to it, and whose turn it is afterward.
import ../share/explaining
import ../share/printing { Settings }
import ../share/report { Report }
import ../share/words { Message, Remark }

pub type Status = open | waiting_for_customer | answered | closed

// Says that the sheet in `report` was printed with the settings `used`.
pub data Diagnosis { report: Report, used: Settings, remark: Remark }

pub fn Diagnosis.is_right_for(self, report: Report) -> Bool {
  @report == report and explaining.explains(@used, report)
}

// One thing that happened to a case. Its customer sees all of these.
pub type Deed =
  | reported(Report)
  | corrected(Report)
  | customer_wrote(Message)
  | desk_wrote(Message)
  | desk_asked(Message)
  | diagnosed(Diagnosis)
  | closed
  | reopened

// `revision` counts the events in the case's history, and `since` is when it got its status.
pub data Case {
  customer_id: Text,
  report: Report,
  opened_at: Moment,
  status: Status = :open,
  since: Moment,
  revision: Int = 0,
}

pub fn Case.after(self, deed: Deed, now: Moment) -> Case {
  status = next_status(@status, deed)
  Case {
    ..self,
    report: if deed is :corrected(report) { report } else { @report },
    status,
    since: if status == @status { @since } else { now },
    revision: @revision + 1,
  }
}

// The first row that matches wins.
table next_status(status: Status, deed: Deed) -> Status {
  _                                  | :closed            => :closed
  _                                  | :reopened          => :open
  _                                  | :corrected(_)      => :open
  _                                  | :desk_asked(_)     => :waiting_for_customer
  _                                  | :diagnosed(_)      => :answered
  :waiting_for_customer or :answered | :customer_wrote(_) => :open
  _                                  | _                  => status
}

pub type Action = see | correct | write | ask | diagnose | use_notes | close | reopen

// Says why nobody can do this to the case as it stands, or gives none if it can be done.
pub fn Case.obstacle(self, action: Action) -> Str? {
  match action {
    :see | :use_notes => none
    :reopen => if @status is :closed { none } else { "This case is already open." }
    _ if @status is :closed => "This case has been closed. Reopen it first."
    else => none
  }
}
