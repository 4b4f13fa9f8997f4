// The life of a case: what can happen to it, and whose turn it is afterward.
import ../share/explaining
import ../share/printing { Settings }
import ../share/report { Report }
import ../share/words { Message, Remark }

pub type Status =
  | open
  | waiting_for_customer
  | answered
  | with_engineers
  | back_from_engineers
  | closed

// Says that the sheet in `report` was printed with the settings `used`.
pub data Diagnosis { report: Report, used: Settings, remark: Remark }

// One thing that happened to a case. Its customer sees all of these.
pub type Deed =
  | reported(Report)
  | corrected(Report)
  | customer_wrote(Message)
  | desk_wrote(Message)
  | desk_asked(Message)
  | diagnosed(Diagnosis)
  | escalated
  | handed_back
  | closed
  | reopened

// `revision` counts the events in the case's history, and `since` is when it got its status.
pub data Case {
  customer_id: Text,
  report: Report,
  opened_at: Moment,
  status: Status = :open,
  since: Moment,
  revision: Int = 0,
  was_escalated: Bool = false,
  is_reply_owed: Bool = false,
}

pub fn Case.after(self, deed: Deed, now: Moment) -> Case {
  status = next_status(@status, @report, deed)
  Case {
    ..self,
    report: if deed is :corrected(report) { report } else { @report },
    status,
    since: if status == @status { @since } else { now },
    revision: @revision + 1,
    was_escalated: @was_escalated or deed is :escalated,
    is_reply_owed: match deed {
      :customer_wrote(_) => true
      :desk_wrote(_) | :desk_asked(_) | :diagnosed(_) | :closed => false
      else => @is_reply_owed
    },
  }
}

fn next_status(status: Status, was_reported: Report, deed: Deed) -> Status {
  match deed {
    :reported(_) | :reopened => :open
    :corrected(_) if status is :waiting_for_customer => :open
    :corrected(report) if report.is_same_booklet(was_reported) => status
    :corrected(report) if status is :with_engineers and not explaining.is_explained(report) =>
      status
    :corrected(_) => :open
    :customer_wrote(_) if status is :waiting_for_customer | :answered => :open
    :customer_wrote(_) | :desk_wrote(_) => status
    :desk_asked(_) => :waiting_for_customer
    :diagnosed(_) => :answered
    :escalated => :with_engineers
    :handed_back => :back_from_engineers
    :closed => :closed
  }
}

pub type Action =
  | see
  | correct
  | write
  | reply
  | ask
  | diagnose
  | discard
  | escalate
  | hand_back
  | use_notes
  | close
  | reopen

// Says why the case's status rules this out, or gives none if it doesn't.
pub fn Case.obstacle(self, action: Action) -> Str? {
  match action {
    :see | :use_notes => none
    :reopen => if @status is :closed { none } else { "This case is already open." }
    _ if @status is :closed => "This case has been closed. Reopen it first."
    :escalate | :ask if @status is :with_engineers => "This case is already with the engineers."
    :diagnose if @status is :with_engineers =>
      "The engineers have this case, so a diagnosis has to wait until they hand it back."
    :hand_back if @status is not :with_engineers => "This case is no longer with the engineers."
    else => none
  }
}
