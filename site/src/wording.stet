// The words that several screens use for the same things.
import ../../share/report { Report }
import ../../src/workflow { Status }

pub fn title_of(report: Report) -> Text {
  "{report.page_count.with_noun("page", "pages")}, bound on the {report.binding.name}"
}

// A customer and the desk each read the status from their own side.
pub view StatusBadge(status: Status, is_own: Bool) {
  <span class="badge {tone(status, is_own)}">
    {if is_own { status_for_customer(status) } else { status_for_desk(status) }}
  </span>
}

table status_for_customer(status: Status) -> Str {
  :open                 => "With support"
  :waiting_for_customer => "We need your reply"
  :closed               => "Closed"
}

pub table status_for_desk(status: Status) -> Str {
  :open                 => "Open"
  :waiting_for_customer => "Waiting for customer"
  :closed               => "Closed"
}

table tone(status: Status, is_own: Bool) -> Literal {
  :open                 | _    => "primary"
  :waiting_for_customer | true => "warning"
  _                     | _    => ""
}
