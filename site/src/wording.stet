// The words that several screens use for the same things.
import ../../share/advising
import ../../share/advising { Choice, Setting }
import ../../share/numbering { Numbering }
import ../../share/printing
import ../../share/printing { FlipEdge, Settings, Stacking }
import ../../share/report { Binding, Mark, PageCount, Position, Report }
import ../../src/workflow { Diagnosis, Status }

pub fn title_of(report: Report) -> Text {
  "{report.page_count.with_noun("page", "pages")}, bound on the {report.binding.name}"
}

pub fn describe_padding(count: PageCount) -> Text {
  (pages, sheets) =
    (count.with_noun("page", "pages"), printing.sheet_count(count).with_noun("sheet", "sheets"))
  match printing.padded_count(count) - count {
    0 => "{pages} on {sheets}, with no blanks"
    blanks => "{pages} on {sheets}, with {blanks.with_noun("blank", "blanks")} at the end"
  }
}

pub fn describe_numbering(count: PageCount, numbering: Numbering) -> Text {
  (start, end) = (numbering.unnumbered_at_start, numbering.unnumbered_at_end)
  unnumbered: Text = match (start, end) {
    (0, 0) => "every page numbered"
    (0, _) => "{end.with_noun("unnumbered page", "unnumbered pages")} at the end"
    (_, 0) => "{start.with_noun("unnumbered page", "unnumbered pages")} at the start"
    else => "{start.with_noun("unnumbered page", "unnumbered pages")} at the start and {end.with_commas()} at the end"
  }

  "With {unnumbered}, {numbering.describe(count)}."
}

// The words for what one of the settings is set to.
pub fn choice_label_in(settings: Settings, setting: Setting) -> Str {
  choice_label(advising.choice_in(settings, setting))
}

pub fn choice_label(choice: Choice) -> Str {
  match choice {
    :binding(binding) => binding_label(binding)
    :flip_edge(flip_edge) => flip_edge_label(flip_edge)
    :stacking(stacking) => stacking_label(stacking)
  }
}

pub table binding_label(binding: Binding) -> Str {
  :left  => "Left binding"
  :right => "Right binding"
}

pub table flip_edge_label(flip_edge: FlipEdge) -> Str {
  :short_edge => "Short edge"
  :long_edge  => "Long edge"
}

pub table stacking_label(stacking: Stacking) -> Str {
  :cover_on_top  => "Cover on top"
  :center_on_top => "Center on top"
}

// What someone who printed with `used` should do, in a sentence for each change.
pub fn advice(report: Report, used: Settings) -> Text {
  advised = advising.advised_settings(report, used)
  steps = advising.changes(report, used).map(setting => {
    "Set {setting.label.lower_ascii()} to “{choice_label_in(advised, setting)}”."
  })

  if steps.is_empty() { "No setting has to change." } else { steps.join(" ") }
}

// What a diagnosis adds if the padding keeps the back cover from being outside.
pub fn back_cover_advice(report: Report) -> Text? {
  count = try advising.pages_to_insert(report)
  "{count.with_noun("blank", "blanks")} will follow the back cover. To bring it to the outside, insert {count.with_noun("empty page", "empty pages")} earlier in the document."
}

// A diagnosis in a line. Unlike `advice`, this allows for another combination having been used.
pub fn summary(diagnosis: Diagnosis) -> Text {
  Diagnosis { report, used, .. } = diagnosis
  if advising.changes(report, used).is_empty() and not advising.is_surely_right(report) {
    return "Check each setting, and print again."
  }

  advice(report, used)
}

pub fn describe(mark: Mark) -> Text {
  name: Text = match mark {
    :page(page) => "{page.number}"
    :front_cover(_) => "front cover"
    :back_cover(_) => "back cover"
    :no_number(_) => "no number"
    :blank => "blank"
    :unknown => "can't tell"
  }

  if mark.is_upside_down() { "{name} upside down" } else { name }
}

// A line for each part of a report that has changed.
pub fn differences(before: Report, after: Report) -> List<Text> {
  var lines = List<Text>()
  if before.printer != after.printer { lines.push("Printer: {before.printer} → {after.printer}") }
  if before.page_count != after.page_count {
    lines.push("Pages: {before.page_count} → {after.page_count}")
  }

  (old_numbering, new_numbering) = (before.numbering, after.numbering)
  for (label, was, now) in [
    (
      "Unnumbered at the start",
      old_numbering.unnumbered_at_start,
      new_numbering.unnumbered_at_start,
    ),
    ("Unnumbered at the end", old_numbering.unnumbered_at_end, new_numbering.unnumbered_at_end),
    ("First number printed", old_numbering.first_number, new_numbering.first_number),
  ] {
    if was != now { lines.push("{label}: {was} → {now}") }
  }

  if before.binding != after.binding {
    lines.push("Spine: {before.binding.name} → {after.binding.name}")
  }

  for position in Position.all {
    (was, now) = (before.sheet.at(position), after.sheet.at(position))
    if was != now {
      lines.push("{position.label}: {describe(was)} → {describe(now)}")
    }
  }

  lines
}

// A customer and the desk each read the status from their own side.
pub view StatusBadge(status: Status, is_own: Bool) {
  <span class="badge {tone(status, is_own)}">
    {if is_own { status_for_customer(status) } else { status_for_desk(status) }}
  </span>
}

table status_for_customer(status: Status) -> Str {
  :open                 => "With support"
  :waiting_for_customer => "We need your reply"
  :answered             => "Answer ready"
  :with_engineers       => "With our engineers"
  :back_from_engineers  => "With support"
  :closed               => "Closed"
}

pub table status_for_desk(status: Status) -> Str {
  :open                 => "Open"
  :waiting_for_customer => "Waiting for customer"
  :answered             => "Answered"
  :with_engineers       => "With engineers"
  :back_from_engineers  => "Back from engineers"
  :closed               => "Closed"
}

table tone(status: Status, is_own: Bool) -> Literal {
  :open                 | _    => "primary"
  :waiting_for_customer | true => "warning"
  :answered             | _    => "success"
  :with_engineers       | _    => "hue-4"
  :back_from_engineers  | _    => "primary"
  _                     | _    => ""
}
