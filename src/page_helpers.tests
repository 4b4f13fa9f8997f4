// What the scenes share for filling in the page, reading it and measuring it.
import test_tabs { BoundingBox, BrowserTab, css }
import ../share/report { Binding, PageCount, Position }
import ./account { joined }
import ./helpers { agent, open_case }

// ## The report form and the correction form

// Like `open_case`, this binds on the left by default.
pub fn fill_in(tab: BrowserTab, page_count: Str, sheet: Str, binding: Binding = :left) {
  tab.type("Printer model", "Kiri L420")
  tab.type("Pages in the document", page_count)
  tab.click("On the {binding.name}")
  enter_sheet(tab, sheet)
}

// Fills in the four positions from a text such as "8 1 7v -", as `report_of` reads it.
pub fn enter_sheet(tab: BrowserTab, sheet: Str) {
  for i, word in sheet.split(' ').list() {
    label = Position.all[i].label
    name = word.replace("v", "")
    tab.type(label, choice_for(name))
    if word == "-" or word == "?" { continue }
    if choice_for(name) == "Page number" { tab.type("{label} page", name) }
    box: Text = "{label} is upside down"
    if tab.is_checked(box) != word.ends_with("v") { tab.click(box) }
  }
}

table choice_for(name: Str) -> Str {
  "F"  => "Front cover"
  "B"  => "Back cover"
  "N"  => "No number"
  "-"  => "Blank"
  "?"  => "Can't tell"
  else => "Page number"
}

pub const numbering_fields: List<Text> = [
  "Unnumbered at the start",
  "Unnumbered at the end",
  "First number printed",
]

// Fills in a numbering such as "2/2/1".
pub fn enter_numbering(tab: BrowserTab, numbering: Str) {
  for i, part in numbering.split('/').list() { tab.type(numbering_fields[i], part) }
}

// ## A case's page

// Ann reports a booklet, with the defaults of `open_case`, and Mika opens its page.
pub fn agents_view(
  sheet: Str,
  page_count: PageCount = 8,
  binding: Binding = :left,
  numbering: Str = "0/0/1",
) -> BrowserTab {
  number =
    open_case(joined("ann"), sheet, page_count: page_count, binding: binding, numbering: numbering)
  agent("mika").open_tab("/cases/{number}")
}

// The pages that are drawn inside `selector`, written as `sheet_of` reads them.
pub fn drawn(tab: BrowserTab, selector: Str) -> Text {
  tab.texts(css("{selector} .page"))
    .join(" ")
    .replace("Front cover", "F")
    .replace("Back cover", "B")
    .replace("No number", "N")
    .replace("blank", "-")
    .replace(" upside down", "v")
}

pub fn matched_settings(tab: BrowserTab) -> Text { tab.texts(css(".match .badge")).join(", ") }

pub const disabled_notice = "This customer's account is disabled, so they won't be emailed. The case is only listed in “All cases” until it's enabled."

// ## The desk

pub fn case_numbers(tab: BrowserTab) -> List<Text> { tab.texts(css(".row-link b")) }

// ## Measurements
// A scene that uses these runs in Chromium.

// The box that a table scrolls in.
pub const table_box = ":has(> table)"

// How many of a table's columns can be seen whole without scrolling sideways.
pub fn columns_in_view(tab: BrowserTab) -> Int {
  shown = tab.bounding_box(css(table_box))
  tab.bounding_boxes(css("thead th")).count(box => box.x + box.width <= shown.x + shown.width)
}

pub fn is_inside(inner: BoundingBox, outer: BoundingBox) -> Bool {
  outer.x <= inner.x
    and inner.x + inner.width <= outer.x + outer.width
    and outer.y <= inner.y
    and inner.y + inner.height <= outer.y + outer.height
}
