// Reads a sheet from its four positions, front first, as in "8 1 7v 2v". A "v" marks a page that's
// upside down, "-" is a blank, and "?" is unknown.
pub fn sheet_of(text: Str) -> Sheet {
  [front_left, front_right, back_left, back_right] =
    text.split(' ').list().map(word => mark_of(word)) else panic("a sheet has four positions")
  Sheet { front_left, front_right, back_left, back_right }
}

pub fn mark_of(word: Str) -> Mark {
  if word == "-" { return :blank }
  if word == "?" { return :unknown }
  number = (word.strip_suffix("v") else word).to_int() else panic("not a page number")
  :page(Page { number, is_upside_down: word.ends_with("v") })
}

pub fn report_of(page_count: PageCount, binding: Binding, sheet: Str) -> Report {
  Report { printer: "Kiri L420", page_count, binding, sheet: sheet_of(sheet) }
}

test "a report needs one known position, and no page beyond its count" {
  expect report_of(10, :left, each("- 1 2 10", "? ? ? -", "1 1 1 1")).problem() is none
  expect report_of(10, :left, "? ? ? ?").problem()
    == "Tell us what's in at least one of the four positions."
  expect report_of(10, :left, "- 1 2 11v").problem()
    == "Back right can't be page 11, since the document ends at page 10."
}
