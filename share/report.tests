import ./numbering { numbering_of }

// Reads a sheet from its four positions, front first, as in "8 1 7v 2v". A "v" marks a page that's
// upside down, "-" is a blank, and "?" is unknown. F and B are the covers, and N has no number.
pub fn sheet_of(text: Str) -> Sheet {
  [front_left, front_right, back_left, back_right] =
    text.split(' ').list().map(word => mark_of(word)) else panic("a sheet has four positions")
  Sheet { front_left, front_right, back_left, back_right }
}

pub fn mark_of(word: Str) -> Mark {
  if word == "-" { return :blank }
  if word == "?" { return :unknown }
  is_upside_down = word.ends_with("v")
  match word.strip_suffix("v") else word {
    "F" => :front_cover(WayUp { is_upside_down })
    "B" => :back_cover(WayUp { is_upside_down })
    "N" => :no_number(WayUp { is_upside_down })
    digits =>
      :page(Page { number: digits.to_int() else panic("not a page number"), is_upside_down })
  }
}

pub fn report_of(
  page_count: PageCount,
  binding: Binding,
  sheet: Str,
  numbering: Str = "0/0/1",
) -> Report {
  Report {
    printer: "Kiri L420",
    page_count,
    binding,
    sheet: sheet_of(sheet),
    numbering: numbering_of(numbering),
  }
}

test "a report needs one known position, and no page beyond its count" {
  expect report_of(10, :left, each("- 1 2 10", "? ? ? -", "1 1 1 1")).problem() is none
  expect report_of(10, :left, "? ? ? ?").problem()
    == "Tell us what's in at least one of the four positions."
  expect report_of(10, :left, "- 1 2 11v").problem()
    == "Back right can't be page 11, since the numbers run from 1 to 10."
}

test "a report can only name the numbers that its numbering prints" {
  expect report_of(16, :left, "101 112 ? ?", "2/2/101").problem() is none
  expect report_of(16, :left, "13 ? ? ?", "2/2/1").problem()
    == "Front left can't be page 13, since the numbers run from 1 to 12."
  expect report_of(16, :left, "100 ? ? ?", "2/2/101").problem()
    == "Front left can't be page 100, since the numbers run from 101 to 112."
  expect report_of(16, :left, "? 1 ? ?", "8/8/1").problem()
    == "Front right can't be page 1, since no page has a number."
}

test "a cover is a known position, and so is No number unless every page has one" {
  expect report_of(16, :left, each("F ? ? ?", "? Bv ? ?")).problem() is none
  expect report_of(16, :left, "? ? Nv ?", each("1/0/1", "0/1/1")).problem() is none
  expect report_of(16, :left, "B F N N", each("0/0/1", "0/0/3")).problem()
    == "Back left can't be “No number”, since every page has one. If some don't, say how many."
}
