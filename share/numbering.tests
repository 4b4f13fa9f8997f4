import ./report { sheet_of }

// Reads a numbering such as "2/2/1", which gives the unnumbered pages at the start, those at the
// end, and the first number.
pub fn numbering_of(text: Str) -> Numbering {
  [unnumbered_at_start, unnumbered_at_end, first_number] = text.split('/')
      .list()
      .map(part => part.to_int() else panic("not a number"))
    else panic("a numbering has three parts")
  Numbering { unnumbered_at_start, unnumbered_at_end, first_number }
}

expect usual_numbering == numbering_of("0/0/1")

test "the pages between the unnumbered ones count up from the first number" {
  expect List.filled_by(6, i => numbering_of("1/2/101").number_on(6, i + 1))
    == [none, 101, 102, 103, none, none]
}

test "a page shows its number, or else which cover it is, or else that it has none" {
  (page_count, numbering, simulated, labeled) = each(
    (16, "2/2/1", "16 1 15v 2v", "B F Nv Nv"),
    (16, "2/2/101", "14 3 4v 13", "112 101 102v 111"),
    (16, "2/0/1", "16 1 2 15", "14 F N 13"),
    (11, "0/1/5", "- 1 2 11v", "- 5 6 Bv"),
    (1, "0/1/1", "- 1 - -", "- F - -"),
  )
  expect numbering_of(numbering).label_sheet(page_count, sheet_of(simulated)) == sheet_of(labeled)
}

test "a numbering says which numbers it prints" {
  expect ["2/2/1", "3/0/101", "8/7/5", "8/8/1"].map(text => numbering_of(text).describe(16)) == [
    "the numbers run from 1 to 12",
    "the numbers run from 101 to 113",
    "the only number is 5",
    "no page has a number",
  ]
}

test "the unnumbered pages may be the whole document, and the numbers go up to 2,000" {
  expect numbering_of(each("8/8/1", "16/0/2000", "0/16/1", "2/2/1989", "8/7/2000")).problem(16)
    is none
  expect numbering_of("9/8/1").problem(16)
    == "There can't be 17 unnumbered pages, since the document has only 16."
  expect numbering_of("2/2/1990").problem(16)
    == "The last page number would be 2,001, and they can only go up to 2,000."
}
