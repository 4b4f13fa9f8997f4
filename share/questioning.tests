import ./report { report_of }

test "a sheet that was held the wrong way is noticed, but isn't explained" {
  expect likely_misreadings(report_of(8, :left, "1v 8v 7v 2v")) == [:held_upside_down]
  expect likely_misreadings(report_of(8, :left, "2 7 8 1")) == [:back_read_first]
  expect likely_misreadings(report_of(8, :left, "2 7 1v 8v")) == [:back_read_first_and_upside_down]
  expect likely_misreadings(report_of(8, :left, each("8 1 2 7", "8 1 1 8"))).is_empty()
  expect not is_explained(report_of(8, :left, each("1v 8v 7v 2v", "2 7 8 1")))
}

test "covers and unnumbered pages can be held the wrong way, or be beside empty pages" {
  expect likely_misreadings(report_of(16, :left, "Fv Bv Nv Nv", "2/2/1")) == [:held_upside_down]
  expect likely_misreadings(report_of(16, :left, "N N B F", "2/2/1")) == [:back_read_first]
  expect may_have_empty_pages(report_of(16, :left, each("B F - -", "N - - -"), "2/2/1"))
  expect not may_have_empty_pages(report_of(16, :left, "F F - -", "2/2/1"))
}

test "only the usual numbering is asked about, for one to four pages at the start" {
  expect ["15 ? ? 14", "14 ? ? 13", "12 ? ? 11", "11 ? ? 10"].map(
    sheet => likely_unnumbered_counts(report_of(16, :left, sheet))
  ) == [[1], [2], [4], []]
  expect likely_unnumbered_counts(report_of(16, :left, "B F N ?")) == [2, 3, 4]
  expect likely_unnumbered_counts(
    report_of(16, :left, "14 ? ? 13", each("1/0/1", "0/1/1", "0/0/2"))
  ).is_empty()
}

test "page counts within four are listed, if the report would be valid with them" {
  expect likely_page_counts(report_of(9, :left, "6 3 4 5")) == [6, 7, 8]
  expect likely_page_counts(report_of(12, :left, "8 1 2 7")) == [8]
  expect likely_page_counts(report_of(13, :left, "8 1 2 7")).is_empty()
  expect likely_page_counts(report_of(10, :left, "N F N N", "2/2/1")) == [8, 12]
  expect likely_page_counts(report_of(10, :left, "N F N N", "5/4/1")) == [12]
  expect likely_page_counts(report_of(10, :left, "N F N N", "2/2/1995")) == [8]
  expect likely_page_counts(report_of(1, :left, "B F ? ?")) == [4]
  expect likely_page_counts(report_of(2_000, :left, "- F ? ?")) == [1_997, 1_998, 1_999]
}

test "a sheet that's explained gets neither question" {
  report = report_of(16, :left, "B F ? ?")
  expect likely_unnumbered_counts(report).is_empty() and likely_page_counts(report).is_empty()
}
