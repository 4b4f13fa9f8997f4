import ./report { Position, mark_of, sheet_of }

// These were worked out by hand, in the order of `combinations`.
test "each combination's top sheet, for ten pages and two blanks" {
  expect combinations.map(settings => top_sheet(10, settings))
    == [
      "- 1 2 -", "8 5 6 7", "- 1 - 2v", "8 5 7v 6v",
      "1 - - 2", "5 8 7 6", "1 - 2v -", "5 8 6v 7v",
    ].map(text => sheet_of(text))
}

test "the whole pile, from the top down" {
  expect List.filled_by(3, depth => printed_sheet(11, proper_settings(:left), depth))
    == ["- 1 2 11", "10 3 4 9", "8 5 6 7"].map(text => sheet_of(text))
}

expect [1, 4, 5, 8, 1_999].map(count => padded_count(count)) == [4, 4, 8, 8, 2_000]

fn reads_as(settings: Settings, expected: Str) -> Bool {
  List.filled_by(8, i => folded_page(7, settings, :left, i + 1))
    == expected.split(' ').list().map(word => mark_of(word))
}

test "each wrong setting scrambles a booklet in its own way" {
  proper = proper_settings(:left)
  expect reads_as(proper, "1 2 3 4 5 6 7 -")
  expect reads_as(Settings { ..proper, binding: :right }, "- 7 6 5 4 3 2 1")
  expect reads_as(Settings { ..proper, flip_edge: :long_edge }, "1 7v 3 5v 4v 6 2v -")
  expect reads_as(Settings { ..proper, stacking: :center_on_top }, "3 4 1 2 7 - 5 6")
}

test "whatever the settings, every page is printed once" (
  page_count: PageCount,
  settings: Settings,
) {
  var numbers = List<Int>()
  for depth in 0..sheet_count(page_count) {
    sheet = printed_sheet(page_count, settings, depth)
    for position in Position.all {
      if sheet.at(position) is :page(page) { numbers.push(page.number) }
    }
  }

  expect numbers.sorted() == List.filled_by(page_count, i => i + 1)
}
