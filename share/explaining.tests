import ./report { mark_of, report_of }

fn settings(
  binding: Binding,
  flip_edge: printing.FlipEdge,
  stacking: printing.Stacking,
) -> Settings {
  Settings { binding, flip_edge, stacking }
}

test "a full report of a booklet with several sheets has one explanation" {
  expect explanations(report_of(8, :left, "8 1 7v 2v"))
    == [settings(:left, :long_edge, :cover_on_top)]
  expect explanations(report_of(10, :right, "8 5 6 7"))
    == [settings(:left, :short_edge, :center_on_top)]
}

test "one wrong page, way up or blank rules a combination out" {
  sheet = each("- 1 2 10", "10 1 2 -", "- 1 2v -", "- 1v 2 -", "- 1 - -", "- 1 3 -")
  expect explanations(report_of(10, :left, sheet)).is_empty()
  expect not is_explained(report_of(10, :left, sheet))
}

test "a page number is the printed one" {
  center = settings(:left, :short_edge, :center_on_top)
  expect explanations(report_of(16, :left, "8 5 6 7", "2/2/1")) == [center]
  expect explanations(report_of(16, :left, "108 105 106 107", "2/2/101")) == [center]
  expect explanations(report_of(16, :left, "10 7 8 9", "2/2/1")).is_empty()
  expect explanations(report_of(16, :left, "14 ? ? 13", "2/0/1"))
    == [settings(:left, :short_edge, :cover_on_top)]
  expect explanations(report_of(16, :left, "14 ? ? 13")).is_empty()
}

test "a cover fits the first or the last page, numbered or not" {
  proper = settings(:left, :short_edge, :cover_on_top)
  expect explanations(report_of(16, :left, "B F N N", "2/2/1")) == [proper]
  expect explanations(report_of(16, :left, "B F 2 15")) == [proper]
  expect explanations(report_of(11, :left, "- F N B", "2/2/1")) == [proper]
  expect explanations(report_of(16, :left, "B F Nv Nv", "2/2/1"))
    == [settings(:left, :long_edge, :cover_on_top)]
  expect is_explained(report_of(1, :left, each("- F - -", "- B - -", "- N - -"), "1/0/1"))
  expect not is_explained(report_of(16, :left, each("F F N N", "Bv F N N", "B F N B"), "2/2/1"))
}

test "No number fits any unnumbered page, and never a numbered one or the padding" {
  expect explanations(report_of(16, :left, "N N N N", "2/2/1"))
    == [settings(:left, :short_edge, :cover_on_top), settings(:right, :short_edge, :cover_on_top)]
  expect not is_explained(report_of(16, :left, "B F N N", each("1/2/1", "2/1/1")))
  expect not is_explained(report_of(10, :left, "N F N N", "2/2/1"))
}

test "a sheet is only called right if its covers can be told apart" {
  expect is_surely_right(report_of(16, :left, "B F N N", "2/2/1"))
  expect not is_surely_right(report_of(16, :left, "N N N N", "2/2/1"))
}

test "an unknown position fits anything, so several combinations can match" {
  expect explanations(report_of(12, :left, "12 1 ? ?"))
    == [settings(:left, :short_edge, :cover_on_top), settings(:left, :long_edge, :cover_on_top)]
}

test "the positions that would tell the explanations apart are named" {
  expect deciding_positions(report_of(12, :left, "12 1 ? ?")) == [:back_left, :back_right]
  expect deciding_positions(report_of(4, :left, each("4 1 2 3", "4 4 4 4"))).is_empty()

  // Pages 2 and 15 change places on the back, but nobody could tell.
  expect deciding_positions(report_of(16, :left, "N N N N", "2/2/1")) == [:front_left, :front_right]
}

test "the positions that rule a combination out are named" {
  report = report_of(8, :left, "8 ? 7v 2v")
  expect contradictions(report, settings(:left, :short_edge, :cover_on_top))
    == [:back_left, :back_right]
  expect contradictions(report, settings(:left, :long_edge, :cover_on_top)).is_empty()
}

test "whatever the printer did is among the explanations of its sheet" (
  page_count: PageCount,
  binding: Binding,
  used: Settings,
) {
  report = Report {
    printer: "Kiri",
    page_count,
    binding,
    sheet: printing.top_sheet(page_count, used),
  }

  expect explanations(report).has(used)
  expect report.problem() is none
  for other in printing.combinations {
    expect contradictions(report, other).is_empty() == explains(other, report)
  }
}

// Each thing that could truly be said of a page, in a document that's numbered one page at a time.
fn true_choices(report: Report, printed: Mark) -> List<Mark> {
  :page(Page { number: ordinal, is_upside_down }) = printed else return [:unknown, :blank]
  var numbers = List<Int?>(), next: Int = report.numbering.first_number
  numbers.grow_by(report.numbering.unnumbered_at_start, none)
  while numbers.size < report.page_count - report.numbering.unnumbered_at_end {
    numbers.push(next)
    next += 1
  }

  numbers.grow_by(report.numbering.unnumbered_at_end, none)
  way = WayUp { is_upside_down }
  var choices: List<Mark> = [:unknown]
  choices.push(
    if numbers[ordinal - 1] is some(number) {
      :page(Page { number, is_upside_down })
    } else {
      :no_number(way)
    }
  )
  if ordinal == 1 { choices.push(:front_cover(way)) }
  if ordinal == numbers.size { choices.push(:back_cover(way)) }
  choices
}

test "in every small booklet, a choice fits a position just when it's true of it" {
  words = "? - F B N Fv Bv Nv 1 2 3 4 5 6 7 8 9 10 11 1v 2v 3v 4v 5v 6v 7v 8v 9v 10v 11v"
  marks = words.split(' ').list().map(word => mark_of(word))
  (page_count, first_number) = (each(1..=9), each(1, 3))
  for at_start in 0..=page_count {
    for at_end in 0..=page_count - at_start {
      var report = report_of(page_count, :left, "? ? ? ?", "{at_start}/{at_end}/{first_number}")
      for used in printing.combinations {
        printed = printing.top_sheet(page_count, used)
        for position in Position.all {
          choices = true_choices(report, printed.at(position))
          for mark in marks {
            report.sheet = Sheet {
              front_left: mark,
              front_right: mark,
              back_left: mark,
              back_right: mark,
            }

            expect contradictions(report, used).has(position) != choices.has(mark)
          }
        }
      }
    }
  }
}

test "the advice names the settings that are wrong for the binding that was wanted" {
  used = settings(:left, :long_edge, :center_on_top)
  expect changes(report_of(8, :right, "6 3 5v 4v"), used) == [:binding, :flip_edge, :stacking]
  expect changes(report_of(8, :left, "6 3 5v 4v"), used) == [:flip_edge, :stacking]
  expect changes(report_of(8, :left, "8 1 2 7"), printing.proper_settings(:left)).is_empty()
}

test "no change is advised that the booklet could do without" {
  for page_count in 1..=13 {
    report = report_of(page_count, each(Binding.left, Binding.right), "? 1 ? ?")
    for used in printing.combinations {
      for setting in changes(report, used) {
        var skipped = advised_settings(report, used)
        match setting {
          :binding => skipped.binding = used.binding
          :flip_edge => skipped.flip_edge = used.flip_edge
          :stacking => skipped.stacking = used.stacking
        }

        expect any place in 1..=page_count {
          printing.folded_page(page_count, skipped, report.binding, place)
            != printing.intended_page(page_count, place)
        }
      }
    }
  }
}

test "a sheet that was held the wrong way is noticed, but isn't explained" {
  expect likely_misreadings(report_of(8, :left, "1v 8v 7v 2v")) == [:held_upside_down]
  expect likely_misreadings(report_of(8, :left, "2 7 8 1")) == [:back_read_first]
  expect likely_misreadings(report_of(8, :left, "2 7 1v 8v")) == [:back_read_first_and_upside_down]
  expect likely_misreadings(report_of(8, :left, each("8 1 2 7", "8 1 1 8"))).is_empty()
  expect not is_explained(report_of(8, :left, each("1v 8v 7v 2v", "2 7 8 1")))
}

test "covers and unnumbered pages can be held the wrong way, or be beside empty pages" {
  expect likely_misreadings(report_of(16, :left, "Fv Bv Nv Nv", "2/2/1")) == [:held_upside_down]
  expect likely_misreadings(report_of(16, :left, "N N B F", "2/2/1")) == [:back_read_first]
  expect may_have_empty_pages(report_of(16, :left, each("B F - -", "N - - -"), "2/2/1"))
  expect not may_have_empty_pages(report_of(16, :left, "F F - -", "2/2/1"))
}

test "only the usual numbering is asked about, for one to four pages at the start" {
  expect ["15 ? ? 14", "14 ? ? 13", "12 ? ? 11", "11 ? ? 10"].map(
    sheet => likely_unnumbered_counts(report_of(16, :left, sheet))
  ) == [[1], [2], [4], []]
  expect likely_unnumbered_counts(report_of(16, :left, "B F N ?")) == [2, 3, 4]
  expect likely_unnumbered_counts(
    report_of(16, :left, "14 ? ? 13", each("1/0/1", "0/1/1", "0/0/2"))
  ).is_empty()
}

test "page counts within four are listed, if the report would be valid with them" {
  expect likely_page_counts(report_of(9, :left, "6 3 4 5")) == [6, 7, 8]
  expect likely_page_counts(report_of(12, :left, "8 1 2 7")) == [8]
  expect likely_page_counts(report_of(13, :left, "8 1 2 7")).is_empty()
  expect likely_page_counts(report_of(10, :left, "N F N N", "2/2/1")) == [8, 12]
  expect likely_page_counts(report_of(10, :left, "N F N N", "5/4/1")) == [12]
  expect likely_page_counts(report_of(10, :left, "N F N N", "2/2/1995")) == [8]
  expect likely_page_counts(report_of(1, :left, "B F ? ?")) == [4]
  expect likely_page_counts(report_of(2_000, :left, "- F ? ?")) == [1_997, 1_998, 1_999]
}

test "a sheet that's explained gets neither question" {
  report = report_of(16, :left, "B F ? ?")
  expect likely_unnumbered_counts(report).is_empty() and likely_page_counts(report).is_empty()
}
