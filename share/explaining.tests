import ./report { Binding, PageCount, WayUp, mark_of, report_of }

fn settings(
  binding: Binding,
  flip_edge: printing.FlipEdge,
  stacking: printing.Stacking,
) -> Settings {
  Settings { binding, flip_edge, stacking }
}

test "a full report of a booklet with several sheets has one explanation" {
  expect explanations(report_of(8, :left, "8 1 7v 2v"))
    == [settings(:left, :long_edge, :cover_on_top)]
  expect explanations(report_of(10, :right, "8 5 6 7"))
    == [settings(:left, :short_edge, :center_on_top)]
}

test "one wrong page, way up or blank rules a combination out" {
  sheet = each("- 1 2 10", "10 1 2 -", "- 1 2v -", "- 1v 2 -", "- 1 - -", "- 1 3 -")
  expect explanations(report_of(10, :left, sheet)).is_empty()
  expect not is_explained(report_of(10, :left, sheet))
}

test "a page number is the printed one" {
  center = settings(:left, :short_edge, :center_on_top)
  expect explanations(report_of(16, :left, "8 5 6 7", "2/2/1")) == [center]
  expect explanations(report_of(16, :left, "108 105 106 107", "2/2/101")) == [center]
  expect explanations(report_of(16, :left, "10 7 8 9", "2/2/1")).is_empty()
  expect explanations(report_of(16, :left, "14 ? ? 13", "2/0/1"))
    == [settings(:left, :short_edge, :cover_on_top)]
  expect explanations(report_of(16, :left, "14 ? ? 13")).is_empty()
}

test "a cover fits the first or the last page, numbered or not" {
  proper = settings(:left, :short_edge, :cover_on_top)
  expect explanations(report_of(16, :left, "B F N N", "2/2/1")) == [proper]
  expect explanations(report_of(16, :left, "B F 2 15")) == [proper]
  expect explanations(report_of(11, :left, "- F N B", "2/2/1")) == [proper]
  expect explanations(report_of(16, :left, "B F Nv Nv", "2/2/1"))
    == [settings(:left, :long_edge, :cover_on_top)]
  expect is_explained(report_of(1, :left, each("- F - -", "- B - -", "- N - -"), "1/0/1"))
  expect not is_explained(report_of(16, :left, each("F F N N", "Bv F N N", "B F N B"), "2/2/1"))
}

test "No number fits any unnumbered page, and never a numbered one or the padding" {
  expect explanations(report_of(16, :left, "N N N N", "2/2/1"))
    == [settings(:left, :short_edge, :cover_on_top), settings(:right, :short_edge, :cover_on_top)]
  expect not is_explained(report_of(16, :left, "B F N N", each("1/2/1", "2/1/1")))
  expect not is_explained(report_of(10, :left, "N F N N", "2/2/1"))
}

test "an unknown position fits anything, so several combinations can match" {
  expect explanations(report_of(12, :left, "12 1 ? ?"))
    == [settings(:left, :short_edge, :cover_on_top), settings(:left, :long_edge, :cover_on_top)]
}

test "the positions that would tell the explanations apart are named" {
  expect deciding_positions(report_of(12, :left, "12 1 ? ?")) == [:back_left, :back_right]
  expect deciding_positions(report_of(4, :left, each("4 1 2 3", "4 4 4 4"))).is_empty()

  // Pages 2 and 15 change places on the back, but nobody could tell.
  expect deciding_positions(report_of(16, :left, "N N N N", "2/2/1")) == [:front_left, :front_right]
}

test "the positions that rule a combination out are named" {
  report = report_of(8, :left, "8 ? 7v 2v")
  expect contradictions(report, settings(:left, :short_edge, :cover_on_top))
    == [:back_left, :back_right]
  expect contradictions(report, settings(:left, :long_edge, :cover_on_top)).is_empty()
}

test "whatever the printer did is among the explanations of its sheet" (
  page_count: PageCount,
  binding: Binding,
  used: Settings,
) {
  report = Report {
    printer: "Kiri",
    page_count,
    binding,
    sheet: printing.top_sheet(page_count, used),
  }

  expect explanations(report).has(used)
  expect report.problem() is none
  for other in printing.combinations {
    expect contradictions(report, other).is_empty() == explains(other, report)
  }
}

// Each thing that could truly be said of a page, in a document that's numbered one page at a time.
fn true_choices(report: Report, printed: Mark) -> List<Mark> {
  :page(Page { number: ordinal, is_upside_down }) = printed else return [:unknown, :blank]
  var numbers = List<Int?>(), next: Int = report.numbering.first_number
  numbers.grow_by(report.numbering.unnumbered_at_start, none)
  while numbers.size < report.page_count - report.numbering.unnumbered_at_end {
    numbers.push(next)
    next += 1
  }

  numbers.grow_by(report.numbering.unnumbered_at_end, none)
  way = WayUp { is_upside_down }
  var choices: List<Mark> = [:unknown]
  choices.push(
    if numbers[ordinal - 1] is some(number) {
      :page(Page { number, is_upside_down })
    } else {
      :no_number(way)
    }
  )
  if ordinal == 1 { choices.push(:front_cover(way)) }
  if ordinal == numbers.size { choices.push(:back_cover(way)) }
  choices
}

test "in every small booklet, a choice fits a position just when it's true of it" {
  words = "? - F B N Fv Bv Nv 1 2 3 4 5 6 7 8 9 10 11 1v 2v 3v 4v 5v 6v 7v 8v 9v 10v 11v"
  marks = words.split(' ').list().map(word => mark_of(word))
  (page_count, first_number) = (each(1..=9), each(1, 3))
  for at_start in 0..=page_count {
    for at_end in 0..=page_count - at_start {
      var report = report_of(page_count, :left, "? ? ? ?", "{at_start}/{at_end}/{first_number}")
      for used in printing.combinations {
        printed = printing.top_sheet(page_count, used)
        for position in Position.all {
          choices = true_choices(report, printed.at(position))
          for mark in marks {
            report.sheet = Sheet {
              front_left: mark,
              front_right: mark,
              back_left: mark,
              back_right: mark,
            }

            expect contradictions(report, used).has(position) != choices.has(mark)
          }
        }
      }
    }
  }
}
