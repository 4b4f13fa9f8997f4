// Reasons to question a customer about a sheet that nothing explains. None of them is ever an
// explanation. site/src/questions.stet puts them into words.
import ./explaining { is_explained, is_true_of }
import ./numbering { Numbering, UnnumberedCount, usual_numbering }
import ./printing
import ./printing { Settings }
import ./report { Mark, Page, PageCount, Position, Report, Sheet, WayUp }

// ## Sheets that may have been misread

pub type Misreading = held_upside_down | back_read_first | back_read_first_and_upside_down

// The ways of holding the sheet wrongly that would account for a report that nothing explains.
pub fn likely_misreadings(report: Report) -> List<Misreading> {
  if is_explained(report) { return [] }
  Misreading.all.filter(misreading => {
    is_explained(Report { ..report, sheet: undo(misreading, report.sheet) })
  })
}

fn undo(misreading: Misreading, sheet: Sheet) -> Sheet {
  Sheet { front_left, front_right, back_left, back_right } = sheet
  match misreading {
    :held_upside_down => Sheet {
      front_left: turned(front_right),
      front_right: turned(front_left),
      back_left: turned(back_right),
      back_right: turned(back_left),
    }
    :back_read_first => Sheet {
      front_left: back_left,
      front_right: back_right,
      back_left: front_left,
      back_right: front_right,
    }
    :back_read_first_and_upside_down => Sheet {
      front_left: turned(back_right),
      front_right: turned(back_left),
      back_left: turned(front_right),
      back_right: turned(front_left),
    }
  }
}

fn turned(mark: Mark) -> Mark {
  claim match (mark, result) {
    (:page(was), :page(now)) => now.number == was.number and now != was
    (:front_cover(was), :front_cover(now))
      | (:back_cover(was), :back_cover(now))
      | (:no_number(was), :no_number(now)) => now != was
    (:blank, :blank) | (:unknown, :unknown) => true
    else => false
  }

  is_upside_down = not mark.is_upside_down()
  match mark {
    :page(page) => :page(Page { ..page, is_upside_down })
    :front_cover(_) => :front_cover(WayUp { is_upside_down })
    :back_cover(_) => :back_cover(WayUp { is_upside_down })
    :no_number(_) => :no_number(WayUp { is_upside_down })
    :blank | :unknown => mark
  }
}

// What's seen of a sheet that has been turned over from side to side, or half a turn around, or
// both. There's no other way to hold it wide.
spec fn as_held(sheet: Sheet, is_turned_over: Bool, is_turned_around: Bool) -> Sheet {
  front = (sheet.front_left, sheet.front_right)
  back = (sheet.back_left, sheet.back_right)
  (front_left, front_right) =
    side_as_held(if is_turned_over { back } else { front }, is_turned_around)
  (back_left, back_right) =
    side_as_held(if is_turned_over { front } else { back }, is_turned_around)
  Sheet { front_left, front_right, back_left, back_right }
}

spec fn side_as_held(side: (Mark, Mark), is_turned_around: Bool) -> (Mark, Mark) {
  if is_turned_around { (turned(side.1), turned(side.0)) } else { side }
}

// However a sheet that has an explanation is held, it's never taken for a fault in the driver
// without a question.
pub proof fn no_misreading_goes_unnoticed(
  report: Report,
  is_turned_over: Bool,
  is_turned_around: Bool,
) {
  require is_explained(report)

  spec misread = Report { ..report, sheet: as_held(report.sheet, is_turned_over, is_turned_around) }
  claim is_explained(misread) or not likely_misreadings(misread).is_empty()
}

// ## Documents with empty pages

// Whether pages that are empty in the document, and were reported as blanks, would account for a
// report that nothing explains.
pub fn may_have_empty_pages(report: Report) -> Bool {
  spec has_page = any position: Position { report.sheet.at(position) is not (:blank | :unknown) }
  spec pages_fit = any settings: Settings {
    every position: Position {
      said = report.sheet.at(position)
      said is :blank
        or is_true_of(report, said, printing.top_sheet(report.page_count, settings).at(position))
    }
  }

  claim result == (not is_explained(report) and has_page and pages_fit)

  not is_explained(report)
    and Position.all.any(position => report.sheet.at(position) is not (:blank | :unknown))
    and is_explained(Report { ..report, sheet: without_blanks(report.sheet) })
}

fn without_blanks(sheet: Sheet) -> Sheet {
  Sheet {
    front_left: unknown_if_blank(sheet.front_left),
    front_right: unknown_if_blank(sheet.front_right),
    back_left: unknown_if_blank(sheet.back_left),
    back_right: unknown_if_blank(sheet.back_right),
  }
}

fn unknown_if_blank(mark: Mark) -> Mark {
  if mark is :blank { :unknown } else { mark }
}

// ## Documents that may have been described wrongly
// Each list changes one thing in a report that nothing explains.

// The counts of unnumbered pages at the start that would account for it, if it gives none.
pub fn likely_unnumbered_counts(report: Report) -> List<UnnumberedCount> {
  claim every count: UnnumberedCount {
    other = Report {
      ..report,
      numbering: Numbering { ..report.numbering, unnumbered_at_start: count },
    }

    result.has(count)
      == (not is_explained(report)
        and report.numbering
          == Numbering { unnumbered_at_start: 0, unnumbered_at_end: 0, first_number: 1 }
        and 1 <= count <= 4
        and other.problem() is none
        and is_explained(other))
  }

  claim every i in 1..result.size { result[i - 1] < result[i] }

  if is_explained(report) or report.numbering != usual_numbering { return [] }
  var counts = List<UnnumberedCount>()
  for count in 1..=4 {
    numbering = Numbering { unnumbered_at_start: count }
    if is_valid_and_explained(Report { ..report, numbering }) { counts.push(count) }
  }

  counts
}

// The page counts within four of the given one that would account for it.
pub fn likely_page_counts(report: Report) -> List<PageCount> {
  claim every page_count: PageCount {
    other = Report { ..report, page_count }
    result.has(page_count)
      == (not is_explained(report)
        and (page_count - report.page_count).abs() <= 4
        and other.problem() is none
        and is_explained(other))
  }

  claim every i in 1..result.size { result[i - 1] < result[i] }

  if is_explained(report) { return [] }
  var counts = List<PageCount>()
  for near in report.page_count - 4..=report.page_count + 4 {
    page_count = PageCount.of(near) else continue
    if is_valid_and_explained(Report { ..report, page_count }) { counts.push(page_count) }
  }

  counts
}

fn is_valid_and_explained(report: Report) -> Bool {
  report.problem() is none and is_explained(report)
}
