// Works out which combinations explain a report. advising.stet and questioning.stet go on from
// here, for a sheet that has an explanation and for one that has none.
import ./numbering { Numbering, usual_numbering }
import ./printing
import ./printing { Settings }
import ./report { Mark, Page, Position, Report, Sheet }

// The positions where the top sheet that `settings` would print contradicts the report.
pub fn contradictions(report: Report, settings: Settings) -> List<Position> {
  claim result.is_empty() == explains(settings, report)

  simulated = printing.top_sheet(report.page_count, settings)
  Position.all.filter(
    position => not fits(report, report.sheet.at(position), simulated.at(position))
  )
}

fn fits(report: Report, reported: Mark, simulated: Mark) -> Bool {
  :page(Page { number: ordinal, is_upside_down }) =
    simulated else return reported is :blank | :unknown
  number = report.numbering.number_on(report.page_count, ordinal)
  is_same_page = match reported {
    :page(page) => number == page.number
    :front_cover(_) => ordinal == 1
    :back_cover(_) => ordinal == report.page_count
    :no_number(_) => number is none
    :blank => false
    :unknown => return true
  }

  is_same_page and reported.is_upside_down() == is_upside_down
}

// Whether `said` is true of what the printer put at a position. This goes by the words of NOTES.md
// and calls nothing in numbering.stet, so that it can judge `fits`.
pub spec fn is_true_of(report: Report, said: Mark, printed: Mark) -> Bool {
  Numbering { unnumbered_at_start, unnumbered_at_end, first_number } = report.numbering
  numbered = report.page_count - unnumbered_at_start - unnumbered_at_end
  match (said, printed) {
    (:unknown, _) | (:blank, :blank) => true
    (:page(seen), :page(page)) => seen.is_upside_down == page.is_upside_down
      and 0 <= seen.number - first_number < numbered
      and page.number == unnumbered_at_start + 1 + seen.number - first_number
    (:front_cover(seen), :page(page)) =>
      seen.is_upside_down == page.is_upside_down and page.number == 1
    (:back_cover(seen), :page(page)) =>
      seen.is_upside_down == page.is_upside_down and page.number == report.page_count
    (:no_number(seen), :page(page)) => seen.is_upside_down == page.is_upside_down
      and not (unnumbered_at_start < page.number <= unnumbered_at_start + numbered)
    else => false
  }
}

pub fn explains(settings: Settings, report: Report) -> Bool {
  spec printed = printing.top_sheet(report.page_count, settings)
  claim result == every position: Position {
    is_true_of(report, report.sheet.at(position), printed.at(position))
  }

  (reported, simulated) = (report.sheet, printing.top_sheet(report.page_count, settings))
  fits(report, reported.front_left, simulated.front_left)
    and fits(report, reported.front_right, simulated.front_right)
    and fits(report, reported.back_left, simulated.back_left)
    and fits(report, reported.back_right, simulated.back_right)
}

pub fn explanations(report: Report) -> List<Settings> {
  claim every settings: Settings { result.has(settings) == explains(settings, report) }

  printing.combinations.filter(settings => explains(settings, report))
}

pub fn is_explained(report: Report) -> Bool {
  claim result == any settings: Settings { explains(settings, report) }

  printing.combinations.any(settings => explains(settings, report))
}

// The harm to avoid is that a customer tells the truth, and is refused or has a sound driver sent
// to the engineers.
pub proof fn the_truth_is_accepted_and_explained(report: Report, used: Settings) {
  require every position: Position {
    is_true_of(
      report,
      report.sheet.at(position),
      printing.top_sheet(report.page_count, used).at(position),
    )
  }

  spec says_something = any position: Position { report.sheet.at(position) is not :unknown }
  claim explanations(report).has(used)
  claim if says_something and report.numbering.problem(report.page_count) is none {
    report.problem() is none
  }
}

// A report that was saved before there were numberings is explained just as it was then.
pub proof fn old_reports_keep_their_explanations(report: Report, settings: Settings) {
  require report.numbering == usual_numbering
  require every position: Position { report.sheet.at(position) is :page(_) | :blank | :unknown }
  claim explains(settings, report) == every position: Position {
    report.sheet.at(position) is :unknown
      or report.sheet.at(position) == printing.top_sheet(report.page_count, settings).at(position)
  }
}

// A drawing never contradicts the matching, and says as much of a page as a customer could.
pub proof fn labels_are_true(report: Report, printed: Mark, said: Mark) {
  require report.numbering.problem(report.page_count) is none
  require printed is :blank or (printed is :page(page) and page.number <= report.page_count)

  spec label = report.numbering.label(report.page_count, printed)
  claim label is not :unknown and is_true_of(report, label, printed)
  claim if is_true_of(report, said, printed) {
    match said {
      :page(_) => label == said
      :front_cover(_) => label is :page(_) | :front_cover(_)
      :back_cover(_) => label is not :no_number(_)
      else => true
    }
  }
}

// The top sheet that `settings` would print of the customer's document, as they'd see it.
pub fn labeled_top_sheet(report: Report, settings: Settings) -> Sheet {
  require report.numbering.problem(report.page_count) is none
  claim explains(settings, Report { ..report, sheet: result })

  report.numbering.label_sheet(report.page_count, printing.top_sheet(report.page_count, settings))
}

// The positions where the explanations look different. Learning one of them would rule some out.
pub fn deciding_positions(report: Report) -> List<Position> {
  require report.numbering.problem(report.page_count) is none

  sheets = explanations(report).map(settings => labeled_top_sheet(report, settings))
  Position.all.filter(position => sheets.any(sheet => sheet.at(position) != sheets[0].at(position)))
}
