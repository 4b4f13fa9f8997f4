// Works out which combinations explain a report, and what the customer should change.
import ./printing
import ./printing { Settings }
import ./report { Binding, Mark, Page, PageCount, Position, Report, Sheet }

// The positions where the top sheet that `settings` would print contradicts the report.
pub fn contradictions(report: Report, settings: Settings) -> List<Position> {
  simulated = printing.top_sheet(report.page_count, settings)
  Position.all.filter(position => not fits(report.sheet.at(position), simulated.at(position)))
}

fn fits(reported: Mark, simulated: Mark) -> Bool { reported is :unknown or reported == simulated }

pub fn explains(settings: Settings, report: Report) -> Bool {
  claim result == every position: Position {
    report.sheet.at(position) is :unknown
      or report.sheet.at(position) == printing.top_sheet(report.page_count, settings).at(position)
  }

  (reported, simulated) = (report.sheet, printing.top_sheet(report.page_count, settings))
  fits(reported.front_left, simulated.front_left)
    and fits(reported.front_right, simulated.front_right)
    and fits(reported.back_left, simulated.back_left)
    and fits(reported.back_right, simulated.back_right)
}

pub fn explanations(report: Report) -> List<Settings> {
  claim every settings: Settings { result.has(settings) == explains(settings, report) }

  printing.combinations.filter(settings => explains(settings, report))
}

pub fn is_explained(report: Report) -> Bool {
  claim result == any settings: Settings { explains(settings, report) }

  printing.combinations.any(settings => explains(settings, report))
}

// The positions where the explanations disagree. Learning one of them would rule some out.
pub fn deciding_positions(report: Report) -> List<Position> {
  sheets = explanations(report).map(settings => printing.top_sheet(report.page_count, settings))
  Position.all.filter(position => sheets.any(sheet => sheet.at(position) != sheets[0].at(position)))
}

// ## Advice

pub table Setting | label: Str {
  binding         | "Binding side"
  flip_edge       | "Flip edge"
  stacking        | "Stacking order"
}

// Whether someone who printed with `used` has to change this setting. One sheet has no order, and
// one page leaves the back blank, so there the stacking and the flip edge make no difference.
pub fn needs_change(report: Report, used: Settings, setting: Setting) -> Bool {
  proper = printing.proper_settings(report.binding)
  match setting {
    :binding => used.binding != proper.binding
    :flip_edge => used.flip_edge != proper.flip_edge and report.page_count > 1
    :stacking => used.stacking != proper.stacking and report.page_count > 4
  }
}

pub fn changes(report: Report, used: Settings) -> List<Setting> {
  claim every setting: Setting { result.has(setting) == needs_change(report, used, setting) }

  Setting.all.filter(setting => needs_change(report, used, setting))
}

// The settings once the advice has been followed.
pub fn advised_settings(report: Report, used: Settings) -> Settings {
  proper = printing.proper_settings(report.binding)
  Settings {
    binding: if needs_change(report, used, :binding) { proper.binding } else { used.binding },
    flip_edge: if needs_change(report, used, :flip_edge) {
      proper.flip_edge
    } else {
      used.flip_edge
    },
    stacking: if needs_change(report, used, :stacking) { proper.stacking } else { used.stacking },
  }
}

// The harm to avoid is that a customer does as they're told, and wastes another pile of paper.
pub proof fn advice_mends_the_booklet(report: Report, used: Settings, place: Int) {
  require 1 <= place <= printing.padded_count(report.page_count)
  claim printing.folded_page(
    report.page_count,
    advised_settings(report, used),
    report.binding,
    place,
  ) == printing.intended_page(report.page_count, place)
}

// ## Sheets that may have been misread

pub type Misreading = held_upside_down | back_read_first

// The ways of holding the sheet wrongly that would account for a report that nothing explains.
// These are reasons to ask the customer again, and never explanations.
pub fn likely_misreadings(report: Report) -> List<Misreading> {
  if is_explained(report) { return [] }
  Misreading.all.filter(misreading => {
    is_explained(Report { ..report, sheet: undo(misreading, report.sheet) })
  })
}

fn undo(misreading: Misreading, sheet: Sheet) -> Sheet {
  Sheet { front_left, front_right, back_left, back_right } = sheet
  match misreading {
    :held_upside_down => Sheet {
      front_left: turned(front_right),
      front_right: turned(front_left),
      back_left: turned(back_right),
      back_right: turned(back_left),
    }
    :back_read_first => Sheet {
      front_left: back_left,
      front_right: back_right,
      back_left: front_left,
      back_right: front_right,
    }
  }
}

fn turned(mark: Mark) -> Mark {
  :page(page) = mark else return mark
  :page(Page { ..page, is_upside_down: not page.is_upside_down })
}
