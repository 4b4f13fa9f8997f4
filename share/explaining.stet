// Works out which combinations explain a report, and what the customer should change.
import ./numbering { Numbering, UnnumberedCount, usual_numbering }
import ./printing
import ./printing { FlipEdge, Settings, Stacking }
import ./report { Binding, Mark, Page, PageCount, Position, Report, Sheet, WayUp }

// The positions where the top sheet that `settings` would print contradicts the report.
pub fn contradictions(report: Report, settings: Settings) -> List<Position> {
  claim result.is_empty() == explains(settings, report)

  simulated = printing.top_sheet(report.page_count, settings)
  Position.all.filter(
    position => not fits(report, report.sheet.at(position), simulated.at(position))
  )
}

fn fits(report: Report, reported: Mark, simulated: Mark) -> Bool {
  :page(Page { number: ordinal, is_upside_down }) =
    simulated else return reported is :blank | :unknown
  number = report.numbering.number_on(report.page_count, ordinal)
  is_same_page = match reported {
    :page(page) => number == page.number
    :front_cover(_) => ordinal == 1
    :back_cover(_) => ordinal == report.page_count
    :no_number(_) => number is none
    :blank => false
    :unknown => return true
  }

  is_same_page and reported.is_upside_down() == is_upside_down
}

// Whether `said` is true of what the printer put at a position. This goes by the words of NOTES.md
// and calls nothing in numbering.stet, so that it can judge `fits`.
spec fn is_true_of(report: Report, said: Mark, printed: Mark) -> Bool {
  Numbering { unnumbered_at_start, unnumbered_at_end, first_number } = report.numbering
  numbered = report.page_count - unnumbered_at_start - unnumbered_at_end
  match (said, printed) {
    (:unknown, _) | (:blank, :blank) => true
    (:page(seen), :page(page)) => seen.is_upside_down == page.is_upside_down
      and 0 <= seen.number - first_number < numbered
      and page.number == unnumbered_at_start + 1 + seen.number - first_number
    (:front_cover(seen), :page(page)) =>
      seen.is_upside_down == page.is_upside_down and page.number == 1
    (:back_cover(seen), :page(page)) =>
      seen.is_upside_down == page.is_upside_down and page.number == report.page_count
    (:no_number(seen), :page(page)) => seen.is_upside_down == page.is_upside_down
      and not (unnumbered_at_start < page.number <= unnumbered_at_start + numbered)
    else => false
  }
}

pub fn explains(settings: Settings, report: Report) -> Bool {
  spec printed = printing.top_sheet(report.page_count, settings)
  claim result == every position: Position {
    is_true_of(report, report.sheet.at(position), printed.at(position))
  }

  (reported, simulated) = (report.sheet, printing.top_sheet(report.page_count, settings))
  fits(report, reported.front_left, simulated.front_left)
    and fits(report, reported.front_right, simulated.front_right)
    and fits(report, reported.back_left, simulated.back_left)
    and fits(report, reported.back_right, simulated.back_right)
}

pub fn explanations(report: Report) -> List<Settings> {
  claim every settings: Settings { result.has(settings) == explains(settings, report) }

  printing.combinations.filter(settings => explains(settings, report))
}

pub fn is_explained(report: Report) -> Bool {
  claim result == any settings: Settings { explains(settings, report) }

  printing.combinations.any(settings => explains(settings, report))
}

// The harm to avoid is that a customer tells the truth, and is refused or has a sound driver sent
// to the engineers.
pub proof fn the_truth_is_accepted_and_explained(report: Report, used: Settings) {
  require every position: Position {
    is_true_of(
      report,
      report.sheet.at(position),
      printing.top_sheet(report.page_count, used).at(position),
    )
  }

  spec says_something = any position: Position { report.sheet.at(position) is not :unknown }
  claim explanations(report).has(used)
  claim if says_something and report.numbering.problem(report.page_count) is none {
    report.problem() is none
  }
}

// A report that was saved before there were numberings is explained just as it was then.
pub proof fn old_reports_keep_their_explanations(report: Report, settings: Settings) {
  require report.numbering == usual_numbering
  require every position: Position { report.sheet.at(position) is :page(_) | :blank | :unknown }
  claim explains(settings, report) == every position: Position {
    report.sheet.at(position) is :unknown
      or report.sheet.at(position) == printing.top_sheet(report.page_count, settings).at(position)
  }
}

// A drawing never contradicts the matching, and says as much of a page as a customer could.
pub proof fn labels_are_true(report: Report, printed: Mark, said: Mark) {
  require report.numbering.problem(report.page_count) is none
  require printed is :blank or (printed is :page(page) and page.number <= report.page_count)

  spec label = report.numbering.label(report.page_count, printed)
  claim label is not :unknown and is_true_of(report, label, printed)
  claim if is_true_of(report, said, printed) {
    match said {
      :page(_) => label == said
      :front_cover(_) => label is :page(_) | :front_cover(_)
      :back_cover(_) => label is not :no_number(_)
      else => true
    }
  }
}

// The top sheet that `settings` would print of the customer's document, as they'd see it.
pub fn labeled_top_sheet(report: Report, settings: Settings) -> Sheet {
  require report.numbering.problem(report.page_count) is none
  claim explains(settings, Report { ..report, sheet: result })

  report.numbering.label_sheet(report.page_count, printing.top_sheet(report.page_count, settings))
}

// The positions where the explanations look different. Learning one of them would rule some out.
pub fn deciding_positions(report: Report) -> List<Position> {
  require report.numbering.problem(report.page_count) is none

  sheets = explanations(report).map(settings => labeled_top_sheet(report, settings))
  Position.all.filter(position => sheets.any(sheet => sheet.at(position) != sheets[0].at(position)))
}

// ## Advice

pub table Setting | label: Str {
  binding         | "Binding side"
  flip_edge       | "Flip edge"
  stacking        | "Stacking order"
}

// What one setting is set to.
pub type Choice = binding(Binding) | flip_edge(FlipEdge) | stacking(Stacking)

pub fn choice_in(settings: Settings, setting: Setting) -> Choice {
  match setting {
    :binding => :binding(settings.binding)
    :flip_edge => :flip_edge(settings.flip_edge)
    :stacking => :stacking(settings.stacking)
  }
}

// Whether someone who printed with `used` has to change this setting. One sheet has no order, and
// one page leaves the back blank, so there the stacking and the flip edge make no difference.
pub fn needs_change(report: Report, used: Settings, setting: Setting) -> Bool {
  proper = printing.proper_settings(report.binding)
  match setting {
    :binding => used.binding != proper.binding
    :flip_edge => used.flip_edge != proper.flip_edge and report.page_count > 1
    :stacking => used.stacking != proper.stacking and report.page_count > 4
  }
}

pub fn changes(report: Report, used: Settings) -> List<Setting> {
  claim every setting: Setting { result.has(setting) == needs_change(report, used, setting) }

  Setting.all.filter(setting => needs_change(report, used, setting))
}

// The settings once just the advised changes have been made.
pub fn advised_settings(report: Report, used: Settings) -> Settings {
  proper = printing.proper_settings(report.binding)
  Settings {
    binding: if needs_change(report, used, :binding) { proper.binding } else { used.binding },
    flip_edge: if needs_change(report, used, :flip_edge) {
      proper.flip_edge
    } else {
      used.flip_edge
    },
    stacking: if needs_change(report, used, :stacking) { proper.stacking } else { used.stacking },
  }
}

// The harm to avoid is that a customer does as they're told, and wastes another pile of paper.
pub proof fn advice_mends_the_booklet(report: Report, used: Settings, place: Int) {
  require 1 <= place <= printing.padded_count(report.page_count)
  claim printing.folded_page(
    report.page_count,
    advised_settings(report, used),
    report.binding,
    place,
  ) == printing.intended_page(report.page_count, place)
}

// The settings once someone has picked `choice` in the driver.
spec fn picking(settings: Settings, choice: Choice) -> Settings {
  match choice {
    :binding(binding) => Settings { ..settings, binding }
    :flip_edge(flip_edge) => Settings { ..settings, flip_edge }
    :stacking(stacking) => Settings { ..settings, stacking }
  }
}

// Skipping any one of the advised changes spoils the first or the second page.
pub proof fn no_change_is_needless(report: Report, used: Settings, setting: Setting) {
  require changes(report, used).has(setting)

  spec skipped = picking(advised_settings(report, used), choice_in(used, setting))
  claim any place in 1..=2 {
    printing.folded_page(report.page_count, skipped, report.binding, place)
      != printing.intended_page(report.page_count, place)
  }
}

// ## What the customer is shown

// One card of a diagnosis. `instead_of` is none if the setting only has to be checked.
pub data Instruction { key setting: Setting, set_to: Choice, instead_of: Choice? }

// A setting that needs no change still gets its proper value. So the customer ends up right even
// if several combinations matched, and the agent picked one that they hadn't used.
pub fn instructions(report: Report, used: Settings) -> List<Instruction> {
  claim result.map(card => card.setting) == Setting.all
  claim result.map(card => card.set_to)
    == [:binding(report.binding), :flip_edge(:short_edge), :stacking(:cover_on_top)]
  claim every card in result {
    card.instead_of
      == if needs_change(report, used, card.setting) { choice_in(used, card.setting) } else { none }
  }

  proper = printing.proper_settings(report.binding)
  Setting.all.map(setting => Instruction {
    setting,
    set_to: choice_in(proper, setting),
    instead_of: if needs_change(report, used, setting) { choice_in(used, setting) } else { none },
  })
}

// `actual` is what the customer really printed with, which needn't be what was diagnosed.
pub proof fn instructions_mend_any_booklet(
  report: Report,
  diagnosed: Settings,
  actual: Settings,
  place: Int,
) {
  require 1 <= place <= printing.padded_count(report.page_count)

  spec cards = instructions(report, diagnosed)
  spec followed =
    picking(picking(picking(actual, cards[0].set_to), cards[1].set_to), cards[2].set_to)
  claim printing.folded_page(report.page_count, followed, report.binding, place)
    == printing.intended_page(report.page_count, place)
}

// Whether the customer may fold the pile that they have, without printing again. They may have used
// any combination that explains the report, so this doesn't go by the one that was diagnosed.
pub fn is_surely_right(report: Report) -> Bool {
  // Nobody whose whole top sheet is right has to print again, unless they only said of its front
  // cover that it has no number.
  spec is_whole = every position: Position { report.sheet.at(position) is not :unknown }
  spec cover = report.sheet.at(if report.binding is :left { :front_right } else { :front_left })
  claim if is_whole
      and cover is not :no_number(_)
      and explains(printing.proper_settings(report.binding), report) {
    result
  }

  is_explained(report) and explanations(report).all(used => changes(report, used).is_empty())
}

pub proof fn no_spoiled_pile_is_called_right(report: Report, actual: Settings, place: Int) {
  require 1 <= place <= printing.padded_count(report.page_count)
  require explains(actual, report), is_surely_right(report)
  claim printing.folded_page(report.page_count, actual, report.binding, place)
    == printing.intended_page(report.page_count, place)
}

// Unnumbered pages at the end mean that there's a back cover, and no setting keeps the padding from
// following it. This is how many empty pages would take the padding's place, if there's any.
pub fn pages_to_insert(report: Report) -> Int? {
  claim (result is not none)
    == (report.numbering.unnumbered_at_end > 0 and report.page_count % 4 != 0)
  claim if result is some(count) { 1 <= count <= 3 and (report.page_count + count) % 4 == 0 }

  padding = printing.padded_count(report.page_count) - report.page_count
  if report.numbering.unnumbered_at_end > 0 and padding > 0 { padding } else { none }
}

// Someone who inserts that many gets a booklet whose last page is on the outside, beside its first.
pub proof fn inserting_brings_the_back_cover_outside(report: Report, longer: PageCount) {
  require pages_to_insert(report) == longer - report.page_count

  spec sheet = printing.top_sheet(longer, printing.proper_settings(report.binding))
  spec outside = [sheet.front_left, sheet.front_right]
  claim outside.has(:page(Page { number: 1 })) and outside.has(:page(Page { number: longer }))
}

// ## Sheets that may have been misread

pub type Misreading = held_upside_down | back_read_first | back_read_first_and_upside_down

// The ways of holding the sheet wrongly that would account for a report that nothing explains.
// These are reasons to ask the customer again, and never explanations.
pub fn likely_misreadings(report: Report) -> List<Misreading> {
  if is_explained(report) { return [] }
  Misreading.all.filter(misreading => {
    is_explained(Report { ..report, sheet: undo(misreading, report.sheet) })
  })
}

fn undo(misreading: Misreading, sheet: Sheet) -> Sheet {
  Sheet { front_left, front_right, back_left, back_right } = sheet
  match misreading {
    :held_upside_down => Sheet {
      front_left: turned(front_right),
      front_right: turned(front_left),
      back_left: turned(back_right),
      back_right: turned(back_left),
    }
    :back_read_first => Sheet {
      front_left: back_left,
      front_right: back_right,
      back_left: front_left,
      back_right: front_right,
    }
    :back_read_first_and_upside_down => Sheet {
      front_left: turned(back_right),
      front_right: turned(back_left),
      back_left: turned(front_right),
      back_right: turned(front_left),
    }
  }
}

fn turned(mark: Mark) -> Mark {
  claim match (mark, result) {
    (:page(was), :page(now)) => now.number == was.number and now != was
    (:front_cover(was), :front_cover(now))
      | (:back_cover(was), :back_cover(now))
      | (:no_number(was), :no_number(now)) => now != was
    (:blank, :blank) | (:unknown, :unknown) => true
    else => false
  }

  is_upside_down = not mark.is_upside_down()
  match mark {
    :page(page) => :page(Page { ..page, is_upside_down })
    :front_cover(_) => :front_cover(WayUp { is_upside_down })
    :back_cover(_) => :back_cover(WayUp { is_upside_down })
    :no_number(_) => :no_number(WayUp { is_upside_down })
    :blank | :unknown => mark
  }
}

// What's seen of a sheet that has been turned over from side to side, or half a turn around, or
// both. There's no other way to hold it wide.
spec fn as_held(sheet: Sheet, is_turned_over: Bool, is_turned_around: Bool) -> Sheet {
  front = (sheet.front_left, sheet.front_right)
  back = (sheet.back_left, sheet.back_right)
  (front_left, front_right) =
    side_as_held(if is_turned_over { back } else { front }, is_turned_around)
  (back_left, back_right) =
    side_as_held(if is_turned_over { front } else { back }, is_turned_around)
  Sheet { front_left, front_right, back_left, back_right }
}

spec fn side_as_held(side: (Mark, Mark), is_turned_around: Bool) -> (Mark, Mark) {
  if is_turned_around { (turned(side.1), turned(side.0)) } else { side }
}

// However a sheet that has an explanation is held, it's never taken for a fault in the driver
// without a question.
pub proof fn no_misreading_goes_unnoticed(
  report: Report,
  is_turned_over: Bool,
  is_turned_around: Bool,
) {
  require is_explained(report)

  spec misread = Report { ..report, sheet: as_held(report.sheet, is_turned_over, is_turned_around) }
  claim is_explained(misread) or not likely_misreadings(misread).is_empty()
}

// ## Documents with empty pages

// Whether pages that are empty in the document, and were reported as blanks, would account for a
// report that nothing explains. This too is a reason to ask, and never an explanation.
pub fn may_have_empty_pages(report: Report) -> Bool {
  spec has_page = any position: Position { report.sheet.at(position) is not (:blank | :unknown) }
  spec pages_fit = any settings: Settings {
    every position: Position {
      said = report.sheet.at(position)
      said is :blank
        or is_true_of(report, said, printing.top_sheet(report.page_count, settings).at(position))
    }
  }

  claim result == (not is_explained(report) and has_page and pages_fit)

  not is_explained(report)
    and Position.all.any(position => report.sheet.at(position) is not (:blank | :unknown))
    and is_explained(Report { ..report, sheet: without_blanks(report.sheet) })
}

fn without_blanks(sheet: Sheet) -> Sheet {
  Sheet {
    front_left: unknown_if_blank(sheet.front_left),
    front_right: unknown_if_blank(sheet.front_right),
    back_left: unknown_if_blank(sheet.back_left),
    back_right: unknown_if_blank(sheet.back_right),
  }
}

fn unknown_if_blank(mark: Mark) -> Mark {
  if mark is :blank { :unknown } else { mark }
}

// ## Documents that may have been described wrongly
// Each list changes one thing in a report that nothing explains. They're only reasons to ask.

// The counts of unnumbered pages at the start that would account for it, if it gives none.
pub fn likely_unnumbered_counts(report: Report) -> List<UnnumberedCount> {
  claim every count: UnnumberedCount {
    other = Report {
      ..report,
      numbering: Numbering { ..report.numbering, unnumbered_at_start: count },
    }

    result.has(count)
      == (not is_explained(report)
        and report.numbering
          == Numbering { unnumbered_at_start: 0, unnumbered_at_end: 0, first_number: 1 }
        and 1 <= count <= 4
        and other.problem() is none
        and is_explained(other))
  }

  claim every i in 1..result.size { result[i - 1] < result[i] }

  if is_explained(report) or report.numbering != usual_numbering { return [] }
  var counts = List<UnnumberedCount>()
  for count in 1..=4 {
    numbering = Numbering { unnumbered_at_start: count }
    if is_valid_and_explained(Report { ..report, numbering }) { counts.push(count) }
  }

  counts
}

// The page counts within four of the given one that would account for it.
pub fn likely_page_counts(report: Report) -> List<PageCount> {
  claim every page_count: PageCount {
    other = Report { ..report, page_count }
    result.has(page_count)
      == (not is_explained(report)
        and (page_count - report.page_count).abs() <= 4
        and other.problem() is none
        and is_explained(other))
  }

  claim every i in 1..result.size { result[i - 1] < result[i] }

  if is_explained(report) { return [] }
  var counts = List<PageCount>()
  for near in report.page_count - 4..=report.page_count + 4 {
    page_count = PageCount.of(near) else continue
    if is_valid_and_explained(Report { ..report, page_count }) { counts.push(page_count) }
  }

  counts
}

fn is_valid_and_explained(report: Report) -> Bool {
  report.problem() is none and is_explained(report)
}
