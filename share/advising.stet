// What a customer should change, once a combination explains their sheet.
import ./explaining { explains, explanations, is_explained }
import ./printing
import ./printing { FlipEdge, Settings, Stacking }
import ./report { Binding, Page, PageCount, Position, Report }

// ## The settings to change

pub table Setting | label: Str {
  binding         | "Binding side"
  flip_edge       | "Flip edge"
  stacking        | "Stacking order"
}

// What one setting is set to.
pub type Choice = binding(Binding) | flip_edge(FlipEdge) | stacking(Stacking)

pub fn choice_in(settings: Settings, setting: Setting) -> Choice {
  match setting {
    :binding => :binding(settings.binding)
    :flip_edge => :flip_edge(settings.flip_edge)
    :stacking => :stacking(settings.stacking)
  }
}

// Whether someone who printed with `used` has to change this setting. One sheet has no order, and
// one page leaves the back blank, so there the stacking and the flip edge make no difference.
pub fn needs_change(report: Report, used: Settings, setting: Setting) -> Bool {
  proper = printing.proper_settings(report.binding)
  match setting {
    :binding => used.binding != proper.binding
    :flip_edge => used.flip_edge != proper.flip_edge and report.page_count > 1
    :stacking => used.stacking != proper.stacking and report.page_count > 4
  }
}

pub fn changes(report: Report, used: Settings) -> List<Setting> {
  claim every setting: Setting { result.has(setting) == needs_change(report, used, setting) }

  Setting.all.filter(setting => needs_change(report, used, setting))
}

// The settings once just the advised changes have been made.
pub fn advised_settings(report: Report, used: Settings) -> Settings {
  proper = printing.proper_settings(report.binding)
  Settings {
    binding: if needs_change(report, used, :binding) { proper.binding } else { used.binding },
    flip_edge: if needs_change(report, used, :flip_edge) {
      proper.flip_edge
    } else {
      used.flip_edge
    },
    stacking: if needs_change(report, used, :stacking) { proper.stacking } else { used.stacking },
  }
}

// The harm to avoid is that a customer does as they're told, and wastes another pile of paper.
pub proof fn advice_mends_the_booklet(report: Report, used: Settings, place: Int) {
  require 1 <= place <= printing.padded_count(report.page_count)
  claim printing.folded_page(
    report.page_count,
    advised_settings(report, used),
    report.binding,
    place,
  ) == printing.intended_page(report.page_count, place)
}

// The settings once someone has picked `choice` in the driver.
spec fn picking(settings: Settings, choice: Choice) -> Settings {
  match choice {
    :binding(binding) => Settings { ..settings, binding }
    :flip_edge(flip_edge) => Settings { ..settings, flip_edge }
    :stacking(stacking) => Settings { ..settings, stacking }
  }
}

// Skipping any one of the advised changes spoils the first or the second page.
pub proof fn no_change_is_needless(report: Report, used: Settings, setting: Setting) {
  require changes(report, used).has(setting)

  spec skipped = picking(advised_settings(report, used), choice_in(used, setting))
  claim any place in 1..=2 {
    printing.folded_page(report.page_count, skipped, report.binding, place)
      != printing.intended_page(report.page_count, place)
  }
}

// ## What the customer is shown

// One card of a diagnosis. `instead_of` is none if the setting only has to be checked.
pub data Instruction { key setting: Setting, set_to: Choice, instead_of: Choice? }

// A setting that needs no change still gets its proper value. So the customer ends up right even
// if several combinations matched, and the agent picked one that they hadn't used.
pub fn instructions(report: Report, used: Settings) -> List<Instruction> {
  claim result.map(card => card.setting) == Setting.all
  claim result.map(card => card.set_to)
    == [:binding(report.binding), :flip_edge(:short_edge), :stacking(:cover_on_top)]
  claim every card in result {
    card.instead_of
      == if needs_change(report, used, card.setting) { choice_in(used, card.setting) } else { none }
  }

  proper = printing.proper_settings(report.binding)
  Setting.all.map(setting => Instruction {
    setting,
    set_to: choice_in(proper, setting),
    instead_of: if needs_change(report, used, setting) { choice_in(used, setting) } else { none },
  })
}

// `actual` is what the customer really printed with, which needn't be what was diagnosed.
pub proof fn instructions_mend_any_booklet(
  report: Report,
  diagnosed: Settings,
  actual: Settings,
  place: Int,
) {
  require 1 <= place <= printing.padded_count(report.page_count)

  spec cards = instructions(report, diagnosed)
  spec followed =
    picking(picking(picking(actual, cards[0].set_to), cards[1].set_to), cards[2].set_to)
  claim printing.folded_page(report.page_count, followed, report.binding, place)
    == printing.intended_page(report.page_count, place)
}

// Whether the customer may fold the pile that they have, without printing again. They may have used
// any combination that explains the report, so this doesn't go by the one that was diagnosed.
pub fn is_surely_right(report: Report) -> Bool {
  // Nobody whose whole top sheet is right has to print again, unless they only said of its front
  // cover that it has no number.
  spec is_whole = every position: Position { report.sheet.at(position) is not :unknown }
  spec cover = report.sheet.at(if report.binding is :left { :front_right } else { :front_left })
  claim if is_whole
      and cover is not :no_number(_)
      and explains(printing.proper_settings(report.binding), report) {
    result
  }

  is_explained(report) and explanations(report).all(used => changes(report, used).is_empty())
}

pub proof fn no_spoiled_pile_is_called_right(report: Report, actual: Settings, place: Int) {
  require 1 <= place <= printing.padded_count(report.page_count)
  require explains(actual, report), is_surely_right(report)
  claim printing.folded_page(report.page_count, actual, report.binding, place)
    == printing.intended_page(report.page_count, place)
}

// Unnumbered pages at the end mean that there's a back cover, and no setting keeps the padding from
// following it. This is how many empty pages would take the padding's place, if there's any.
pub fn pages_to_insert(report: Report) -> Int? {
  claim (result is not none)
    == (report.numbering.unnumbered_at_end > 0 and report.page_count % 4 != 0)
  claim if result is some(count) { 1 <= count <= 3 and (report.page_count + count) % 4 == 0 }

  padding = printing.padded_count(report.page_count) - report.page_count
  if report.numbering.unnumbered_at_end > 0 and padding > 0 { padding } else { none }
}

// Someone who inserts that many gets a booklet whose last page is on the outside, beside its first.
pub proof fn inserting_brings_the_back_cover_outside(report: Report, longer: PageCount) {
  require pages_to_insert(report) == longer - report.page_count

  spec sheet = printing.top_sheet(longer, printing.proper_settings(report.binding))
  spec outside = [sheet.front_left, sheet.front_right]
  claim outside.has(:page(Page { number: 1 })) and outside.has(:page(Page { number: longer }))
}
