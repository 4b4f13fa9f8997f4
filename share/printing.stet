// Simulates the printer: which page lands where, under each combination of the driver's settings.
// A printer doesn't know what's on a page, so every page number here is an ordinal. numbering.stet
// says what's printed on each page.
import ./report { Binding, Mark, Page, PageCount, Sheet }

pub type FlipEdge = short_edge | long_edge

// Which of the booklet's sheets lies on top of the pile. Every sheet's front faces up either way.
pub type Stacking = cover_on_top | center_on_top

pub data Settings { binding: Binding, flip_edge: FlipEdge, stacking: Stacking }

pub const combinations: List<Settings> = [
  Settings { binding: :left, flip_edge: :short_edge, stacking: :cover_on_top },
  Settings { binding: :left, flip_edge: :short_edge, stacking: :center_on_top },
  Settings { binding: :left, flip_edge: :long_edge, stacking: :cover_on_top },
  Settings { binding: :left, flip_edge: :long_edge, stacking: :center_on_top },
  Settings { binding: :right, flip_edge: :short_edge, stacking: :cover_on_top },
  Settings { binding: :right, flip_edge: :short_edge, stacking: :center_on_top },
  Settings { binding: :right, flip_edge: :long_edge, stacking: :cover_on_top },
  Settings { binding: :right, flip_edge: :long_edge, stacking: :center_on_top },
]

claim combinations.size == 8 and every settings: Settings { combinations.has(settings) }

// The settings that print a booklet properly, for the side that it's to be bound on.
pub fn proper_settings(binding: Binding) -> Settings {
  Settings { binding, flip_edge: :short_edge, stacking: :cover_on_top }
}

// The number of pages once blanks have been added at the end.
pub fn padded_count(page_count: PageCount) -> Int {
  claim result % 4 == 0 and page_count <= result < page_count + 4

  4 * sheet_count(page_count)
}

pub fn sheet_count(page_count: PageCount) -> Int { (page_count + 3) / 4 }

// The sheet that has `depth` others above it in the pile.
pub fn printed_sheet(page_count: PageCount, settings: Settings, depth: Int) -> Sheet {
  require 0 <= depth < sheet_count(page_count)

  sheets_outside = match settings.stacking {
    :cover_on_top => depth
    :center_on_top => sheet_count(page_count) - 1 - depth
  }

  // Each sheet carries two pages from the booklet's first half, and two from its second.
  (low, high) = (2 * sheets_outside + 1, padded_count(page_count) - 2 * sheets_outside)
  (front_left, front_right, back_left, back_right) = match settings.binding {
    :left => (high, low, low + 1, high - 1)
    :right => (low, high, high - 1, low + 1)
  }

  // Flipping on the long edge turns the back half a turn, so its pages change places too.
  is_turned = settings.flip_edge is :long_edge
  Sheet {
    front_left: mark(page_count, front_left, false),
    front_right: mark(page_count, front_right, false),
    back_left: mark(page_count, if is_turned { back_right } else { back_left }, is_turned),
    back_right: mark(page_count, if is_turned { back_left } else { back_right }, is_turned),
  }
}

pub fn top_sheet(page_count: PageCount, settings: Settings) -> Sheet {
  // It's the sheet that ends up outside, with the booklet's first two places and its last two.
  spec last = padded_count(page_count)
  claim result == Sheet {
    front_right: folded_page(page_count, settings, :left, 1),
    back_left: folded_page(page_count, settings, :left, 2),
    back_right: folded_page(page_count, settings, :left, last - 1),
    front_left: folded_page(page_count, settings, :left, last),
  }

  printed_sheet(page_count, settings, 0)
}

fn mark(page_count: PageCount, number: Int, is_upside_down: Bool) -> Mark {
  require number >= 1

  if number > page_count { :blank } else { :page(Page { number, is_upside_down }) }
}

// What a reader finds at `place`, counting from 1, if the pile is folded with its top sheet outside
// and read as a booklet that's bound on the side `binding`. This follows the paper, and knows
// nothing of page numbers, so it can judge `printed_sheet`.
pub fn folded_page(
  page_count: PageCount,
  settings: Settings,
  binding: Binding,
  place: Int,
) -> Mark {
  require 1 <= place <= padded_count(page_count)

  // The reader goes down through the pile to the center fold, and then comes back up.
  (leaf, sheets) = ((place - 1) / 2, sheet_count(page_count))
  is_first_half = leaf < sheets
  sheet =
    printed_sheet(page_count, settings, if is_first_half { leaf } else { 2 * sheets - 1 - leaf })
  is_first_of_leaf = place % 2 == 1
  sheet.at(match (binding, is_first_half, is_first_of_leaf) {
    (:left, true, true) | (:right, false, false) => :front_right
    (:left, true, false) | (:right, false, true) => :back_left
    (:left, false, true) | (:right, true, false) => :back_right
    (:left, false, false) | (:right, true, true) => :front_left
  })
}

// What the author meant a reader to find at `place`.
pub fn intended_page(page_count: PageCount, place: Int) -> Mark {
  require place >= 1

  if place <= page_count { :page(Page { number: place }) } else { :blank }
}

pub proof fn proper_settings_read_in_order(page_count: PageCount, binding: Binding, place: Int) {
  require 1 <= place <= padded_count(page_count)
  claim folded_page(page_count, proper_settings(binding), binding, place)
    == intended_page(page_count, place)
}
