// Proves what the simulation prints under the wrong settings too, since an explanation is only as
// good as that. Nothing calls these functions.
import ./printing { Settings, padded_count, printed_sheet, sheet_count }
import ./report { Mark, Page, PageCount, Position, Sheet }

// ## What each wrong setting does
// `printing.proper_settings_read_in_order` fixes the proper pile, and these three fix the others.

pub proof fn other_binding_swaps_left_and_right(count: PageCount, settings: Settings, depth: Int) {
  require 0 <= depth < sheet_count(count)

  spec left_bound = printed_sheet(count, Settings { ..settings, binding: :left }, depth)
  claim printed_sheet(count, Settings { ..settings, binding: :right }, depth) == Sheet {
    front_left: left_bound.front_right,
    front_right: left_bound.front_left,
    back_left: left_bound.back_right,
    back_right: left_bound.back_left,
  }
}

pub proof fn long_edge_turns_the_back(count: PageCount, settings: Settings, depth: Int) {
  require 0 <= depth < sheet_count(count)

  spec upright = printed_sheet(count, Settings { ..settings, flip_edge: :short_edge }, depth)
  claim printed_sheet(count, Settings { ..settings, flip_edge: :long_edge }, depth) == Sheet {
    ..upright,
    back_left: upside_down(upright.back_right),
    back_right: upside_down(upright.back_left),
  }
}

spec fn upside_down(mark: Mark) -> Mark {
  if mark is :page(page) { :page(Page { ..page, is_upside_down: true }) } else { mark }
}

pub proof fn center_on_top_reverses_the_pile(count: PageCount, settings: Settings, depth: Int) {
  require 0 <= depth < sheet_count(count)
  claim printed_sheet(count, Settings { ..settings, stacking: :center_on_top }, depth)
    == printed_sheet(
      count,
      Settings { ..settings, stacking: :cover_on_top },
      sheet_count(count) - 1 - depth,
    )
}

// ## What no setting does

// The number of the page at one position of the pile, or none if there isn't a page there.
spec fn number_at(count: PageCount, settings: Settings, depth: Int, position: Position) -> Int? {
  require 0 <= depth < sheet_count(count)

  if printed_sheet(count, settings, depth).at(position) is :page(page) { page.number } else { none }
}

pub proof fn no_page_is_lost(count: PageCount, settings: Settings, number: Int) {
  require 1 <= number <= count
  claim any depth in 0..sheet_count(count) {
    any position: Position { number_at(count, settings, depth, position) == number }
  }

  // The page is on its leaf's sheet, counted from one end of the pile or the other.
  (leaf, sheets) = ((number - 1) / 2, sheet_count(count))
  outside = min(leaf, 2 * sheets - 1 - leaf)
  found = if settings.stacking is :cover_on_top { outside } else { sheets - 1 - outside }
  prove any position: Position { number_at(count, settings, found, position) == number }
}

pub proof fn no_page_is_printed_twice(
  count: PageCount,
  settings: Settings,
  one: (Int, Position),
  other: (Int, Position),
) {
  require 0 <= one.0 < sheet_count(count), 0 <= other.0 < sheet_count(count), one != other
  claim if number_at(count, settings, one.0, one.1) is some(number) {
    number_at(count, settings, other.0, other.1) != number
  }
}

pub proof fn nothing_else_is_printed(count: PageCount, settings: Settings, depth: Int) {
  require 0 <= depth < sheet_count(count)
  claim every position: Position {
    match printed_sheet(count, settings, depth).at(position) {
      :page(page) => page.number <= count
      :blank => true
      else => false
    }
  }
}

pub proof fn the_only_blanks_are_the_padding(count: PageCount, settings: Settings) {
  claim blanks_above(count, settings, sheet_count(count)) == padded_count(count) - count

  blanks_so_far(count, settings, sheet_count(count))
}

// How many blanks there are on the top `sheets` sheets.
spec fn blanks_above(count: PageCount, settings: Settings, sheets: Int) -> Int {
  require 0 <= sheets <= sheet_count(count)

  if sheets == 0 { return 0 }
  sheet = printed_sheet(count, settings, sheets - 1)
  blanks_above(count, settings, sheets - 1)
    + [sheet.front_left, sheet.front_right, sheet.back_left, sheet.back_right].count(
      mark => mark is :blank
    )
}

// Going in from the cover, each sheet takes two of the blanks, and the center one takes the rest.
proof fn blanks_so_far(count: PageCount, settings: Settings, sheets: Int) {
  require 0 <= sheets <= sheet_count(count)

  spec padding = padded_count(count) - count
  spec sheets_below = sheet_count(count) - sheets
  claim blanks_above(count, settings, sheets) == match settings.stacking {
    :cover_on_top => if sheets_below == 0 { padding } else { min(padding, 2 * sheets) }
    :center_on_top => if sheets == 0 { 0 } else { max(0, padding - 2 * sheets_below) }
  }

  if sheets > 0 { blanks_so_far(count, settings, sheets - 1) }
}
