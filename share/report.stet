// What a customer reports: the booklet that they wanted, and what they found on the top sheet.
import ./numbering { Numbering }

pub type PageCount = Int where 1 <= it <= 2_000, "Enter a page count from 1 to 2,000."
pub type PageNumber = Int where 1 <= it <= 2_000, "Enter a page number from 1 to 2,000."

pub type PrinterModel = Text
  where not it.is_blank() and it.char_count() <= 60, "Enter the model, in up to 60 characters."

// The side that the spine is on, as the reader looks at the cover.
pub type Binding = left | right

// The front is the side that faces up on the pile. The back is seen by turning the sheet over from
// side to side, like the page of a book.
pub table Position | label: Str {
  front_left       | "Front left"
  front_right      | "Front right"
  back_left        | "Back left"
  back_right       | "Back right"
}

pub data Page { number: PageNumber, is_upside_down: Bool = false }
pub data WayUp { is_upside_down: Bool = false }

// What's at one position. It's unknown if the customer can't tell, as when a numbered page doesn't
// show its number.
pub type Mark =
  | page(Page)
  | blank
  | unknown
  | front_cover(WayUp)
  | back_cover(WayUp)
  | no_number(WayUp)

pub fn Mark.is_upside_down(self) -> Bool {
  match self {
    :page(page) => page.is_upside_down
    :front_cover(way) | :back_cover(way) | :no_number(way) => way.is_upside_down
    :blank | :unknown => false
  }
}

pub data Sheet { front_left: Mark, front_right: Mark, back_left: Mark, back_right: Mark }

pub fn Sheet.at(self, position: Position) -> Mark {
  match position {
    :front_left => @front_left
    :front_right => @front_right
    :back_left => @back_left
    :back_right => @back_right
  }
}

// The page numbers in `sheet` are the printed ones, and `page_count` includes the unnumbered pages.
pub data Report {
  printer: PrinterModel,
  page_count: PageCount,
  binding: Binding,
  sheet: Sheet,
  numbering: Numbering = Numbering {},
}

// Whether two reports differ in the printer's model at most, so that advice for one suits the
// other.
pub fn Report.is_same_booklet(self, other: Report) -> Bool {
  Report { ..self, printer: other.printer } == other
}

// Says why the desk can't take this report, or gives none if it can.
pub fn Report.problem(self) -> Text? {
  spec says_something = any position: Position { @sheet.at(position) is not :unknown }
  spec numbered = @page_count - @numbering.unnumbered_at_start - @numbering.unnumbered_at_end
  spec is_numbered_properly = numbered >= 0 and @numbering.first_number + numbered - 1 <= 2_000
  spec is_all_printed = every position: Position {
    match @sheet.at(position) {
      :page(page) => 0 <= page.number - @numbering.first_number < numbered
      :no_number(_) => numbered < @page_count
      else => true
    }
  }

  claim (result is none) == (says_something and is_numbered_properly and is_all_printed)

  if @numbering.problem(@page_count) is some(problem) { return problem }
  if Position.all.all(position => @sheet.at(position) is :unknown) {
    return "Tell us what's in at least one of the four positions."
  }

  for position in Position.all {
    if @sheet.at(position) is :page(page) and not @numbering.prints(@page_count, page.number) {
      return "{position.label} can't be page {page.number}, since {@numbering.describe(@page_count)}."
    }

    if @sheet.at(position) is :no_number(_) and @numbering.unnumbered_count() == 0 {
      return "{position.label} can't be “No number”, since every page has one. If some don't, say how many."
    }
  }

  none
}
