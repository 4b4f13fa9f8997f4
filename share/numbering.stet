// Which of a document's pages have a number printed on them, and what it is. A page's *ordinal* is
// where it comes in the document, counting from 1, whatever is printed on it.
import ./report { Mark, Page, PageCount, PageNumber, Sheet, WayUp }

pub type UnnumberedCount = Int where 0 <= it <= 2_000, "Enter a number of pages from 0 to 2,000."

// The pages between the unnumbered ones count up by one.
pub data Numbering {
  unnumbered_at_start: UnnumberedCount = 0,
  unnumbered_at_end: UnnumberedCount = 0,
  first_number: PageNumber = 1,
}

// Every page has its ordinal printed on it.
pub const usual_numbering = Numbering {}

// Says why a document of this length can't be numbered so, or gives none if it can.
pub fn Numbering.problem(self, page_count: PageCount) -> Text? {
  unnumbered = @unnumbered_count()
  if unnumbered > page_count {
    return "There can't be {unnumbered} unnumbered pages, since the document has only {page_count}."
  }

  if @last_number(page_count) > 2_000 {
    return "The last page number would be {@last_number(page_count).with_commas()}, and they can only go up to 2,000."
  }

  none
}

pub fn Numbering.unnumbered_count(self) -> Int { @unnumbered_at_start + @unnumbered_at_end }

// This is less than the first number if no page has one.
fn Numbering.last_number(self, page_count: PageCount) -> Int {
  @first_number + page_count - @unnumbered_count() - 1
}

pub fn Numbering.prints(self, page_count: PageCount, number: PageNumber) -> Bool {
  @first_number <= number <= @last_number(page_count)
}

// The number that's printed on a page, if it has one.
pub fn Numbering.number_on(self, page_count: PageCount, ordinal: PageNumber) -> Int? {
  if ordinal <= @unnumbered_at_start or ordinal > page_count - @unnumbered_at_end { return none }
  @first_number + ordinal - @unnumbered_at_start - 1
}

// What someone would see of a simulated page: its printed number, or else which cover it is, or
// else that it has no number.
pub fn Numbering.label(self, page_count: PageCount, simulated: Mark) -> Mark {
  require @problem(page_count) is none

  :page(Page { number: ordinal, is_upside_down }) = simulated else return simulated
  match @number_on(page_count, ordinal) {
    some(number) => :page(Page { number, is_upside_down })
    none if ordinal == 1 => :front_cover(WayUp { is_upside_down })
    none if ordinal == page_count => :back_cover(WayUp { is_upside_down })
    none => :no_number(WayUp { is_upside_down })
  }
}

pub fn Numbering.label_sheet(self, page_count: PageCount, simulated: Sheet) -> Sheet {
  require @problem(page_count) is none

  Sheet {
    front_left: @label(page_count, simulated.front_left),
    front_right: @label(page_count, simulated.front_right),
    back_left: @label(page_count, simulated.back_left),
    back_right: @label(page_count, simulated.back_right),
  }
}

// Says which numbers are printed, in words that can follow "since".
pub fn Numbering.describe(self, page_count: PageCount) -> Text {
  last = @last_number(page_count)
  if last < @first_number { return "no page has a number" }
  if last == @first_number { return "the only number is {last}" }
  "the numbers run from {@first_number} to {last}"
}
