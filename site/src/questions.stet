// The words of each question about a sheet that nothing explains, and who is asked which.
import ../../share/questioning
import ../../share/questioning { Misreading }
import ../../share/report { Report }

pub fn for_desk(report: Report) -> List<Text> {
  var questions = questioning.likely_misreadings(report).map(way => Text(about_misreading(way)))
  if questioning.may_have_empty_pages(report) { questions.push(about_empty_pages) }
  questions.append(about_document(report))
  questions.map(question => "Worth asking the customer first. {question}")
}

const go_ahead = "If you have it right, go ahead."

// The form doesn't ask about empty pages, since it always says what to do about them.
pub fn for_form(report: Report) -> List<Text> {
  var questions = List<Text>()
  if questioning.likely_misreadings(report).first() is some(way) {
    questions.push("{about_misreading(way)} {go_ahead}")
  }

  for question in about_document(report) {
    questions.push(if report.problem() is none { "{question} {go_ahead}" } else { question })
  }

  questions
}

table about_misreading(misreading: Misreading) -> Str {
  :held_upside_down                => "Could the sheet have been held upside down? The side that was facing up should read upright."
  :back_read_first                 => "Could the front and the back have been swapped? The front is the side that was facing up on the pile."
  :back_read_first_and_upside_down => "Could the front and the back have been swapped? Turn the sheet over from top to bottom, and see if that side was the one facing up."
}

const about_empty_pages = "Does the document have empty pages? If so, every empty position should be “Can't tell”, since “Blank” means only the padding at the end."

// What to ask if another numbering or page count would account for the sheet.
fn about_document(report: Report) -> List<Text> {
  var questions = List<Text>()
  if any_of(questioning.likely_unnumbered_counts(report), "unnumbered page") is some(counts) {
    questions.push(
      "Does the numbering start later? The sheet would fit a document with {counts} at the start."
    )
  }

  if any_of(questioning.likely_page_counts(report), "page") is some(counts) {
    questions.push("Is the page count right? The sheet would fit a document of {counts}.")
  }

  questions
}

// Gives words such as "6, 7 or 8 pages", or none if there's nothing to list.
fn any_of(counts: [Int], noun: Str) -> Text? {
  last = (try counts.last()).with_noun(noun, "{noun}s")
  others = counts[..counts.size - 1].map(count => count.with_commas())
  if others.is_empty() { last } else { "{others.join(", ")} or {last}" }
}
