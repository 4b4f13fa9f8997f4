// What the form and the desk's page ask about a sheet that nothing explains.
import test_tabs { BrowserTab, css }
import server/scenarios
import ../share/printing
import ../share/printing { Settings }
import ../share/report { Mark, PageCount, Position, Report, Sheet }
import ./account { joined }
import ./cases
import ./helpers { agent, correct_report, draft, engineer, escalate, file_of, open_case }
import ./main { play }
import ./page_helpers { agents_view, drawn, enter_numbering, enter_sheet, fill_in }

with scenarios, test_tabs

const back_read_first = "Could the front and the back have been swapped? The front is the side that was facing up on the pile."
const back_read_first_and_upside_down = "Could the front and the back have been swapped? Turn the sheet over from top to bottom, and see if that side was the one facing up."
const empty_pages = "Does the document have empty pages? If so, every empty position should be “Can't tell”, since “Blank” means only the padding at the end."
const starts_two_later = "Does the numbering start later? The sheet would fit a document with 2 unnumbered pages at the start."

fn count_question(counts: Str) -> Text {
  "Is the page count right? The sheet would fit a document of {counts} pages."
}

fn desk_questions(tab: BrowserTab) -> List<Text> {
  tab.texts(css("[aria-label=Explanations] .alert"))
    .map(text => text.replace("Worth asking the customer first. ", ""))
}

// ## Who is asked what

test "the form asks about one way of holding a sheet, and the desk about each and empty pages" {
  play(() => {
    (sheet, on_form, at_desk): (Str, List<Text>, List<Text>) = each(
      ("2 7 ? ?", [back_read_first], [back_read_first, back_read_first_and_upside_down]),
      ("8 1 - -", [], [empty_pages]),
    )
    home = joined("ann").open_tab("/report")
    fill_in(home, "8", sheet)
    expect home.texts(css(".alert")) == on_form.map(it => "{it} If you have it right, go ahead.")
    home.click("Send report")
    expect agent("mika").open_tab("/cases/1001").texts(css(".alert"))
      == at_desk.map(it => "Worth asking the customer first. {it}")
  })
}

test "the desk gets just the questions that have something to list" {
  play(() => {
    (held, empty) =
      ("Could the sheet have been held upside down?", "Does the document have empty pages?")
    (sheet, page_count, numbering, expected): (Str, Int, Str, List<Text>) = each(
      ("N F N N", 10, "2/2/1", [count_question("8 or 12")]),
      ("Fv Bv Nv Nv", 16, "2/2/1", [held]),
      ("B F - -", 16, "2/2/1", [empty]),
      ("6 3 4 5", 9, "0/0/1", [starts_two_later, count_question("6, 7 or 8")]),
      ("- 1 2 7", 8, "0/0/1", [empty, count_question("7")]),
      ("8 1 1 7", 8, "0/0/1", []),
    )
    tab = agents_view(sheet, page_count: page_count, numbering: numbering)
    asked = desk_questions(tab)
    expect asked.size == expected.size
      and every i, question in expected { asked[i].starts_with(question) }
    expect tab.count(css(".match")) == 0 and tab.is_visible("Pass to engineers")
  })
}

test "the form asks both questions, beside one about how the sheet was held" {
  play(() => {
    tab = joined("ann").open_tab("/report")
    fill_in(tab, "9", "6 3 4 5")
    expect tab.texts(css(".alert")) == [starts_two_later, count_question("6, 7 or 8")].map(
      question => "{question} If you have it right, go ahead."
    )
    fill_in(tab, "8", "2 ? ? ?")
    expect tab.texts(css(".alert")).map(text => Text(text.cut('?').0))
      == ["Could the front and the back have been swapped", "Does the numbering start later"]
  })
}

test "the form asks of a report that would be refused too, but doesn't say to go ahead" {
  play(() => {
    tab = joined("ann").open_tab("/report")
    (page_count, sheet, question) =
      each(("16", "14 F N 13", Text(starts_two_later)), ("7", "8 1 2 7", count_question("8")))
    fill_in(tab, page_count, sheet)
    expect tab.texts(css(".alert")) == [question]
  })
}

// ## How the sheet was held

test "a sheet that was read back first is a question, and not a match" {
  play(() => {
    tab = agents_view("2 7 8 1")
    expect tab.has_text(css(".alert"), "front and the back have been swapped")
    expect tab.count(css(".match")) == 0
  })
}

test "the form asks about a sheet that seems to be held the wrong way" {
  play(() => {
    tab = joined("ann").open_tab("/report")
    fill_in(tab, "8", "1v 8v 7v 2v")
    expect tab.has_text(css(".alert"), "held upside down")
    enter_sheet(tab, "8 1 2 7")
    expect tab.count(css(".alert")) == 0
  })
}

// The form says to hold the front upright, so someone who takes the back of "8 1 7v 2v" for its
// front also turns the sheet around.
test "the form asks about a long-edge sheet that was read back first" {
  play(() => {
    tab = joined("ann").open_tab("/report")
    fill_in(tab, "8", "2 7 1v 8v")
    expect tab.texts(css(".alert")).any(text => text.contains("the back have been swapped"))
  })
}

// ## Empty pages

fn asks_about_empty_pages(tab: BrowserTab) -> Bool {
  tab.texts(css(".alert")).any(text => text.contains("Does the document have empty pages?"))
}

test "a booklet with nothing inside its cover gets a question, and still isn't explained" {
  play(() => {
    (ann, mika) = (joined("ann"), agent("mika"))
    number = open_case(ann, sheet: "8 1 - -")
    tab = mika.open_tab("/cases/{number}")
    expect tab.texts(css(".verdict")) == ["None of the 8 combinations explains this sheet"]
    expect asks_about_empty_pages(tab)
    expect not tab.is_visible("Draft this diagnosis")
    for used in printing.combinations {
      expect draft(mika, number, used: used) fails e and e.message.contains("doesn't reproduce")
    }

    escalate(mika, number)
    expect asks_about_empty_pages(engineer("kenji").open_tab("/cases/{number}"))

    correct_report(ann, number, sheet: "8 1 ? ?")
    tab.reload()
    expect tab.count(css(".match")) == 2 and not asks_about_empty_pages(tab)
  })
}

test "empty pages are only asked about if they would account for the sheet" {
  play(() => {
    (sheet, page_count, matches, is_asked) = each(
      ("- 1 - 7", 7, 0, true),
      ("- 1 2 7", 7, 1, false),
      ("8 1 1 -", 8, 0, false),
      ("- - - -", 8, 0, false),
    )
    tab = agents_view(sheet, page_count: page_count)
    expect (tab.count(css(".match")), asks_about_empty_pages(tab)) == (matches, is_asked)
  })
}

// Page 1 may be empty, or this may be the sheet "- ? - 2v" turned half around.
test "the question about empty pages comes beside one about how the sheet was held" {
  play(() => {
    tab = agents_view("? - 2 -", page_count: 5)
    expect asks_about_empty_pages(tab)
    expect tab.texts(css(".alert")).any(text => text.contains("held upside down"))
  })
}

// What's seen of a page that may have nothing on it.
fn as_seen(printed: Mark, is_empty: Bool) -> Mark {
  if is_empty { :blank } else { printed }
}

test "whichever of its pages are empty, a sheet that the settings printed gets a match or a question" (
  page_count: PageCount,
  used: Settings,
  are_empty: (Bool, Bool, Bool, Bool),
) {
  printed = printing.top_sheet(page_count, used)
  sheet = Sheet {
    front_left: as_seen(printed.front_left, are_empty.0),
    front_right: as_seen(printed.front_right, are_empty.1),
    back_left: as_seen(printed.back_left, are_empty.2),
    back_right: as_seen(printed.back_right, are_empty.3),
  }

  // With no page number at all, there's nothing to go on.
  if Position.all.all(position => sheet.at(position) is :blank) { return }
  play(() => {
    report = Report { printer: "Kiri L420", page_count, binding: :left, sheet }
    tab = agent("mika").open_tab("/cases/{joined("ann").send(Server.cases.open(report))}")
    expect (tab.count(css(".match")) == 0) == asks_about_empty_pages(tab)
  })
}

// ## The numbering

test "a numbering that starts later is asked about, and correcting it brings the case back" {
  play(() => {
    (ann, mika) = (joined("ann"), agent("mika"))
    home = ann.open_tab("/report")
    fill_in(home, "16", "14 ? ? 13")
    expect home.texts(css(".alert")) == ["{starts_two_later} If you have it right, go ahead."]
    home.click("Send report")

    desk = mika.open_tab("/cases/1001")
    expect desk_questions(desk) == [starts_two_later] and desk.count(css(".match")) == 0
    escalate(mika, 1001)
    expect desk_questions(engineer("kenji").open_tab("/cases/1001")) == [starts_two_later]

    home.click("Correct the report")
    expect home.has_text(css(".alert"), starts_two_later)
    enter_numbering(home, "2/0/1")
    expect home.count(css(".alert")) == 0
    home.click("Save correction")
    expect home.texts(css(".detail")) == ["Unnumbered at the start: 0 → 2"]
    expect drawn(home, ".proper") == "14 F N 13" and file_of(ann, 1001).status is :open
    desk.reload()
    expect desk.count(css(".match")) == 1 and desk_questions(desk).is_empty()
  })
}
