import test_tabs { BrowserTab, css }
import server/scenarios
import ../share/printing
import ../share/printing { Settings }
import ../share/report { Mark, PageCount, Position, Report, Sheet }
import ./account { joined }
import ./cases
import ./helpers { agent, correct_report, draft, engineer, escalate, open_case }
import ./main { play }
import ./page_helpers { agents_view }

with scenarios, test_tabs

test "the one match is drawn, with its advice and how it reads when folded" {
  play(() => {
    tab = agents_view("6 3 5v ?", page_count: 7, binding: :right)
    expect tab.texts(css(".verdict")) == ["1 of the 8 combinations explains this sheet"]
    expect tab.texts(css(".match .sheet .page")) == ["6", "3", "5 upside down", "4 upside down"]
    expect tab.texts(css(".match .badge.warning")) == ["Left binding", "Long edge", "Center on top"]
    expect tab.texts(css(".advice")) == [
      "Set binding side to “Right binding”. Set flip edge to “Short edge”. Set stacking order to “Cover on top”.",
    ]
    expect tab.texts(css(".reading .page")) == [
      "6", "4 upside down", "blank", "2 upside down", "7 upside down", "1", "5 upside down", "3",
    ]
    expect tab.is_visible("7 ruled out")
  })
}

test "with several matches, the agent is told what to ask" {
  play(() => {
    tab = agents_view("16 1 ? ?", page_count: 16)
    expect tab.texts(css(".verdict")) == ["2 of the 8 combinations explain this sheet"]
    expect tab.is_visible("To narrow it down, ask the customer about: back left, back right.")
    expect tab.texts(css(".advice"))
      == ["No setting has to change.", "Set flip edge to “Short edge”."]
    expect tab.texts(css(".reading small")) == ["and 4 more", "and 4 more"]
  })
}

test "with no match, the nearest miss comes first, and its wrong page is ringed" {
  play(() => {
    tab = agents_view("3 6 5 3")
    expect tab.texts(css(".verdict")) == ["None of the 8 combinations explains this sheet"]
    expect tab.count(css(".match")) == 0 and tab.count(css(".misses li")) == 8
    expect tab.texts(css(".misses li:first-child .badge"))
      == ["Right binding", "Short edge", "Center on top"]
    expect tab.texts(css(".misses li:first-child .flagged")) == ["4"]
    expect tab.texts(css(".reason"))[..3]
      == ["Differs at back right", "Differs at back left, back right", "Differs everywhere"]
  })
}

test "a sheet that was read back first is a question, and not a match" {
  play(() => {
    tab = agents_view("2 7 8 1")
    expect tab.has_text(css(".alert"), "front and the back have been swapped")
    expect tab.count(css(".match")) == 0
  })
}

test "the simulator opens on a match's whole pile, and follows its controls" {
  play(() => {
    tab = agents_view("6 3 5v 4v", page_count: 7, binding: :right)
    tab.click("See the whole pile")
    expect tab.texts(css(".pile .page")) == [
      "6", "3", "5 upside down", "4 upside down", "blank", "1", "7 upside down", "2 upside down",
    ]
    expect tab.texts(css(".reading .page"))[..2] == ["6", "4 upside down"]
    tab.type("Binding side", "Right binding")
    tab.type("Flip edge", "Short edge")
    tab.type("Stacking order", "Cover on top")
    expect tab.texts(css(".reading .page")) == ["1", "2", "3", "4", "5", "6", "7", "blank"]
    tab.type("Pages", "2000")
    expect tab.texts(css(".pile .page"))[..4] == ["1", "2000", "1999", "2"]
      and tab.is_visible("and 488 more")
    tab.type("Pages", "0")
    expect tab.is_visible("Enter a page count from 1 to 2,000.")
  })
}

const empty_pages_question = "Does the document have empty pages?"

fn asks_about_empty_pages(tab: BrowserTab) -> Bool {
  tab.texts(css(".alert")).any(text => text.contains(empty_pages_question))
}

test "a booklet with nothing inside its cover gets a question, and still isn't explained" {
  play(() => {
    (ann, mika) = (joined("ann"), agent("mika"))
    number = open_case(ann, sheet: "8 1 - -")
    tab = mika.open_tab("/cases/{number}")
    expect tab.texts(css(".verdict")) == ["None of the 8 combinations explains this sheet"]
    expect asks_about_empty_pages(tab)
    expect not tab.is_visible("Draft this diagnosis")
    for used in printing.combinations {
      expect draft(mika, number, used: used) fails e and e.message.contains("doesn't reproduce")
    }

    escalate(mika, number)
    expect asks_about_empty_pages(engineer("kenji").open_tab("/cases/{number}"))

    correct_report(ann, number, sheet: "8 1 ? ?")
    tab.reload()
    expect tab.count(css(".match")) == 2 and not asks_about_empty_pages(tab)
  })
}

test "empty pages are only asked about if they would account for the sheet" {
  play(() => {
    (sheet, page_count, matches, is_asked) = each(
      ("- 1 - 7", 7, 0, true),
      ("- 1 2 7", 7, 1, false),
      ("8 1 1 -", 8, 0, false),
      ("- - - -", 8, 0, false),
    )
    tab = agents_view(sheet, page_count: page_count)
    expect (tab.count(css(".match")), asks_about_empty_pages(tab)) == (matches, is_asked)
  })
}

// Page 1 may be empty, or this may be the sheet "- ? - 2v" turned half around.
test "the question about empty pages comes beside one about how the sheet was held" {
  play(() => {
    tab = agents_view("? - 2 -", page_count: 5)
    expect asks_about_empty_pages(tab)
    expect tab.texts(css(".alert")).any(text => text.contains("held upside down"))
  })
}

// What's seen of a page that may have nothing on it.
fn as_seen(printed: Mark, is_empty: Bool) -> Mark {
  if is_empty { :blank } else { printed }
}

test "whichever of its pages are empty, a sheet that the settings printed gets a match or a question" (
  page_count: PageCount,
  used: Settings,
  are_empty: (Bool, Bool, Bool, Bool),
) {
  printed = printing.top_sheet(page_count, used)
  sheet = Sheet {
    front_left: as_seen(printed.front_left, are_empty.0),
    front_right: as_seen(printed.front_right, are_empty.1),
    back_left: as_seen(printed.back_left, are_empty.2),
    back_right: as_seen(printed.back_right, are_empty.3),
  }

  // With no page number at all, there's nothing to go on.
  if Position.all.all(position => sheet.at(position) is :blank) { return }
  play(() => {
    report = Report { printer: "Kiri L420", page_count, binding: :left, sheet }
    tab = agent("mika").open_tab("/cases/{joined("ann").send(Server.cases.open(report))}")
    expect (tab.count(css(".match")) == 0) == asks_about_empty_pages(tab)
  })
}
