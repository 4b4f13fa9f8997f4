// Scenes about booklets that have unnumbered pages, or whose numbers don't start at 1.
import test_tabs { BrowserTab, css }
import server/scenarios
import ./account { joined }
import ./helpers { agent, correct_report, engineer, escalate, file_of, open_case }
import ./main { play }
import ./page_helpers { agents_view, drawn, enter_numbering, fill_in, matched_settings }

with scenarios, test_tabs

test "every simulated page shows its number, or else its cover, or else that it has none" {
  play(() => {
    tab = agents_view("B F Nv Nv", page_count: 16, numbering: "2/2/1")
    expect matched_settings(tab) == "Left binding, Long edge, Cover on top"
    expect tab.texts(css(".numbers"))
      == ["With 2 unnumbered pages at the start and 2 at the end, the numbers run from 1 to 12."]
    expect drawn(tab, ".reported") == "B F Nv Nv" and drawn(tab, ".proper") == "B F N N"
    expect drawn(tab, ".match .sheet") == "B F Nv Nv"
    expect drawn(tab, ".reading") == "F Nv 1 11v 3 9v 5 7v 6v 8 4v 10"
    tab.click("7 ruled out")
    expect drawn(tab, ".misses li:nth-child(1)") == "B F N N"
    expect drawn(tab, ".misses li:nth-child(3)") == "8 5 6 7"
  })
}

test "a reported sheet is drawn as it was entered, even if its covers have numbers" {
  play(() => {
    tab = agents_view("B F 2 15", page_count: 16)
    expect tab.count(css(".match")) == 1
    expect tab.texts(css(".numbers")) == ["With every page numbered, the numbers run from 1 to 16."]
    expect drawn(tab, ".reported") == "B F 2 15" and drawn(tab, ".proper") == "16 1 2 15"
    tab.visit("/desk")
    expect drawn(tab, ".thumbnail") == "B F 2 15"
  })
}

test "a case's link opens the simulator with its numbering" {
  play(() => {
    (sheet, numbering, pile) = each(
      ("8 5 6 7", "2/2/1", "8 5 6 7 10 3 4 9 12 1 2 11 B F N N"),
      ("107 104 105 106", "3/1/101", "107 104 105 106 109 102 103 108 111 N 101 110 B F N 112"),
    )
    tab = agents_view(sheet, page_count: 16, numbering: numbering)
    expect matched_settings(tab) == "Left binding, Short edge, Center on top"
    tab.click("See the whole pile")
    expect drawn(tab, ".pile") == pile
  })
}

test "the simulator follows its numbering, and says why one is impossible" {
  play(() => {
    tab = agent("mika").open_tab("/simulator?pages=7")
    tab.type("Unnumbered at the start", "2")
    tab.type("Unnumbered at the end", "1")
    tab.type("First number printed", "1997")
    expect drawn(tab, ".reading") == "F N 1997 1998 1999 2000 B -"
    (field, value, problem) = each(
      ("First number printed", "1998", "would be 2,001"),
      ("First number printed", "0", "a first number from 1"),
      ("Unnumbered at the end", "6", "can't be 8 unnumbered pages"),
      ("Unnumbered at the start", "-1", "from 0 to 2,000 unnumbered pages"),
    )
    tab.type(field, value)
    expect tab.has_text(css(".alert"), problem) and tab.count(css(".page")) == 0
  })
}

test "a back that's upside down only needs the flip edge changed" {
  play(() => {
    tab = agents_view("B F Nv Nv", page_count: 16, numbering: "2/2/1")
    tab.click("Draft this diagnosis")
    expect tab.texts(css(".changed small")) == ["Flip edge"]
    expect not tab.screen().contains("insert")
  })
}

test "a sheet with its covers in place is called right" {
  play(() => {
    tab = agents_view("B F N N", page_count: 16, numbering: "2/2/1")
    expect matched_settings(tab) == "Left binding, Short edge, Cover on top"
    tab.click("Draft this diagnosis")
    expect tab.texts(css(".headline")) == ["Your top sheet is as it should be"]
  })
}

test "a sheet with no numbers or covers could be bound on either side, so it isn't called right" {
  play(() => {
    tab = agents_view("N N N N", page_count: 16, numbering: "2/2/1")
    expect matched_settings(tab)
      == "Left binding, Short edge, Cover on top, Right binding, Short edge, Cover on top"
    expect tab.is_visible("To narrow it down, ask the customer about: front left, front right.")
    (nth, headline) =
      each((1, "Check these settings, and print again"), (2, "Change 1 setting, and print again"))
    tab.click(css(".match:nth-of-type({nth}) button"))
    expect tab.texts(css(".headline")) == [headline]
  })
}

test "a diagnosis says how to bring a back cover outside, even if the sheet is right" {
  play(() => {
    (page_count, sheet, advice) = each(
      (
        10,
        "- F N -",
        "2 blanks will follow the back cover. To bring it to the outside, insert 2 empty pages earlier in the document.",
      ),
      (
        11,
        "- F N B",
        "1 blank will follow the back cover. To bring it to the outside, insert 1 empty page earlier in the document.",
      ),
    )
    ann = joined("ann")
    number = open_case(ann, sheet, page_count: page_count, numbering: "2/2/1")
    desk = agent("mika").open_tab("/cases/{number}")
    desk.click("Draft this diagnosis")
    expect desk.count(css(".match")) == 1 and desk.texts(css(".draft .back-cover")) == [advice]
    desk.click("Send diagnosis")
    home = ann.open_tab("/cases/{number}")
    expect home.texts(css(".headline")) == ["Your top sheet is as it should be"]
    expect home.texts(css(".answer .back-cover")) == [advice]

    // The history keeps what was said of the report that it was sent for.
    correct_report(ann, number, numbering: "2/0/1")
    home.reload()
    expect home.texts(css(".detail"))
      == ["No setting has to change.", advice, "Unnumbered at the end: 2 → 0"]
  })
}

test "it says so beside a change of settings, and only if there are unnumbered pages at the end" {
  play(() => {
    (numbering, is_said) = each(("2/1/1", true), ("2/0/1", false))
    tab = agents_view("- F - Nv", page_count: 9, numbering: numbering)
    tab.click("Draft this diagnosis")
    expect tab.texts(css(".changed small")) == ["Flip edge"]
    expect tab.screen().contains("insert 3 empty pages") == is_said
  })
}

fn desk_questions(tab: BrowserTab) -> List<Text> {
  tab.texts(css("[aria-label=Explanations] .alert"))
    .map(text => text.replace("Worth asking the customer first. ", ""))
}

const starts_two_later = "Does the numbering start later? The sheet would fit a document with 2 unnumbered pages at the start."

fn count_question(counts: Str) -> Text {
  "Is the page count right? The sheet would fit a document of {counts} pages."
}

test "a numbering that starts later is asked about, and correcting it brings the case back" {
  play(() => {
    (ann, mika) = (joined("ann"), agent("mika"))
    home = ann.open_tab("/report")
    fill_in(home, "16", "14 ? ? 13")
    expect home.texts(css(".alert")) == ["{starts_two_later} If you have it right, go ahead."]
    home.click("Send report")

    desk = mika.open_tab("/cases/1001")
    expect desk_questions(desk) == [starts_two_later] and desk.count(css(".match")) == 0
    escalate(mika, 1001)
    expect desk_questions(engineer("kenji").open_tab("/cases/1001")) == [starts_two_later]

    home.click("Correct the report")
    expect home.has_text(css(".alert"), starts_two_later)
    enter_numbering(home, "2/0/1")
    expect home.count(css(".alert")) == 0
    home.click("Save correction")
    expect home.texts(css(".detail")) == ["Unnumbered at the start: 0 → 2"]
    expect drawn(home, ".proper") == "14 F N 13" and file_of(ann, 1001).status is :open
    desk.reload()
    expect desk.count(css(".match")) == 1 and desk_questions(desk).is_empty()
  })
}

test "the desk gets just the questions that have something to list" {
  play(() => {
    (held, empty) =
      ("Could the sheet have been held upside down?", "Does the document have empty pages?")
    (sheet, page_count, numbering, expected): (Str, Int, Str, List<Text>) = each(
      ("N F N N", 10, "2/2/1", [count_question("8 or 12")]),
      ("Fv Bv Nv Nv", 16, "2/2/1", [held]),
      ("B F - -", 16, "2/2/1", [empty]),
      ("6 3 4 5", 9, "0/0/1", [starts_two_later, count_question("6, 7 or 8")]),
      ("- 1 2 7", 8, "0/0/1", [empty, count_question("7")]),
      ("8 1 1 7", 8, "0/0/1", []),
    )
    tab = agents_view(sheet, page_count: page_count, numbering: numbering)
    asked = desk_questions(tab)
    expect asked.size == expected.size
      and every i, question in expected { asked[i].starts_with(question) }
    expect tab.count(css(".match")) == 0 and tab.is_visible("Pass to engineers")
  })
}

test "the form asks both questions, beside one about how the sheet was held" {
  play(() => {
    tab = joined("ann").open_tab("/report")
    fill_in(tab, "9", "6 3 4 5")
    expect tab.texts(css(".alert")) == [starts_two_later, count_question("6, 7 or 8")].map(
      question => "{question} If you have it right, go ahead."
    )
    fill_in(tab, "8", "2 ? ? ?")
    expect tab.texts(css(".alert")).map(text => Text(text.cut('?').0))
      == ["Could the front and the back have been swapped", "Does the numbering start later"]
  })
}

test "the form asks of a report that would be refused too, but doesn't say to go ahead" {
  play(() => {
    tab = joined("ann").open_tab("/report")
    (page_count, sheet, question) =
      each(("16", "14 F N 13", Text(starts_two_later)), ("7", "8 1 2 7", count_question("8")))
    fill_in(tab, page_count, sheet)
    expect tab.texts(css(".alert")) == [question]
  })
}
