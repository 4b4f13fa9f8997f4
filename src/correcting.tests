import calls { Edit }
import test_tabs { css }
import server/scenarios
import ../share/explaining
import ../share/report { report_of }
import ./account { joined }
import ./cases
import ./helpers { agent, correct_report, draft, file_of, long_edge, open_case, seen, send_draft }
import ./main { play }
import ./page_helpers { enter_numbering, enter_sheet }

with scenarios

test "a customer corrects a report twice, and the history says what changed" with test_tabs {
  play(() => {
    ann = joined("ann")
    number = open_case(ann, "8 1 7v 2v")
    tab = ann.open_tab("/cases/{number}")
    tab.click("Correct the report")
    expect tab.value("Back left page") == "7" and tab.is_checked("Back left is upside down")
    tab.type("Pages in the document", "7")
    tab.click("On the right")
    enter_sheet(tab, "- 1 7v 2v")
    tab.click("Save correction")
    expect tab.texts(css(".reported .page")) == ["blank", "1", "7 upside down", "2 upside down"]

    tab.click("Correct the report")
    tab.type("Printer model", "Kiri L460")
    enter_sheet(tab, "? 1 7 2v")
    tab.click("Save correction")
    expect tab.texts(css(".conversation .detail")) == [
      "Pages: 8 → 7",
      "Spine: left → right",
      "Front left: 8 → blank",
      "Printer: Kiri L420 → Kiri L460",
      "Front left: blank → can't tell",
      "Back left: 7 upside down → 7",
    ]
  })
}

test "the history says which parts of the numbering changed" with test_tabs {
  play(() => {
    ann = joined("ann")
    tab = ann.open_tab("/cases/{open_case(ann, "B F Nv Nv", numbering: "2/3/1")}")
    for numbering in ["2/3/5", "4/2/5"] {
      tab.click("Correct the report")
      enter_numbering(tab, numbering)
      tab.click("Save correction")
    }

    expect tab.texts(css(".conversation .detail")) == [
      "First number printed: 1 → 5",
      "Unnumbered at the start: 2 → 4",
      "Unnumbered at the end: 3 → 2",
    ]
  })
}

test "changing only the numbering withdraws a draft for good, though the match is the same" {
  play(() => {
    (ann, mika) = (joined("ann"), agent("mika"))
    number = open_case(ann, "B F Nv Nv", page_count: 16, numbering: "2/2/1")
    draft(mika, number)
    for numbering in ["2/2/3", "2/2/1"] {
      correct_report(ann, number, numbering: numbering)
      expect explaining.explanations(file_of(ann, number).report) == [long_edge]
      expect send_draft(mika, number) fails e and e.message.contains("was withdrawn")
    }
  })
}

test "a correction puts the case back with the agents, unless it changes nothing" {
  play(() => {
    (ann, mika) = (joined("ann"), agent("mika"))
    number = open_case(ann, "8 1 7v 2v")
    mika.send(Server.cases.ask(seen(mika, number), "Are you sure?"))
    expect correct_report(ann, number, sheet: "8 1 7v 2v") fails e
      and e.message.contains("Nothing in")
    expect file_of(ann, number).status is :waiting_for_customer
    correct_report(ann, number, sheet: "8 1 2 7")
    expect file_of(ann, number).status is :open
  })
}

test "a customer whose new print is the same as the old is told to write instead" with test_tabs {
  play(() => {
    (ann, mika) = (joined("ann"), agent("mika"))
    number = open_case(ann)
    draft(mika, number)
    send_draft(mika, number)
    tab = ann.open_tab("/cases/{number}")
    tab.click("Correct the report")
    tab.click("Save correction")
    expect tab.address() == "/cases/{number}/correct"
    expect tab.is_visible(
      "Nothing in the report has changed. If the sheet is still like this, say so in the case's conversation."
    )
  })
}

test "a correction is refused if it's impossible, out of date, a stranger's or too late" {
  play(() => {
    (ann, mika) = (joined("ann"), agent("mika"))
    number = open_case(ann, "8 1 7v 2v")
    expect correct_report(ann, number, sheet: "9 1 7v 2v") fails e
      and e.message.contains("can't be page 9")

    stale = Server.cases.correct(
      number,
      Edit.of(file_of(ann, number).report, report_of(8, :left, "8 1 ? ?")),
    )
    expect joined("bo").send(stale) fails e and e.kind is :not_found
    correct_report(mika, number, sheet: "8 1 2 7")
    expect ann.send(stale) fails e and e.code == "changed_elsewhere"

    ann.send(Server.cases.close(seen(ann, number)))
    expect correct_report(ann, number, sheet: "8 1 ? ?") fails e
      and e.message.contains("has been closed")
    expect file_of(ann, number).report == report_of(8, :left, "8 1 2 7")
  })
}
