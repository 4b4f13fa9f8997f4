// The fields of the report form, which the correction form shares. unsent_forms.tests has what
// becomes of them after a reload.
import calls { Edit }
import test_tabs { css, role }
import server/scenarios { wait }
import ../share/report { report_of }
import ./account { joined }
import ./cases
import ./helpers { file_of, open_case }
import ./main { play }
import ./page_helpers { enter_numbering, enter_sheet, fill_in, numbering_fields }

with scenarios, test_tabs

test "the form draws the sheet as it's typed, and saves just that" {
  play(() => {
    ann = joined("ann")
    tab = ann.open_tab("/")
    tab.click("Report a booklet")
    expect tab.is_visible("Back right page")
    fill_in(tab, "10", "1 - 2v ?", binding: :right)
    expect tab.texts(css(".page")) == ["1", "blank", "2 upside down", "?"]
    expect tab.texts(css(".upside-down b")) == ["2"]
    tab.click("Send report")
    expect tab.address() == "/cases/1001"
    expect ann.send(Server.cases.mine()).map(it => it.report) == [report_of(10, :right, "1 - 2v ?")]
  })
}

test "the form starts with the usual numbering, and shows which numbers result" {
  play(() => {
    tab = joined("ann").open_tab("/report")
    expect numbering_fields.map(field => tab.value(field)) == ["0", "0", "1"]
    expect tab.has_text(css(".about-count"), "The page count includes every unnumbered page")
    expect tab.has_text(
      css(".about-numbers"),
      "For a numbered page whose number isn't shown, choose “Can't tell”.",
    )
    tab.type("Pages in the document", "16")
    (numbering, shown) = each(
      ("0/0/1", "With every page numbered, the numbers run from 1 to 16."),
      ("2/2/1", "the numbers run from 1 to 12."),
      ("1/0/101", "With 1 unnumbered page at the start, the numbers run from 101 to 115."),
      ("0/16/1", "With 16 unnumbered pages at the end, no page has a number."),
      ("9/8/1", "There can't be 17 unnumbered pages"),
    )
    enter_numbering(tab, numbering)
    expect tab.has_text(css(".numbers"), shown)
  })
}

test "a numbering is saved as it was typed" {
  play(() => {
    ann = joined("ann")
    tab = ann.open_tab("/report")
    numbering = each("8/8/1", "2/2/1989", "3/1/5")
    fill_in(tab, "16", "B F N N", binding: :right)
    enter_numbering(tab, numbering)
    tab.click("Send report")
    expect ann.send(Server.cases.mine()).map(it => it.report)
      == [report_of(16, :right, "B F N N", numbering)]
  })
}

test "the form and the server refuse what a numbering can't print, and say why" {
  play(() => {
    (sheet, numbering, reason) = each(
      ("13 ? ? ?", "2/2/1", "the numbers run from 1 to 12."),
      ("100 ? ? ?", "2/2/101", "the numbers run from 101 to 112."),
      ("B F N N", "9/8/1", "17 unnumbered pages"),
      ("B F N N", "2/2/1990", "would be 2,001"),
      ("B F N N", "0/0/1", "every page has one"),
    )
    ann = joined("ann")
    tab = ann.open_tab("/report")
    fill_in(tab, "16", sheet)
    enter_numbering(tab, numbering)
    tab.click("Send report")
    expect tab.has_text(role(:alert), reason)

    refused = report_of(16, :left, sheet, numbering)
    expect ann.send(Server.cases.open(refused)) fails e and e.message.contains(reason)
    expect ann.send(Server.cases.mine()).is_empty()
    number = open_case(ann)
    expect ann.send(
      Server.cases.correct(number, Edit.of(file_of(ann, number).report, refused))
    ) fails e and e.message.contains(reason)
  })
}

test "a numbering that's left empty or is out of range isn't sent" {
  play(() => {
    ann = joined("ann")
    tab = ann.open_tab("/report")
    fill_in(tab, "16", "B F ? ?")
    enter_numbering(tab, each("/0/1", "0/0/", "-1/0/1", "0/2001/1", "0/0/0", "8/8/2001"))
    tab.click("Send report")
    expect tab.address() == "/report" and ann.send(Server.cases.mine()).is_empty()
  })
}

test "a position can be a cover or have no number, either way up" {
  play(() => {
    ann = joined("ann")
    tab = ann.open_tab("/report")
    fill_in(tab, "16", "F Bv Nv N", binding: :right)
    expect tab.texts(css(".page"))
      == ["Front cover", "Back cover upside down", "No number upside down", "No number"]
    expect tab.texts(css(".upside-down .words")) == ["Back cover", "No number"]
    tab.click("Send report")
    expect tab.screen().contains("Back left can't be “No number”, since every page has one.")
    enter_sheet(tab, "Fv B 15 2v")
    tab.click("Send report")
    expect ann.send(Server.cases.mine()).map(it => it.report)
      == [report_of(16, :right, "Fv B 15 2v")]
  })
}

test "a position stays upside down when it's given another choice" {
  play(() => {
    ann = joined("ann")
    tab = ann.open_tab("/cases/{open_case(ann, "B Fv 7v 2v")}/correct")
    tab.type("Front right", "Page number")
    expect tab.is_checked("Front right is upside down")
    tab.type("Front right page", "1")
    tab.type("Back left", "Back cover")
    tab.type("Back right", "Front cover")
    tab.click("Back right is upside down")
    tab.type("Back right", "Page number")
    tab.click("Save correction")
    expect tab.texts(css(".conversation .detail")) == [
      "Front right: front cover upside down → 1 upside down",
      "Back left: 7 upside down → back cover upside down",
      "Back right: 2 upside down → 2",
    ]
  })
}

test "it's upside down again after a turn as Blank and Can't tell" {
  play(() => {
    ann = joined("ann")
    tab = ann.open_tab("/cases/{open_case(ann)}/correct")
    for choice in ["Blank", "Can't tell", "Back cover"] { tab.type("Back left", choice) }
    tab.click("Save correction")
    expect tab.texts(css(".conversation .detail"))
      == ["Back left: 7 upside down → back cover upside down"]
  })
}

test "a mistake is explained, and what was typed stays" {
  play(() => {
    ann = joined("ann")
    tab = ann.open_tab("/report")
    fill_in(tab, "0", "8 1 2 7")
    tab.click("Send report")
    expect tab.is_visible("Enter a page count from 1 to 2,000.")
    tab.type("Pages in the document", "7")
    tab.click("Send report")
    expect tab.is_visible("Front left can't be page 8, since the numbers run from 1 to 7.")
    expect tab.value("Back right page") == "7" and ann.send(Server.cases.mine()).is_empty()
  })
}

test "a report is made once, whatever the network does" {
  play(() => {
    ann = joined("ann")
    tab = ann.open_tab("/report")
    fill_in(tab, "8", "8 1 2 7")
    tab.set_network(each(:lost_request(1), :lost_reply(1), :repeat(5s)))
    tab.click("Send report")
    wait(45s)
    expect ann.send(Server.cases.mine()).size == 1
  })
}

test "wherever a sheet is entered, it says what Blank means" {
  play(() => {
    ann = joined("ann")
    tab = ann.open_tab(each("/report", "/cases/{open_case(ann)}/correct"))
    expect tab.texts(css(".about-blanks")) == [
      "“Blank” is only for the blank pages that the printer adds at the end, to make a multiple of four. If your document has empty pages of its own, such as the inside of a cover, choose “Can't tell” for every empty position.",
    ]
  })
}
