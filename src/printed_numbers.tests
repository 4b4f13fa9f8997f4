// Scenes about booklets that have unnumbered pages, or whose numbers don't start at 1.
import test_tabs { BrowserTab, css }
import server/scenarios
import ../share/report { PageCount }
import ./account { joined }
import ./helpers { agent, open_case }
import ./main { play }

with scenarios, test_tabs

fn agents_view(sheet: Str, page_count: PageCount = 16, numbering: Str = "2/2/1") -> BrowserTab {
  number = open_case(joined("ann"), sheet, page_count: page_count, numbering: numbering)
  agent("mika").open_tab("/cases/{number}")
}

// The pages that are drawn inside `selector`, written as `sheet_of` reads them.
fn drawn(tab: BrowserTab, selector: Str) -> Text {
  tab.texts(css("{selector} .page"))
    .join(" ")
    .replace("Front cover", "F")
    .replace("Back cover", "B")
    .replace("No number", "N")
    .replace("blank", "-")
    .replace(" upside down", "v")
}

fn matched_settings(tab: BrowserTab) -> Text { tab.texts(css(".match .badge")).join(", ") }

test "every simulated page shows its number, or else its cover, or else that it has none" {
  play(() => {
    tab = agents_view("B F Nv Nv")
    expect matched_settings(tab) == "Left binding, Long edge, Cover on top"
    expect tab.texts(css(".numbers")) == [
      "With 2 unnumbered pages at the start and 2 unnumbered pages at the end, the numbers run from 1 to 12.",
    ]
    expect drawn(tab, ".reported") == "B F Nv Nv" and drawn(tab, ".proper") == "B F N N"
    expect drawn(tab, ".match .sheet") == "B F Nv Nv"
    expect drawn(tab, ".reading") == "F Nv 1 11v 3 9v 5 7v 6v 8 4v 10"
    tab.click("7 ruled out")
    expect drawn(tab, ".misses li:nth-child(1)") == "B F N N"
    expect drawn(tab, ".misses li:nth-child(3)") == "8 5 6 7"
  })
}

test "a reported sheet is drawn as it was entered, even if its covers have numbers" {
  play(() => {
    tab = agents_view("B F 2 15", numbering: "0/0/1")
    expect tab.count(css(".match")) == 1
    expect tab.texts(css(".numbers")) == ["With every page numbered, the numbers run from 1 to 16."]
    expect drawn(tab, ".reported") == "B F 2 15" and drawn(tab, ".proper") == "16 1 2 15"
    tab.visit("/desk")
    expect drawn(tab, ".thumbnail") == "B F 2 15"
  })
}

test "a case's link opens the simulator with its numbering" {
  play(() => {
    (sheet, numbering, pile) = each(
      ("8 5 6 7", "2/2/1", "8 5 6 7 10 3 4 9 12 1 2 11 B F N N"),
      ("107 104 105 106", "3/1/101", "107 104 105 106 109 102 103 108 111 N 101 110 B F N 112"),
    )
    tab = agents_view(sheet, numbering: numbering)
    expect matched_settings(tab) == "Left binding, Short edge, Center on top"
    tab.click("See the whole pile")
    expect drawn(tab, ".pile") == pile
  })
}

test "the simulator follows its numbering, and says why one is impossible" {
  play(() => {
    tab = agent("mika").open_tab("/simulator?pages=7")
    tab.type("Unnumbered at the start", "2")
    tab.type("Unnumbered at the end", "1")
    tab.type("First number printed", "1997")
    expect drawn(tab, ".reading") == "F N 1997 1998 1999 2000 B -"
    (field, value, problem) = each(
      ("First number printed", "1998", "would be 2,001"),
      ("First number printed", "0", "a first number from 1"),
      ("Unnumbered at the end", "6", "can't be 8 unnumbered pages"),
      ("Unnumbered at the start", "-1", "from 0 to 2,000 unnumbered pages"),
    )
    tab.type(field, value)
    expect tab.has_text(css(".alert"), problem) and tab.count(css(".page")) == 0
  })
}
