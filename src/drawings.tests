// How sheets are drawn, on every screen. The tests that measure them run in Chromium.
import test_tabs { BrowserTab, css, open_tab }
import server/scenarios { TestClient }
import ../share/printing { Settings }
import ./account { joined, signed_in }
import ./cases
import ./helpers { agent, draft, engineer, escalate, hand_back, long_edge, open_case, send_draft }
import ./main { play }
import ./page_helpers {
  agents_view, columns_in_view, drawn, is_inside, matched_settings, table_box,
}

with scenarios, test_tabs

// ## What each page shows

test "every simulated page shows its number, or else its cover, or else that it has none" {
  play(() => {
    tab = agents_view("B F Nv Nv", page_count: 16, numbering: "2/2/1")
    expect matched_settings(tab) == "Left binding, Long edge, Cover on top"
    expect tab.texts(css(".numbers"))
      == ["With 2 unnumbered pages at the start and 2 at the end, the numbers run from 1 to 12."]
    expect drawn(tab, ".reported") == "B F Nv Nv" and drawn(tab, ".proper") == "B F N N"
    expect drawn(tab, ".match .sheet") == "B F Nv Nv"
    expect drawn(tab, ".reading") == "F Nv 1 11v 3 9v 5 7v 6v 8 4v 10"
    tab.click("7 ruled out")
    expect drawn(tab, ".misses li:nth-child(1)") == "B F N N"
    expect drawn(tab, ".misses li:nth-child(3)") == "8 5 6 7"
  })
}

test "a reported sheet is drawn as it was entered, even if its covers have numbers" {
  play(() => {
    tab = agents_view("B F 2 15", page_count: 16)
    expect tab.count(css(".match")) == 1
    expect tab.texts(css(".numbers")) == ["With every page numbered, the numbers run from 1 to 16."]
    expect drawn(tab, ".reported") == "B F 2 15" and drawn(tab, ".proper") == "16 1 2 15"
    tab.visit("/desk")
    expect drawn(tab, ".thumbnail") == "B F 2 15"
  })
}

// Whether each label is inside its page, on two lines of a size that can be read.
fn are_labels_readable(tab: BrowserTab) -> Bool {
  pages = tab.bounding_boxes(css(".page:has(.words)"))
  labels = tab.bounding_boxes(css(".words"))
  pages.size == labels.size
    and every i, label in labels { is_inside(label, pages[i]) and label.height >= 24.0 }
}

test "the labels for covers and unnumbered pages can be read on every screen, even on a phone" {
  set_time_limit(5m)
  play(() => {
    (ann, mika) = (joined("ann"), agent("mika"))
    number = open_case(ann, "B F Nv Nv", page_count: 16, numbering: "2/2/1")

    // The first case's page then has this one's sheet among the earlier findings.
    found = open_case(ann, "B B Fv Nv", page_count: 16, numbering: "2/2/1")
    escalate(mika, found)
    hand_back(signed_in("admin"), found)
    (home, desk) = (ann.open_tab("/"), mika.open_tab("/"))
    width = each(1_280, 390, 360, 320)
    for (tab, address) in [
      (home, "/cases"),
      (home, "/cases/{number}/correct"),
      (desk, "/desk"),
      (desk, "/cases/{number}"),
      (desk, "/simulator?pages=8&unnumbered_at_start=4&unnumbered_at_end=4&flip_edge=long_edge"),
    ] {
      tab.resize(width, 800)
      tab.visit(address)
      expect are_labels_readable(tab)
      expect not tab.overflows_horizontally(css("html, .card, td, {table_box}"))
    }
  })
}

// ## An upside-down number is repeated upright

// Checks that each upside-down number under `scope` is repeated inside its page, in a size that can
// be read and without covering the number itself. Returns those numbers.
fn repeated_upright(tab: BrowserTab, scope: Str) -> List<Text> {
  numbers = tab.texts(css("{scope} .upside-down b"))
  pages = tab.bounding_boxes(css("{scope} .page:has(.upside-down b)"))
  turned = tab.bounding_boxes(css("{scope} .upside-down b"))
  repeats = tab.bounding_boxes(css("{scope} .upright"))
  expect repeats.size == numbers.size
  for i, repeat in repeats {
    expect is_inside(repeat, pages[i]) and is_inside(turned[i], pages[i])
    expect repeat.height >= 11.5 and not repeat.overlaps(turned[i])
  }

  for number in Set.of(numbers) {
    expect tab.count(css("{scope} .upright[data-number='{number}']"))
      == numbers.count(it => it == number)
  }

  numbers
}

// Case 1001 has a finding, which is listed on 1002.
fn fill_desk(ann: TestClient, mika: TestClient) {
  first = open_case(ann, "10 7 9v 8v", page_count: 16)
  _ = open_case(ann, "2000 1 1999v 2v", page_count: 2000)
  draft(mika, first, used: Settings { ..long_edge, stacking: :center_on_top })
  send_draft(mika, first)
  ann.send(Server.cases.write(first, "It prints the same"))
  escalate(mika, first)
  hand_back(engineer("kenji"), first)
}

test "the desk's rows and the earlier findings repeat an upside-down number upright" {
  set_time_limit(2m)
  play(() => {
    mika = agent("mika")
    fill_desk(joined("ann"), mika)
    tab = mika.open_tab("/desk")
    expect repeated_upright(tab, "tbody") == ["1999", "2", "9", "8"]
    expect columns_in_view(tab) == 7
    tab.resize(390, 800)
    tab.visit("/cases/1002")
    expect repeated_upright(tab, ".findings") == ["9", "8"]
  })
}

test "so does every drawing on every screen, at every width" {
  set_time_limit(5m)
  play(() => {
    (ann, mika) = (joined("ann"), agent("mika"))
    fill_desk(ann, mika)
    (home, desk) = (ann.open_tab("/"), mika.open_tab("/"))
    width = each(1_280, 390, 320)
    for (tab, address) in [
      (open_tab("/", browser: "visitor"), "/"),
      (home, "/cases"),
      (home, "/cases/1002/correct"),
      (desk, "/desk"),
      (desk, "/cases/1002"),
      (desk, "/simulator?pages=2000&flip_edge=long_edge"),
    ] {
      tab.resize(width, 800)
      tab.visit(address)
      if address == "/cases/1002" { tab.click("7 ruled out") }
      expect not repeated_upright(tab, "body").is_empty()
    }
  })
}
