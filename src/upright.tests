// An upside-down number is repeated upright. These need a layout, so they run in Chromium.
import test_tabs { BrowserTab, css, open_tab }
import server/scenarios { TestClient }
import ../share/printing { Settings }
import ./account { joined }
import ./cases
import ./helpers { agent, draft, engineer, escalate, hand_back, long_edge, open_case, send_draft }
import ./main { play }
import ./page_helpers { columns_in_view, is_inside }

with scenarios, test_tabs

// Checks that each upside-down number under `scope` is repeated inside its page, in a size that can
// be read and without covering the number itself. Returns those numbers.
fn repeated_upright(tab: BrowserTab, scope: Str) -> List<Text> {
  numbers = tab.texts(css("{scope} .upside-down b"))
  pages = tab.bounding_boxes(css("{scope} .page:has(.upside-down b)"))
  turned = tab.bounding_boxes(css("{scope} .upside-down b"))
  repeats = tab.bounding_boxes(css("{scope} .upright"))
  expect repeats.size == numbers.size
  for i, repeat in repeats {
    expect is_inside(repeat, pages[i]) and is_inside(turned[i], pages[i])
    expect repeat.height >= 11.5 and not repeat.overlaps(turned[i])
  }

  for number in Set.of(numbers) {
    expect tab.count(css("{scope} .upright[data-number='{number}']"))
      == numbers.count(it => it == number)
  }

  numbers
}

// Case 1001 has a finding, which is listed on 1002.
fn fill_desk(ann: TestClient, mika: TestClient) {
  first = open_case(ann, "10 7 9v 8v", page_count: 16)
  _ = open_case(ann, "2000 1 1999v 2v", page_count: 2000)
  draft(mika, first, used: Settings { ..long_edge, stacking: :center_on_top })
  send_draft(mika, first)
  ann.send(Server.cases.write(first, "It prints the same"))
  escalate(mika, first)
  hand_back(engineer("kenji"), first)
}

test "the desk's rows and the earlier findings repeat an upside-down number upright" {
  set_time_limit(2m)
  play(() => {
    mika = agent("mika")
    fill_desk(joined("ann"), mika)
    tab = mika.open_tab("/desk")
    expect repeated_upright(tab, "tbody") == ["1999", "2", "9", "8"]
    expect columns_in_view(tab) == 7
    tab.resize(390, 800)
    tab.visit("/cases/1002")
    expect repeated_upright(tab, ".findings") == ["9", "8"]
  })
}

test "so does every drawing on every screen, at every width" {
  set_time_limit(5m)
  play(() => {
    (ann, mika) = (joined("ann"), agent("mika"))
    fill_desk(ann, mika)
    (home, desk) = (ann.open_tab("/"), mika.open_tab("/"))
    width = each(1_280, 390, 320)
    for (tab, address) in [
      (open_tab("/", browser: "visitor"), "/"),
      (home, "/cases"),
      (home, "/cases/1002/correct"),
      (desk, "/desk"),
      (desk, "/cases/1002"),
      (desk, "/simulator?pages=2000&flip_edge=long_edge"),
    ] {
      tab.resize(width, 800)
      tab.visit(address)
      if address == "/cases/1002" { tab.click("7 ruled out") }
      expect not repeated_upright(tab, "body").is_empty()
    }
  })
}
