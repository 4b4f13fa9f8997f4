// The simulator's screen, and a case's link to it.
import test_tabs { css }
import server/scenarios
import ./helpers { agent }
import ./main { play }
import ./page_helpers { agents_view, drawn, matched_settings }

with scenarios, test_tabs

test "the simulator opens on a match's whole pile, and follows its controls" {
  play(() => {
    tab = agents_view("6 3 5v 4v", page_count: 7, binding: :right)
    tab.click("See the whole pile")
    expect tab.texts(css(".pile .page")) == [
      "6", "3", "5 upside down", "4 upside down", "blank", "1", "7 upside down", "2 upside down",
    ]
    expect tab.texts(css(".reading .page"))[..2] == ["6", "4 upside down"]
    tab.type("Binding side", "Right binding")
    tab.type("Flip edge", "Short edge")
    tab.type("Stacking order", "Cover on top")
    expect tab.texts(css(".reading .page")) == ["1", "2", "3", "4", "5", "6", "7", "blank"]
    tab.type("Pages", "2000")
    expect tab.texts(css(".pile .page"))[..4] == ["1", "2000", "1999", "2"]
      and tab.is_visible("and 488 more")
    tab.type("Pages", "0")
    expect tab.is_visible("Enter a page count from 1 to 2,000.")
  })
}

test "a case's link opens the simulator with its numbering" {
  play(() => {
    (sheet, numbering, pile) = each(
      ("8 5 6 7", "2/2/1", "8 5 6 7 10 3 4 9 12 1 2 11 B F N N"),
      ("107 104 105 106", "3/1/101", "107 104 105 106 109 102 103 108 111 N 101 110 B F N 112"),
    )
    tab = agents_view(sheet, page_count: 16, numbering: numbering)
    expect matched_settings(tab) == "Left binding, Short edge, Center on top"
    tab.click("See the whole pile")
    expect drawn(tab, ".pile") == pile
  })
}

test "the simulator follows its numbering, and says why one is impossible" {
  play(() => {
    tab = agent("mika").open_tab("/simulator?pages=7")
    tab.type("Unnumbered at the start", "2")
    tab.type("Unnumbered at the end", "1")
    tab.type("First number printed", "1997")
    expect drawn(tab, ".reading") == "F N 1997 1998 1999 2000 B -"
    (field, value, problem) = each(
      ("First number printed", "1998", "would be 2,001"),
      ("First number printed", "0", "a first number from 1"),
      ("Unnumbered at the end", "6", "can't be 8 unnumbered pages"),
      ("Unnumbered at the start", "-1", "from 0 to 2,000 unnumbered pages"),
    )
    tab.type(field, value)
    expect tab.has_text(css(".alert"), problem) and tab.count(css(".page")) == 0
  })
}
