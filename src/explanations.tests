// The matches and the near misses that a case's page shows the desk.
import test_tabs { css }
import server/scenarios
import ./main { play }
import ./page_helpers { agents_view }

with scenarios, test_tabs

test "the one match is drawn, with its advice and how it reads when folded" {
  play(() => {
    tab = agents_view("6 3 5v ?", page_count: 7, binding: :right)
    expect tab.texts(css(".verdict")) == ["1 of the 8 combinations explains this sheet"]
    expect tab.texts(css(".match .sheet .page")) == ["6", "3", "5 upside down", "4 upside down"]
    expect tab.texts(css(".match .badge.warning")) == ["Left binding", "Long edge", "Center on top"]
    expect tab.texts(css(".advice")) == [
      "Set binding side to “Right binding”. Set flip edge to “Short edge”. Set stacking order to “Cover on top”.",
    ]
    expect tab.texts(css(".reading .page")) == [
      "6", "4 upside down", "blank", "2 upside down", "7 upside down", "1", "5 upside down", "3",
    ]
    expect tab.is_visible("7 ruled out")
  })
}

test "with several matches, the agent is told what to ask" {
  play(() => {
    tab = agents_view("16 1 ? ?", page_count: 16)
    expect tab.texts(css(".verdict")) == ["2 of the 8 combinations explain this sheet"]
    expect tab.is_visible("To narrow it down, ask the customer about: back left, back right.")
    expect tab.texts(css(".advice"))
      == ["No setting has to change.", "Set flip edge to “Short edge”."]
    expect tab.texts(css(".reading small")) == ["and 4 more", "and 4 more"]
  })
}

test "with no match, the nearest miss comes first, and its wrong page is ringed" {
  play(() => {
    tab = agents_view("3 6 5 3")
    expect tab.texts(css(".verdict")) == ["None of the 8 combinations explains this sheet"]
    expect tab.count(css(".match")) == 0 and tab.count(css(".misses li")) == 8
    expect tab.texts(css(".misses li:first-child .badge"))
      == ["Right binding", "Short edge", "Center on top"]
    expect tab.texts(css(".misses li:first-child .flagged")) == ["4"]
    expect tab.texts(css(".reason"))[..3]
      == ["Differs at back right", "Differs at back left, back right", "Differs everywhere"]
  })
}
