import test_tabs { css }
import server/scenarios { becomes_true }
import ./account { joined }
import ./helpers { agent, file_of, open_case }
import ./main { play }

with scenarios, test_tabs

test "a case draws the sheet as it came out, and as it should be" {
  play(() => {
    ann = joined("ann")
    _ = open_case(ann, "8 5 7v ?", page_count: 10, binding: :right)
    tab = ann.open_tab("/")
    expect tab.texts(css(".page")) == ["8", "5", "7 upside down", "?"]
    expect tab.texts(css(".case-tile .badge")) == ["With support"]
    tab.click("10 pages, bound on the right")
    expect tab.texts(css(".reported .page")) == ["8", "5", "7 upside down", "?"]
    expect tab.texts(css(".proper .page")) == ["1", "blank", "blank", "2"]
    expect tab.texts(css(".padding")) == ["10 pages on 3 sheets, with 2 blanks at the end"]
  })
}

test "a customer and an agent talk, and each screen follows the other" {
  play(() => {
    (ann, mika) = (joined("ann"), agent("mika"))
    address: Text = "/cases/{open_case(ann)}"
    (home, desk) = (ann.open_tab(address), mika.open_tab(address))
    expect not home.is_visible("Wait for their reply")
    desk.type("Message", "Which tray?")
    desk.click("Wait for their reply")
    desk.click("Send message")
    expect desk.is_visible("Waiting for customer") and desk.value("Message") == ""
    expect becomes_true(10s, () => home.is_visible("We need your reply"))

    home.type("Message", "The rear one.")
    home.click("Send message")
    home.click("Close case")
    expect not home.is_visible("Send message")
    home.click("Reopen case")
    expect becomes_true(10s, () => desk.count(css(".conversation li")) == 5)
    expect desk.texts(css(".conversation .said")) == [
      "ann reported the booklet",
      "Which tray?",
      "The rear one.",
      "ann closed the case",
      "ann reopened the case",
    ]
  })
}

test "a message of nothing but spaces is refused, even wide ones" {
  play(() => {
    ann = joined("ann")
    number = open_case(ann)
    tab = ann.open_tab("/cases/{number}")
    tab.type("Message", " \u{3000}")
    tab.click("Send message")
    expect tab.is_visible("Write a message of up to 4,000 characters.")
    expect file_of(ann, number).history.size == 1
  })
}

test "someone else's case shows only that there's no such case" {
  play(() => {
    tab = joined("bo").open_tab("/cases/{open_case(joined("ann"))}")
    expect tab.is_visible("You have no case with that number.") and tab.count(css(".page")) == 0
  })
}
