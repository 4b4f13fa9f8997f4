import test_tabs { css }
import server/scenarios { TestClient, wait }
import ./account { joined }
import ./cases
import ./helpers {
  agent, correct_report, draft, engineer, escalate, hand_back, open_case, seen, send_draft,
  unexplained,
}
import ./main { play }
import ./page_helpers { case_numbers }

with scenarios

// Cases 1001 to 1007, a minute apart: open, answered, with the engineers, closed, back from the
// engineers, waiting for the customer, and open with a draft.
fn fill_desk(ann: TestClient, bo: TestClient, mika: TestClient, kenji: TestClient) {
  for i, sheet in [
    "8 1 ? ?",
    "8 1 7v 2v",
    unexplained,
    "8 1 2 7",
    unexplained,
    "8 1 2 7",
    "8 1 7v 2v",
  ] {
    _ = open_case(if i == 0 or i == 3 { bo } else { ann }, sheet: sheet)
    wait(1m)
  }

  draft(mika, 1002)
  send_draft(mika, 1002)
  escalate(mika, 1003)
  mika.send(Server.cases.close(seen(mika, 1004)))
  escalate(mika, 1005)
  hand_back(kenji, 1005)
  mika.send(Server.cases.ask(seen(mika, 1006), "Which tray?"))
  draft(mika, 1007)
}

test "each lane has its own cases, with the longest wait first" with test_tabs {
  play(() => {
    mika = agent("mika")
    fill_desk(joined("ann"), joined("bo"), mika, engineer("kenji"))
    _ = open_case(mika)
    tab = mika.open_tab("/")
    expect tab.texts(css(".lane-count")) == ["3", "1", "2"]
    expect case_numbers(tab) == ["#1001", "#1007", "#1005"]
    expect tab.texts(css(".thumbnail .page"))[..8]
      == ["8", "1", "?", "?", "8", "1", "7 upside down", "2 upside down"]
    expect tab.texts(css(".match-count")) == ["2 matches", "1 match", "No match"]
    expect tab.texts(css(".badges .badge")) == ["Open", "Open", "Draft", "Back from engineers"]
    tab.click(css("[role=tab]", showing: "With engineers"))
    expect case_numbers(tab) == ["#1003"]
    tab.click(css("[role=tab]", showing: "With customers"))
    expect case_numbers(tab) == ["#1002", "#1006"]
    tab.click("All cases")
    expect case_numbers(tab) == ["#1007", "#1006", "#1005", "#1004", "#1003", "#1002", "#1001"]
    tab.type("Search by number, name or printer", "BO kiri")
    wait(2s)
    expect case_numbers(tab) == ["#1004", "#1001"]
  })
}

test "an engineer starts at their own lane, and finds only what was passed on" with test_tabs {
  play(() => {
    kenji = engineer("kenji")
    fill_desk(joined("ann"), joined("bo"), agent("mika"), kenji)
    tab = kenji.open_tab("/")
    expect case_numbers(tab) == ["#1003"] and tab.texts(css(".lane-count")) == ["1", "1", "0"]
    tab.click("All cases")
    expect case_numbers(tab) == ["#1005", "#1003"]
  })
}

fn agents_lane(person: TestClient) -> List<Row> {
  person.send(Server.queue.list(:agents, Query {})).page.rows
}

test "a message on a case that's with the engineers needs an agent, until one replies" {
  play(() => {
    (ann, mika) = (joined("ann"), agent("mika"))
    number = open_case(ann, sheet: unexplained)
    escalate(mika, number)
    ann.send(Server.cases.write(number, "Any news?"))
    expect agents_lane(mika).map(row => (row.number, row.is_reply_owed)) == [(number, true)]
    mika.send(Server.cases.reply(seen(mika, number), "Not yet."))
    expect agents_lane(mika).is_empty()
    expect agents_lane(ann) fails e and e.message == "Only the support desk can see that."
  })
}

test "a reply that crosses a customer's message doesn't take the case from the agents"
    with test_tabs {
  play(() => {
    (ann, mika) = (joined("ann"), agent("mika"))
    number = open_case(ann, sheet: unexplained)
    escalate(mika, number)
    desk = mika.open_tab("/cases/{number}")
    desk.type("Message", "Our engineers have it now.")
    if each(true, false) {
      desk.set_network(:late_request(2s))
      desk.click("Send message")
      ann.send(Server.cases.write(number, "Can I have a refund?"))
    } else {
      ann.send(Server.cases.write(number, "Can I have a refund?"))
      wait(3s)
      desk.click("Send message")
    }

    wait(10s)
    expect agents_lane(mika).map(row => row.number) == [number]
    expect desk.value("Message") == "Our engineers have it now."
  })
}

test "a customer keeps their place when they write or correct, but their draft is gone" {
  play(() => {
    (ann, mika) = (joined("ann"), agent("mika"))
    (first, second) = (open_case(ann), open_case(ann))
    draft(mika, first)
    wait(1h)
    ann.send(Server.cases.write(first, "Hello?"))
    correct_report(ann, first, sheet: "8 1 ? ?")
    expect agents_lane(mika).map(row => (row.number, row.has_draft))
      == [(first, false), (second, false)]
  })
}

test "the second page starts where the first one ends" {
  play(() => {
    ann = joined("ann")
    for _ in 0..12 { _ = open_case(ann) }
    page = agent("mika").send(Server.queue.list(none, Query { page: 2, page_size: 10 })).page
    expect page.total == 12 and page.rows.map(row => row.number) == [1011, 1012]
  })
}

test "the list can be sorted by a column, either way" with test_tabs {
  play(() => {
    (ann, bo) = (joined("ann"), joined("bo"))
    for customer in [copy bo, ann, bo] { _ = open_case(customer) }
    tab = agent("mika").open_tab("/desk")
    tab.click("Customer")
    expect case_numbers(tab) == ["#1002", "#1001", "#1003"]
    tab.click("Case")
    tab.click("Case")
    expect case_numbers(tab) == ["#1003", "#1002", "#1001"]
  })
}

test "all cases can be sorted by printer or status, and searched by number" with test_tabs {
  play(() => {
    (ann, mika) = (joined("ann"), agent("mika"))
    for printer in ["sakura X1", "kiri l420", "Ume 3"] {
      _ = open_case(ann, unexplained, printer: printer)
    }

    escalate(mika, 1001)
    mika.send(Server.cases.ask(seen(mika, 1003), "Which tray?"))
    tab = mika.open_tab("/desk")
    tab.click("All cases")
    tab.click("Printer")
    expect case_numbers(tab) == ["#1002", "#1001", "#1003"]
    tab.click("Status")
    expect case_numbers(tab) == ["#1002", "#1003", "#1001"]
    tab.type("Search by number, name or printer", "#1003")
    wait(2s)
    expect case_numbers(tab) == ["#1003"]
  })
}
