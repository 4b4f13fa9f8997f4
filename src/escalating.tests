import test_tabs { css }
import server/scenarios { becomes_true }
import ./account { joined }
import ./helpers {
  agent, correct_report, draft, engineer, escalate, file_of, hand_back, open_case, seen,
  unexplained,
}
import ./main { play }

with scenarios

test "an unexplained sheet goes to the engineers and back, and the customer sees only that"
    with test_tabs {
  play(() => {
    ann = joined("ann")
    address: Text = "/cases/{open_case(ann, sheet: unexplained)}"
    (home, desk) = (ann.open_tab(address), agent("mika").open_tab(address))
    desk.type("What should they know?", "Page 1 is there twice.")
    desk.click("Pass to engineers")
    expect becomes_true(10s, () => home.is_visible("With our engineers"))
    expect home.has_text(css(".alert"), "our driver engineers are looking into it")

    lab = engineer("kenji").open_tab(address)
    expect not lab.is_visible("Send message") and not lab.is_visible("Close case")
    lab.type("What did you find?", "Our own bug, in driver 4.2.")
    lab.click("Hand back")
    expect becomes_true(10s, () => desk.is_visible("Back from engineers"))
    expect desk.texts(css(".notes .said"))
      == ["Page 1 is there twice.", "Our own bug, in driver 4.2."]
    expect desk.texts(css(".notes .badge")) == ["To the engineers", "Finding"]
    home.reload()
    expect home.is_visible("With support")
    expect home.texts(css(".said")) == [
      "ann reported the booklet",
      "mika passed the case to the driver engineers",
      "kenji handed the case back to support",
    ]
  })
}

test "a sheet that any combination explains can't go to the engineers before a diagnosis"
    with test_tabs {
  play(() => {
    mika = agent("mika")
    number = open_case(joined("ann"), sheet: each("8 1 7v 2v", "8 1 2 7", "? 1 ? ?"))
    expect mika.open_tab("/cases/{number}").count(css(".handover")) == 0
    expect escalate(mika, number) fails e and e.message.contains("isn't one for the engineers")
  })
}

test "an engineer sees a case only once it has been passed on, and does only their own part" {
  play(() => {
    (ann, mika, kenji) = (joined("ann"), agent("mika"), engineer("kenji"))
    number = open_case(ann, sheet: unexplained)
    expect file_of(kenji, number) fails e and e.kind is :not_found
    expect escalate(ann, number) fails e and e.kind is :forbidden
    escalate(mika, number)
    expect escalate(mika, number) fails e and e.message.contains("already with the engineers")
    expect hand_back(each(ann, mika), number) fails e and e.kind is :forbidden

    expect file_of(kenji, number).allowed == [:see, :hand_back, :use_notes]
    expect kenji.send(Server.cases.write(number, "Hello")) fails e and e.kind is :forbidden
    expect kenji.send(Server.cases.reply(seen(kenji, number), "Hello")) fails e
      and e.kind is :forbidden
    expect kenji.send(Server.cases.close(seen(kenji, number))) fails e and e.kind is :forbidden
    expect correct_report(kenji, number, sheet: "8 1 2 7") fails e and e.kind is :forbidden
    hand_back(kenji, number)
    expect file_of(kenji, number).allowed == [:see, :use_notes]
  })
}

test "while the engineers have a case, an agent can dismiss a draft but not make one"
    with test_tabs {
  play(() => {
    (ann, mika) = (joined("ann"), agent("mika"))
    number = open_case(ann)
    draft(mika, number)
    correct_report(ann, number, sheet: unexplained)
    escalate(mika, number)
    expect draft(mika, number) fails e and e.message.contains("has to wait")
    desk = mika.open_tab("/cases/{number}")
    desk.click("Dismiss")
    expect desk.count(css(".withdrawn")) == 0
  })
}
