// What becomes of an account's cases while it's disabled.
import tasks
import test_tabs { BrowserTab, css }
import server/scenarios { TestClient, anonymous, becomes_true, checkpoint, wait }
import ./account { joined, mailed_code, signed_in }
import ./cases
import ./helpers {
  agent, draft, engineer, escalate, file_of, hand_back, open_case, saved_work, seen, send_draft,
  unexplained,
}
import ./main { play }
import ./notes
import ./page_helpers { case_numbers, disabled_notice }
import ./people { id_of, invited }
import ./reset

with scenarios, test_tabs

fn set_disabled(id: Text, is_disabled: Bool) {
  signed_in("admin").send(Server.people.set_disabled(id, is_disabled))
}

fn comes_to_count(tab: BrowserTab, counts: [Text]) -> Bool {
  becomes_true(1s, () => tab.texts(css(".lane-count")) == counts)
}

fn is_told(person: TestClient, number: Int) -> Bool {
  person.open_tab("/cases/{number}").is_visible(disabled_notice)
}

test "a disabled account's cases leave the lanes, and come back in their places" {
  play(() => {
    ((eve, eve_id), ann, mika) = (invited("eve"), joined("ann"), agent("mika"))
    for customer in [copy eve, copy eve, eve, ann] {
      _ = open_case(customer, unexplained)
      wait(1m)
    }

    escalate(mika, 1002)
    mika.send(Server.cases.ask(seen(mika, 1003), "Which tray?"))
    (desk, before) = (mika.open_tab("/desk"), saved_work())
    expect desk.texts(css(".lane-count")) == ["2", "1", "1"]

    set_disabled(eve_id, true)
    expect comes_to_count(desk, ["1", "0", "0"]) and case_numbers(desk) == ["#1004"]
    desk.click("All cases")
    expect case_numbers(desk) == ["#1004", "#1003", "#1002", "#1001"]
    expect desk.texts(css(".lane-count")) == ["1", "0", "0"]
    expect desk.texts(css("tbody tr")).map(row => row.contains("Account disabled"))
      == [false, true, true, true]
    expect [1004, 1003, 1002, 1001].map(number => is_told(mika, number))
      == [false, true, true, true]
    expect is_told(engineer("kenji"), 1002) and saved_work() == before

    wait(1m)
    set_disabled(eve_id, false)
    expect comes_to_count(desk, ["2", "1", "1"]) and not desk.screen().contains("disabled")
    desk.click(css("[role=tab]", showing: "Needs an agent"))
    expect case_numbers(desk) == ["#1001", "#1004"]
    expect not is_told(mika, 1001) and saved_work() == before
  })
}

test "its cases can still be worked on, with no mail, and their findings still count" {
  play(() => {
    ((eve, eve_id), mika) = (invited("eve"), agent("mika"))
    (faulty, explained) = (open_case(eve, unexplained), open_case(eve))
    tab = mika.open_tab("/cases/{explained}")
    set_disabled(eve_id, true)
    expect becomes_true(1s, () => tab.is_visible(disabled_notice))

    (kenji, ann) = (engineer("kenji"), joined("ann"))
    since = checkpoint()
    escalate(mika, faulty)
    hand_back(kenji, faulty)
    draft(mika, explained)
    send_draft(mika, explained)
    wait(1m)
    expect file_of(mika, explained).status is :answered and since.outgoing_calls("MAIL").is_empty()
    expect mika.open_tab("/cases/{open_case(ann)}").texts(css(".findings a")) == ["#{faulty}"]
  })
}

test "disabling an agent leaves the cases that they worked on, and their draft and note" {
  play(() => {
    (ann, mika, (nao, nao_id)) = (joined("ann"), agent("mika"), invited("nao", :agent))
    number = open_case(ann)
    draft(nao, number)
    nao.send(Server.notes.add(number, "It's the flip edge."))
    set_disabled(nao_id, true)
    tab = mika.open_tab("/desk")
    expect case_numbers(tab) == ["#{number}"]

    tab.visit("/cases/{number}")
    expect not tab.screen().contains("disabled")
    expect tab.is_visible("Draft by nao · The customer can't see it yet")
    expect tab.texts(css(".notes .byline b")) == ["nao"]
    tab.click("Send diagnosis")
    expect tab.texts(css(".conversation .said"))
      == ["ann reported the booklet", "mika sent a diagnosis"]
  })
}

test "someone whose invitation was disabled and withdrawn can join as an ordinary customer" {
  play(() => {
    (admin, since) = (signed_in("admin"), checkpoint())
    admin.send(Server.people.invite("cy", "cy@example.com", :agent))
    (id, code) = (id_of(admin, "cy"), mailed_code("cy", since))
    set_disabled(id, true)
    tab = admin.open_tab("/people")
    tab.click("Change cy@example.com")
    tab.click("Withdraw the invitation")
    expect not tab.screen().contains("cy@example.com")
    expect anonymous().send(Server.reset.set_password(code, "a-password")) fails _

    cy = joined("cy")
    expect cy.send(Server.account.my_role()) is :customer
    number = open_case(cy)
    tab.click("Desk")
    expect case_numbers(tab) == ["#{number}"] and not tab.screen().contains("disabled")
    expect not is_told(admin, number)
  })
}

test "if one admin disables an account as another enables it, the desk agrees with the account" {
  play(() => {
    ((eve, eve_id), (ren, _), admin) = (invited("eve"), invited("ren", :admin), signed_in("admin"))
    number = open_case(eve)
    simulate(only: [], () => {
      replies = tasks.map_index(2, i => if i == 0 {
        admin.post_call(Server.people.set_disabled(eve_id, true))
      } else {
        ren.post_call(Server.people.set_disabled(eve_id, false))
      })

      expect replies.all(reply => reply.status() == 200)
      is_disabled = admin.send(Server.people.list()).any(person => person.is_disabled)
      expect file_of(admin, number).is_customer_disabled == is_disabled
    })
  })
}
