import calls { Edit }
import tasks
import test_tabs { css }
import extra/data_table { Query }
import server/scenarios { becomes_true, kill, start }
import ../share/printing
import ./account { joined, signed_in }
import ./cases
import ./diagnosing
import ./escalating
import ./helpers {
  agent, case_with_failed_advice, correct_report, draft, engineer, escalate, file_of, hand_back,
  is_escalation_refused, open_case, proposal, seen, send_draft, unexplained,
}
import ./main { play }
import ./notes
import ./queue

with scenarios

test "an explained case can be passed on once the customer has written after its diagnosis" {
  play(() => {
    (ann, mika, kenji) = (joined("ann"), agent("mika"), engineer("kenji"))
    number = open_case(ann, sheet: "8 1 7v 2v")
    ann.send(Server.cases.write(number, "Please help"))
    expect is_escalation_refused(mika, number)
    draft(mika, number)
    send_draft(mika, number)
    expect is_escalation_refused(mika, number)
    mika.send(Server.cases.reply(seen(mika, number), "Did that help?"))
    ann.send(Server.cases.close(seen(ann, number)))
    ann.send(Server.cases.reopen(seen(ann, number)))
    expect is_escalation_refused(mika, number)

    ann.send(Server.cases.write(number, "Short edge prints the same"))
    expect escalate(ann, number) fails e and e.kind is :forbidden
    mika.send(Server.escalating.pass_on(seen(mika, number), "Is the flip edge ignored?"))
    expect kenji.send(Server.queue.list(none, Query {})).page.rows.map(row => row.number)
      == [number]
    expect kenji.send(Server.notes.list(number))?.map(note => copy note.text)
      == ["Is the flip edge ignored?"]
    expect ann.send(Server.notes.list(number)) is none
    kill()
    start([])
    file = file_of(ann, number)
    expect file.status is :with_engineers and file.answer is not none
  })
}

test "closing and reopening takes a case from the engineers, and it can be passed on again" {
  play(() => {
    (ann, mika, kenji) = (joined("ann"), agent("mika"), engineer("kenji"))
    number = case_with_failed_advice(ann, mika)
    sent = file_of(ann, number).answer
    escalate(mika, number)
    ann.send(Server.cases.close(seen(ann, number)))
    ann.send(Server.cases.reopen(seen(ann, number)))
    file = file_of(kenji, number)
    expect file.status is :open and sent is not none and file.answer == sent

    kenji.send(Server.notes.add(number, "I had nearly found it."))
    expect hand_back(kenji, number) fails e
      and e.message == "This case is no longer with the engineers."
    escalate(mika, number)
    expect file_of(ann, number).status is :with_engineers
  })
}

test "a draft waits while the engineers have the case, and sending it renews the advice" {
  play(() => {
    (ann, mika, kenji) = (joined("ann"), agent("mika"), engineer("kenji"))
    number = case_with_failed_advice(ann, mika)
    draft(mika, number)
    escalate(mika, number)
    expect send_draft(mika, number) fails e and e.message.contains("has to wait")
    expect draft(mika, number) fails e and e.message.contains("has to wait")
    expect mika.send(
      Server.diagnosing.set_remark(seen(mika, number), Edit.of("", "Meanwhile"))
    ) fails e and e.message.contains("has to wait")

    hand_back(kenji, number)
    expect file_of(mika, number).allowed.has(:escalate)
    send_draft(mika, number)
    expect is_escalation_refused(mika, number)
    ann.send(Server.cases.write(number, "Still the same"))
    escalate(mika, number)
    hand_back(kenji, number)
    escalate(signed_in("admin"), number)
  })
}

test "a diagnosis that called the sheet right can fail too" {
  play(() => {
    (ann, mika) = (joined("ann"), agent("mika"))
    number = open_case(ann, sheet: "8 1 2 7")
    draft(mika, number, used: printing.proper_settings(:left))
    send_draft(mika, number)
    ann.send(Server.cases.write(number, "The second sheet is scrambled"))
    escalate(mika, number)
    expect file_of(ann, number).status is :with_engineers
  })
}

test "if one agent sends a draft as another passes the case on, just one of them does" {
  play(() => {
    (ann, mika, ren) = (joined("ann"), agent("mika"), agent("ren"))
    number = case_with_failed_advice(ann, mika)
    draft(mika, number)
    sending = Server.diagnosing.send(proposal(mika, number))
    passing = Server.escalating.pass_on(seen(ren, number), "Is the flip edge ignored?")
    simulate(only: [], () => {
      replies = tasks.map_index(2, i => if i == 0 {
        mika.post_call(sending)
      } else {
        ren.post_call(passing)
      })

      (is_sent, is_passed_on) = (replies[0].status() == 200, replies[1].status() == 200)
      expect is_sent != is_passed_on
      expect file_of(ann, number).status == if is_sent { :answered } else { :with_engineers }
      expect (proposal(mika, number).value.draft is none) == is_sent
    })
  })
}

const already_sent = "A combination explains this sheet, and its advice was already sent. The customer has written since, so read whether it helped."

test "the desk is told that the advice was sent, and the customer only that the case has moved"
    with test_tabs {
  play(() => {
    (ann, mika) = (joined("ann"), agent("mika"))
    number = open_case(ann)
    draft(mika, number)
    send_draft(mika, number)
    (home, desk) = (ann.open_tab("/cases/{number}"), mika.open_tab("/cases/{number}"))
    expect desk.count(css(".alert, .handover")) == 0
    home.type("Message", "Short edge prints the same")
    home.click("Send message")
    expect becomes_true(10s, () => desk.is_visible(already_sent))
    desk.type("What should they know?", "Is the flip edge ignored?")
    desk.click("Pass to engineers")

    lab = engineer("kenji").open_tab("/cases/{number}")
    expect lab.is_visible(already_sent) and lab.count(css(".match")) == 1
    expect lab.texts(css(".notes .said")) == ["Is the flip edge ignored?"]
    expect becomes_true(10s, () => home.is_visible("With our engineers"))
    expect home.texts(css(".alert"))
      == ["Our advice didn't help, so our driver engineers are looking into it."]
    expect home.is_visible("Change 1 setting, and print again")
    expect not home.screen().contains("ignored")

    correct_report(ann, number, sheet: unexplained)
    expect becomes_true(10s, () => home.has_text(css(".alert"), "No combination of settings"))
    expect becomes_true(10s, () => not lab.is_visible(already_sent))
  })
}

test "a draft that's waiting can only be discarded" with test_tabs {
  play(() => {
    mika = agent("mika")
    number = case_with_failed_advice(joined("ann"), mika)
    draft(mika, number)
    escalate(mika, number)
    desk = mika.open_tab("/cases/{number}")
    expect desk.is_visible("This waits while the engineers have the case.")
    expect desk.texts(css(".unsent-diagnosis button")) == ["Discard"]
    desk.click("Discard")
    expect desk.count(css(".unsent-diagnosis")) == 0 and not desk.is_visible("Draft this diagnosis")
    hand_back(engineer("kenji"), number)
    expect becomes_true(10s, () => desk.is_visible("Draft this diagnosis"))
    expect desk.is_visible("Pass it to the engineers again")
  })
}
