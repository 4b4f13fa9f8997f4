// Corrections that change only the printer's model.
import test_tabs { css }
import server/scenarios { TestClient, kill, start, wait }
import ./account { joined }
import ./cases
import ./helpers {
  agent, case_with_failed_advice, correct_report, draft, engineer, escalate, file_of, hand_back,
  open_case, proposal, seen, send_draft,
}
import ./main { play }

with scenarios, test_tabs

const answer = "Change 1 setting, and print again"

fn answers_on(person: TestClient, number: Int) -> List<Text> {
  person.open_tab("/cases/{number}").texts(css(".answer .headline"))
}

test "a case whose advice has failed keeps its answer, and stays with the engineers" {
  play(() => {
    (ann, mika, kenji) = (joined("ann"), agent("mika"), engineer("kenji"))
    number = case_with_failed_advice(ann, mika)
    escalate(mika, number)
    correct_report(mika, number, printer: "Kiri L-420")
    expect file_of(mika, number).status is :with_engineers
    kill()
    start([])
    expect answers_on(ann, number) == [answer] and answers_on(mika, number) == [answer]
    expect ann.open_tab("/cases/{number}").texts(css(".conversation .detail"))
      == ["Set flip edge to “Short edge”.", "Printer: Kiri L420 → Kiri L-420"]

    hand_back(kenji, number)
    escalate(mika, number)
    expect file_of(mika, number).status is :with_engineers
  })
}

test "an answer that was sent while the form was open stays, and a draft is still withdrawn" {
  play(() => {
    (ann, mika, nao) = (joined("ann"), agent("mika"), agent("nao"))
    number = open_case(ann)
    tab = mika.open_tab("/cases/{number}/correct")
    tab.type("Printer model", "Sakura X1")
    draft(nao, number)
    send_draft(nao, number)
    sent = file_of(ann, number).answer
    wait(5s)
    tab.click("Save correction")
    file = file_of(ann, number)
    expect file.report.printer == "Sakura X1" and file.status is :answered
    expect sent is not none and file.answer == sent

    draft(mika, number)
    correct_report(ann, number, printer: "Sakura X2")
    expect proposal(mika, number).value.draft?.is_withdrawn == true
    expect send_draft(mika, number) fails e and e.message.contains("was withdrawn")
    expect file_of(ann, number).status is :answered and file_of(ann, number).answer == sent
  })
}

test "any other correction takes the answer for good, and a respelling ends a wait for a reply" {
  play(() => {
    (ann, mika) = (joined("ann"), agent("mika"))
    number = open_case(ann)
    draft(mika, number)
    send_draft(mika, number)
    correct_report(ann, number, page_count: 9, printer: "Kiri L-420")
    expect file_of(ann, number).status is :open and answers_on(ann, number) == []
    correct_report(ann, number, page_count: 8, printer: "Kiri L-420")
    correct_report(ann, number, printer: "Kiri L420")
    expect answers_on(ann, number) == []

    mika.send(Server.cases.ask(seen(mika, number), "Which model is it?"))
    correct_report(ann, number, printer: "Kiri L460")
    expect file_of(ann, number).status is :open
  })
}

test "the correction form says which corrections take a sent answer off the case" {
  play(() => {
    ann = joined("ann")
    tab = ann.open_tab("/cases/{open_case(ann)}/correct")
    expect tab.has_text(
      css("form hgroup"),
      "Changing anything but the printer model also takes a sent answer off case #1001",
    )
  })
}
