// What a correction does to a case, and when it's refused. The form's fields are tested in
// report_form.tests.
import calls { Edit }
import tasks
import test_tabs { css }
import server/scenarios { TestClient, kill, start, wait }
import ../share/explaining
import ../share/report { report_of }
import ./account { joined }
import ./cases
import ./diagnosing
import ./escalating
import ./helpers {
  agent, case_with_failed_advice, correct_report, draft, engineer, escalate, file_of, hand_back,
  is_escalation_refused, long_edge, open_case, proposal, seen, send_draft, sent_diagnoses,
  unexplained,
}
import ./main { play }
import ./page_helpers { enter_numbering, enter_sheet }

with scenarios, test_tabs

// ## The history

test "a customer corrects a report twice, and the history says what changed" {
  play(() => {
    ann = joined("ann")
    number = open_case(ann, "8 1 7v 2v")
    tab = ann.open_tab("/cases/{number}")
    tab.click("Correct the report")
    expect tab.value("Back left page") == "7" and tab.is_checked("Back left is upside down")
    tab.type("Pages in the document", "7")
    tab.click("On the right")
    enter_sheet(tab, "- 1 7v 2v")
    tab.click("Save correction")
    expect tab.texts(css(".reported .page")) == ["blank", "1", "7 upside down", "2 upside down"]

    tab.click("Correct the report")
    tab.type("Printer model", "Kiri L460")
    enter_sheet(tab, "? 1 7 2v")
    tab.click("Save correction")
    expect tab.texts(css(".conversation .detail")) == [
      "Pages: 8 → 7",
      "Spine: left → right",
      "Front left: 8 → blank",
      "Printer: Kiri L420 → Kiri L460",
      "Front left: blank → can't tell",
      "Back left: 7 upside down → 7",
    ]
  })
}

test "the history says which parts of the numbering changed" {
  play(() => {
    ann = joined("ann")
    tab = ann.open_tab("/cases/{open_case(ann, "B F Nv Nv", numbering: "2/3/1")}")
    for numbering in ["2/3/5", "4/2/5"] {
      tab.click("Correct the report")
      enter_numbering(tab, numbering)
      tab.click("Save correction")
    }

    expect tab.texts(css(".conversation .detail")) == [
      "First number printed: 1 → 5",
      "Unnumbered at the start: 2 → 4",
      "Unnumbered at the end: 3 → 2",
    ]
  })
}

// ## Refusals

test "a customer whose new print is the same as the old is told to write instead" {
  play(() => {
    (ann, mika) = (joined("ann"), agent("mika"))
    number = open_case(ann)
    draft(mika, number)
    send_draft(mika, number)
    tab = ann.open_tab("/cases/{number}")
    tab.click("Correct the report")
    tab.click("Save correction")
    expect tab.address() == "/cases/{number}/correct"
    expect tab.is_visible(
      "Nothing in the report has changed. If the sheet is still like this, say so in the case's conversation."
    )
  })
}

test "a correction is refused if it's impossible, out of date, a stranger's or too late" {
  play(() => {
    (ann, mika) = (joined("ann"), agent("mika"))
    number = open_case(ann, "8 1 7v 2v")
    expect correct_report(ann, number, sheet: "9 1 7v 2v") fails e
      and e.message.contains("can't be page 9")

    stale = Server.cases.correct(
      number,
      Edit.of(file_of(ann, number).report, report_of(8, :left, "8 1 ? ?")),
    )
    expect joined("bo").send(stale) fails e and e.kind is :not_found
    correct_report(mika, number, sheet: "8 1 2 7")
    expect ann.send(stale) fails e and e.code == "changed_elsewhere"

    ann.send(Server.cases.close(seen(ann, number)))
    expect correct_report(ann, number, sheet: "8 1 ? ?") fails e
      and e.message.contains("has been closed")
    expect file_of(ann, number).report == report_of(8, :left, "8 1 2 7")
  })
}

// ## The status

test "a correction puts the case back with the agents, unless it changes nothing" {
  play(() => {
    (ann, mika) = (joined("ann"), agent("mika"))
    number = open_case(ann, "8 1 7v 2v")
    mika.send(Server.cases.ask(seen(mika, number), "Are you sure?"))
    expect correct_report(ann, number, sheet: "8 1 7v 2v") fails e
      and e.message.contains("Nothing in")
    expect file_of(ann, number).status is :waiting_for_customer
    correct_report(ann, number, sheet: "8 1 2 7")
    expect file_of(ann, number).status is :open
  })
}

test "a correction takes a case from the engineers only if it's then explained" {
  play(() => {
    (ann, mika, kenji) = (joined("ann"), agent("mika"), engineer("kenji"))
    number = open_case(ann, sheet: unexplained)
    escalate(mika, number)
    stale = seen(kenji, number)
    correct_report(ann, number, sheet: "8 1 3 7")
    ann.send(Server.cases.write(number, "Any news?"))
    expect file_of(ann, number).status is :with_engineers
    expect kenji.send(Server.escalating.hand_back(stale, "Page 1 twice")) fails e
      and e.code == "changed_elsewhere"

    correct_report(ann, number, sheet: "8 1 2 7")
    expect file_of(ann, number).status is :open
    expect hand_back(kenji, number) fails e
      and e.message == "This case is no longer with the engineers."
  })
}

test "a correction that's explained goes to the agents, and needs advice of its own" {
  play(() => {
    (ann, mika) = (joined("ann"), agent("mika"))
    number = case_with_failed_advice(ann, mika)
    escalate(mika, number)
    correct_report(ann, number, sheet: "1 8 7 2")
    file = file_of(ann, number)
    expect file.status is :open and file.answer is none
    correct_report(ann, number, sheet: "8 1 7v 2v")
    ann.send(Server.cases.write(number, "It's the first sheet again"))
    expect is_escalation_refused(mika, number)
  })
}

test "a correction that's unexplained stays with the engineers, and has no answer" {
  play(() => {
    (ann, mika) = (joined("ann"), agent("mika"))
    number = case_with_failed_advice(ann, mika)
    escalate(mika, number)
    correct_report(ann, number, sheet: unexplained)
    file = file_of(ann, number)
    expect file.status is :with_engineers and file.answer is none
  })
}

// ## An unsent diagnosis

test "a correction withdraws the draft, even if that still fits or the report is changed back" {
  play(() => {
    (ann, mika) = (joined("ann"), agent("mika"))
    number = open_case(ann, sheet: "8 1 7v 2v")
    draft(mika, number)
    _ = mika.send(
      Server.diagnosing.set_remark(seen(mika, number), Edit.of("", "For the first report"))
    )
    correct_report(each(ann, mika), number, sheet: "8 1 7v ?")
    expect send_draft(mika, number) fails e and e.message.contains("was withdrawn")
    correct_report(ann, number, sheet: "8 1 7v 2v")
    expect send_draft(mika, number) fails e and e.message.contains("was withdrawn")

    draft(mika, number)
    send_draft(mika, number)
    expect sent_diagnoses(ann, number).map(it => it.remark) == [""]
  })
}

test "changing only the numbering withdraws a draft for good, though the match is the same" {
  play(() => {
    (ann, mika) = (joined("ann"), agent("mika"))
    number = open_case(ann, "B F Nv Nv", page_count: 16, numbering: "2/2/1")
    draft(mika, number)
    for numbering in ["2/2/3", "2/2/1"] {
      correct_report(ann, number, numbering: numbering)
      expect explaining.explanations(file_of(ann, number).report) == [long_edge]
      expect send_draft(mika, number) fails e and e.message.contains("was withdrawn")
    }
  })
}

test "if Send races a correction, a diagnosis never follows the correction" {
  play(() => {
    (ann, mika) = (joined("ann"), agent("mika"))
    number = open_case(ann)
    draft(mika, number)
    sending = Server.diagnosing.send(proposal(mika, number))
    change = Edit.of(file_of(ann, number).report, report_of(8, :left, "8 1 2 7"))
    simulate(only: [], () => {
      _ = tasks.map_index(2, i => {
        if i == 0 {
          mika.post_call(sending)
        } else {
          ann.post_call(Server.cases.correct(number, change))
        }
      })

      file = file_of(ann, number)
      expect file.status is :open and file.history.last()?.deed is some(:corrected(_))
    })
  })
}

// ## The answer

const answer = "Change 1 setting, and print again"

fn answers_on(person: TestClient, number: Int) -> List<Text> {
  person.open_tab("/cases/{number}").texts(css(".answer .headline"))
}

test "after a correction, a sent diagnosis is only in the history" {
  play(() => {
    (ann, mika) = (joined("ann"), agent("mika"))
    number = open_case(ann)
    draft(mika, number)
    send_draft(mika, number)
    correct_report(ann, number, sheet: "6 3 4 5")
    home = ann.open_tab("/cases/{number}")
    expect home.count(css(".answer")) == 0 and home.is_visible("With support")
    expect home.texts(css(".detail"))[0] == "Set flip edge to “Short edge”."
  })
}

test "respelling the model keeps an answer that has failed, and the case stays with the engineers" {
  play(() => {
    (ann, mika, kenji) = (joined("ann"), agent("mika"), engineer("kenji"))
    number = case_with_failed_advice(ann, mika)
    escalate(mika, number)
    correct_report(mika, number, printer: "Kiri L-420")
    expect file_of(mika, number).status is :with_engineers
    kill()
    start([])
    expect answers_on(ann, number) == [answer] and answers_on(mika, number) == [answer]
    expect ann.open_tab("/cases/{number}").texts(css(".conversation .detail"))
      == ["Set flip edge to “Short edge”.", "Printer: Kiri L420 → Kiri L-420"]

    hand_back(kenji, number)
    escalate(mika, number)
    expect file_of(mika, number).status is :with_engineers
  })
}

test "it keeps an answer that was sent while the form was open, and still withdraws a draft" {
  play(() => {
    (ann, mika, nao) = (joined("ann"), agent("mika"), agent("nao"))
    number = open_case(ann)
    tab = mika.open_tab("/cases/{number}/correct")
    tab.type("Printer model", "Sakura X1")
    draft(nao, number)
    send_draft(nao, number)
    sent = file_of(ann, number).answer
    wait(5s)
    tab.click("Save correction")
    file = file_of(ann, number)
    expect file.report.printer == "Sakura X1" and file.status is :answered
    expect sent is not none and file.answer == sent

    draft(mika, number)
    correct_report(ann, number, printer: "Sakura X2")
    expect proposal(mika, number).value.draft?.is_withdrawn == true
    expect send_draft(mika, number) fails e and e.message.contains("was withdrawn")
    expect file_of(ann, number).status is :answered and file_of(ann, number).answer == sent
  })
}

test "any other correction takes the answer for good, and a respelling ends a wait for a reply" {
  play(() => {
    (ann, mika) = (joined("ann"), agent("mika"))
    number = open_case(ann)
    draft(mika, number)
    send_draft(mika, number)
    correct_report(ann, number, page_count: 9, printer: "Kiri L-420")
    expect file_of(ann, number).status is :open and answers_on(ann, number) == []
    correct_report(ann, number, page_count: 8, printer: "Kiri L-420")
    correct_report(ann, number, printer: "Kiri L420")
    expect answers_on(ann, number) == []

    mika.send(Server.cases.ask(seen(mika, number), "Which model is it?"))
    correct_report(ann, number, printer: "Kiri L460")
    expect file_of(ann, number).status is :open
  })
}

test "the correction form says which corrections take a sent answer off the case" {
  play(() => {
    ann = joined("ann")
    tab = ann.open_tab("/cases/{open_case(ann)}/correct")
    expect tab.has_text(
      css("form hgroup"),
      "Changing anything but the printer model also takes a sent answer off case #1001",
    )
  })
}
