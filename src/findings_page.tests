// The list "Found before on this printer", as a case's page shows it.
import test_tabs { BrowserTab, css }
import server/scenarios { TestClient, becomes_true, checkpoint, wait }
import ../share/words { Message }
import ./account { joined, signed_in }
import ./cases
import ./findings
import ./helpers {
  agent, correct_report, draft, engineer, escalate, file_of, hand_back, open_case, saved_work, seen,
  send_draft, unexplained,
}
import ./main { play }
import ./notes
import ./people
import ./people { invited }
import ./roles { Role }

with scenarios, test_tabs

const heading = "Found before on this printer"
const update = "Update to driver 4.3."

data Desk { ann: TestClient, mika: TestClient, kenji: TestClient }

fn desk_with_cases(count: Int) -> Desk {
  desk = Desk { ann: joined("ann"), mika: agent("mika"), kenji: engineer("kenji") }
  for _ in 0..count { _ = open_case(desk.ann, unexplained) }
  desk
}

fn Desk.find(self, number: Int, finding: Message = update) {
  escalate(@mika, number)
  hand_back(@kenji, number, finding)
}

// The list's links, and then how many more there are. It has a heading just when it has any.
fn listed(tab: BrowserTab) -> List<Text> {
  lines = tab.texts(css(".findings a, .findings .more"))
  expect tab.screen().contains(heading) != lines.is_empty()
  lines
}

fn listed_on(person: TestClient, number: Int) -> List<Text> {
  tab = person.open_tab("/cases/{number}")
  expect tab.is_visible("Conversation")
  listed(tab)
}

fn findings_on(person: TestClient, number: Int) -> List<Text> {
  person.open_tab("/cases/{number}").texts(css(".findings .said"))
}

test "a finding is listed on another case once it's handed back, and a note or a question isn't" {
  play(() => {
    Desk { ann, mika, kenji } = desk_with_cases(2)
    mika.send(Server.notes.add(1001, "The third this week."))
    escalate(mika, 1001)
    wait(1h)
    tab = mika.open_tab("/cases/1002")
    expect listed(tab) == []

    hand_back(kenji, 1001, update)
    expect becomes_true(10s, () => tab.is_visible(heading))
    wait(5m)
    expect tab.texts(css(".findings .source")) == ["#1001 · 8 pages"]
    expect tab.texts(css(".findings .thumbnail .page")) == ["8", "1", "1", "7"]
    expect tab.texts(css(".findings .said")) == [update]
    expect tab.texts(css(".findings .byline > *")) == ["kenji", "5 minutes ago"]
    expect tab.count(css(".notes + .findings")) == 1
    expect listed_on(ann, 1002) == []

    tab.click("#1001")
    expect tab.address() == "/cases/1001" and listed(tab) == []
  })
}

test "models match whatever their capitals, spaces, hyphens and width, and only then" {
  play(() => {
    desk = desk_with_cases(1)
    desk.find(1001)
    for printer in ["kiri l-420", "KIRIL420", "Ｋｉｒｉ\u{3000}Ｌ４２０"] {
      expect listed_on(desk.mika, open_case(desk.ann, unexplained, printer: printer)) == ["#1001"]
    }

    for printer in ["Kiri L42", "Kiri L4200", "Kiri L420 Pro"] {
      expect listed_on(desk.mika, open_case(desk.ann, unexplained, printer: printer)) == []
    }
  })
}

test "a case is listed once, with its latest finding, whatever its status" {
  play(() => {
    desk = desk_with_cases(2)
    desk.find(1001)
    escalate(desk.mika, 1001)
    expect findings_on(desk.mika, 1002) == [update]

    hand_back(desk.kenji, 1001, "4.3 has it too. Use 4.4.")
    desk.kenji.send(Server.notes.add(1001, "4.4 is out on Monday."))
    expect findings_on(desk.mika, 1002) == ["4.3 has it too. Use 4.4."]
    for number in [1001, 1002] { desk.mika.send(Server.cases.close(seen(desk.mika, number))) }
    expect findings_on(desk.mika, 1002) == ["4.3 has it too. Use 4.4."]
  })
}

test "the three newest findings are shown, and the rest are counted" {
  play(() => {
    desk = desk_with_cases(6)
    for number in [1003, 1001, 1005] {
      desk.find(number)
      wait(1m)
    }

    expect listed_on(desk.mika, 1006) == ["#1005", "#1001", "#1003"]
    for number in [1002, 1004] {
      desk.find(number)
      wait(1m)
    }

    expect listed_on(desk.mika, 1006) == ["#1004", "#1002", "#1005", "and 2 more"]
    expect listed_on(desk.mika, 1004) == ["#1002", "#1005", "#1001", "and 1 more"]
  })
}

test "the list goes by each report as it stands" {
  play(() => {
    desk = desk_with_cases(2)
    desk.find(1001)
    correct_report(desk.ann, 1001, printer: "Kiri L900")
    expect listed_on(desk.mika, 1002) == []
    correct_report(desk.ann, 1002, printer: "kiri l900")
    expect listed_on(desk.mika, 1002) == ["#1001"]

    correct_report(desk.ann, 1001, sheet: "F 2v - ?")
    expect desk.mika.open_tab("/cases/1002").texts(css(".findings .page"))
      == ["Front cover", "2 upside down", "blank", "?"]
  })
}

test "an engineer and an admin get an agent's list, and looking saves and mails nothing" {
  play(() => {
    (desk, admin) = (desk_with_cases(2), signed_in("admin"))
    desk.find(1001)
    escalate(desk.mika, 1002)
    wait(1m)
    (before, since) = (saved_work(), checkpoint())
    expect before.any(row => row.contains(update))
    for person in [desk.mika, desk.kenji, admin] {
      expect listed_on(person, 1002) == ["#1001"] and findings_on(person, 1002) == [update]
    }

    wait(1m)
    expect saved_work() == before and since.outgoing_calls("MAIL").is_empty()
  })
}

test "a case with a list can still be diagnosed" {
  play(() => {
    desk = desk_with_cases(1)
    desk.find(1001)
    number = open_case(desk.ann)
    expect listed_on(desk.mika, number) == ["#1001"]
    draft(desk.mika, number)
    send_draft(desk.mika, number)
    expect file_of(desk.ann, number).status is :answered
  })
}

test "a customer who joins the desk can't read or count the finding on their own case" {
  play(() => {
    (desk, (bo, bo_id)) = (desk_with_cases(4), invited("bo"))
    own = open_case(bo, unexplained)
    for number in [1001, 1002, 1003, own] { desk.find(number) }
    escalate(desk.mika, 1004)
    signed_in("admin")
      .send(Server.people.set_role(bo_id, each(Role.agent, Role.engineer, Role.admin)))
    expect listed_on(desk.mika, 1004) == ["#{own}", "#1003", "#1002", "and 1 more"]
    expect listed_on(bo, 1004) == ["#1003", "#1002", "#1001"]
    expect listed_on(bo, own) == [] and bo.send(Server.findings.list(own)) is none
  })
}
