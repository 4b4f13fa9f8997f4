// The list "Found before on this printer", as the server returns it. Generated steps are played on
// the real server, and on a plain model of the rules in NOTES.md.
import server/scenarios { TestClient, kill, start, wait }
import ../share/report { sheet_of }
import ./account { joined, signed_in }
import ./cases
import ./findings
import ./findings { Finding, shorten }
import ./helpers { agent, correct_report, engineer, escalate, hand_back, open_case, seen }
import ./main { play }
import ./notes
import ./state { CaseNumber }

table Printer | typed: Str           | model: Int {
  plain       | "Kiri L420"          | 420
  wide        | "ｋｉｒｉ－l420"     | 420
  pasted      | "Kiri\u{200b}Lー420" | 420
  other       | "Kiri L4200"         | 4200
}

type Place = Int where 0 <= it < 7  // in the list of cases
type Step = find(prefers_admin: Bool) | pass_on | note | correct(Printer) | close | restart
type Steps = List<(Place, Step)> where it.size <= 15

data Filed {
  customer: Text,
  printer: Printer = :plain,
  was_passed_on: Bool = false,
  is_with_engineers: Bool = false,
  is_closed: Bool = false,
}

data People { admin: TestClient, ann: TestClient, mika: TestClient, kenji: TestClient }

// `handed_back` has every finding, oldest first.
data Model { cases: List<Filed> = [], handed_back: List<(Place, Text)> = [] }

fn take_step(people: People, edit model: Model, place: Place, step: Step, index: Int) {
  (admin, number) = (people.admin, 1001 + place)
  edit case = model.cases[place]
  if case.is_closed and step is not (:note | :restart) {
    admin.send(Server.cases.reopen(seen(admin, number)))
    case.is_closed = false
  }

  if step is :find(_) | :pass_on and not case.is_with_engineers {
    escalate(admin, number)
    (case.was_passed_on, case.is_with_engineers) = (true, true)
  }

  match step {
    :find(prefers_admin) => {
      is_by_admin = prefers_admin or case.customer == "kenji"  // He can't hand back his own case.
      hand_back(if is_by_admin { admin } else { people.kenji }, number, "step {index}")
      author = if is_by_admin { "Admin" } else { "kenji" }
      case.is_with_engineers = false
      model.handed_back.push((place, "#{number}, {8 + place} pages, {author}: step {index}"))
    }
    :note => admin.send(Server.notes.add(number, "Just a note"))
    :correct(printer) => {
      if printer != case.printer { correct_report(admin, number, printer: printer.typed) }
      case.printer = printer
    }
    :close => {
      admin.send(Server.cases.close(seen(admin, number)))
      (case.is_closed, case.is_with_engineers) = (true, false)
    }
    :restart => {
      kill()
      start([])
    }
    :pass_on => {}
  }
}

// All that the reader could be shown on a case, newest first.
fn Model.found_for(self, reader: Str, shown: Int) -> List<Text> {
  var found = List<Text>(), met = [shown].map(place => place)
  for (place, line) in reverse @handed_back {
    case = @cases[place]
    is_same_model = case.printer.model == @cases[shown].printer.model
    if is_same_model and case.customer != reader and not met.has(place) { found.push(line) }
    met.push(place)
  }

  found
}

fn compare(reader: TestClient, name: Str, model: Model) {
  for place, case in model.cases {
    call = Server.findings.list(1001 + place)
    if case.customer == name {
      expect reader.send(call) is none
    } else if name == "ann" or (name == "kenji" and not case.was_passed_on) {
      expect reader.send(call) fails e and e.kind is :not_found
    } else {
      (listed, all) =
        (reader.send(call) else panic("they work on it"), model.found_for(name, place))
      lines = listed.newest.map(it => "#{it.number}, {it.page_count} pages, {it.author}: {it.text}")
      expect lines == all[..min(all.size, 3)] and lines.size + listed.more == all.size
    }
  }
}

fn play_steps(steps: [(Place, Step)]) {
  play(() => {
    (admin, ann, mika, kenji) =
      (signed_in("admin"), joined("ann"), agent("mika"), engineer("kenji"))
    var model = Model {}
    for place, name in ["ann", "ann", "ann", "ann", "ann", "mika", "kenji"] {
      customer = match name {
        "mika" => mika
        "kenji" => kenji
        else => ann
      }

      _ = open_case(customer, "8 1 1 7", page_count: 8 + place)
      model.cases.push(Filed { customer: name })
    }

    for index, (place, step) in steps {
      take_step(People { admin, ann, mika, kenji }, edit model, place, step, index)
      wait(1s)
    }

    for (reader, name) in [(admin, "admin"), (ann, "ann"), (mika, "mika"), (kenji, "kenji")] {
      compare(reader, name, model)
    }
  })
}

test "everyone's list agrees with a plain model" (steps: Steps) with scenarios {
  set_time_limit(5m)
  play_steps(steps)
}

// Generated steps seldom fill a list.
test "it agrees once every case has a finding" (steps: Steps) with scenarios {
  set_time_limit(5m)
  order: List<Place> = [2, 0, 4, 6, 1, 3, 5]
  play_steps(order.map(place => (place, Step.find(false))) + steps)
}

fn found_at(number: CaseNumber, minute: Int) -> Finding {
  at = Moment.epoch() + 1m * minute
  Finding { number, page_count: 8, sheet: sheet_of("8 1 1 7"), author: "kenji", at, text: "4.3" }
}

test "of findings that were handed back at the same moment, the higher case is first" {
  found = shorten([
    found_at(1003, 1), found_at(1001, 2), found_at(1004, 1), found_at(1005, 0), found_at(1002, 1),
  ])
  expect found.newest.map(finding => finding.number) == [1001, 1004, 1003] and found.more == 2
}
