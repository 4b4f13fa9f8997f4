import test_tabs { css }
import server/scenarios { anonymous, kill, start, wait }
import ../share/report { report_of }
import ./account { joined }
import ./helpers { agent, file_of, open_case, seen }
import ./main { play }

test "a customer's cases are listed for them alone, newest first" with scenarios, test_tabs {
  play(() => {
    (ann, bo) = (joined("ann"), joined("bo"))
    _ = ann.send(Server.cases.open(report_of(8, :left, "8 1 7v 2v")))
    _ = bo.send(Server.cases.open(report_of(4, :left, "1 4 3 2")))
    _ = ann.send(Server.cases.open(report_of(10, :right, "- 1 2 -")))
    expect ann.open_tab("/").texts(css(".case-title"))
      == ["10 pages, bound on the right", "8 pages, bound on the left"]
    expect bo.send(Server.cases.mine()).map(it => it.number) == [1002]
    expect anonymous().send(Server.cases.mine()) fails e and e.kind is :signed_out
  })
}

test "a case is opened once, even if it's sent again after the server is killed" with scenarios {
  play(() => {
    ann = joined("ann")
    same_call = ann.with_header("idempotency-key", "k1")
    opening = Server.cases.open(report_of(8, :left, "8 1 7v 2v"))
    expect same_call.send(opening) == 1001
    kill()
    start([])
    expect same_call.send(opening) == 1001
    expect ann.send(Server.cases.mine()).size == 1
  })
}

test "the server refuses a report that names a page beyond its count" with scenarios {
  play(() => {
    expect joined("ann").send(Server.cases.open(report_of(6, :left, "8 1 2 7"))) fails e
      and e.message == "Front left can't be page 8, since the numbers run from 1 to 6."
  })
}

test "a question waits for the customer, and their answer puts the case back" with scenarios {
  play(() => {
    (ann, mika) = (joined("ann"), agent("mika"))
    number = open_case(ann)
    mika.send(Server.cases.reply(seen(mika, number), "I'm looking at it."))
    expect file_of(ann, number).status is :open
    mika.send(Server.cases.ask(seen(mika, number), "Which tray?"))
    expect file_of(ann, number).status is :waiting_for_customer
    ann.send(Server.cases.write(number, "The rear one."))
    expect file_of(ann, number).status is :open
    expect file_of(ann, number).history[1..].map(entry => (entry.author, entry.deed)) == [
      ("mika", :desk_wrote("I'm looking at it.")),
      ("mika", :desk_asked("Which tray?")),
      ("ann", :customer_wrote("The rear one.")),
    ]
  })
}

test "an agent can't close a case or park it over a message that they haven't seen" with scenarios {
  play(() => {
    (ann, mika) = (joined("ann"), agent("mika"))
    number = open_case(ann)
    stale = seen(mika, number)
    ann.send(Server.cases.write(number, "It's urgent!"))
    expect mika.send(Server.cases.close(stale)) fails e and e.message.contains("since you saw it")
    expect mika.send(Server.cases.ask(stale, "Still there?")) fails e
      and e.code == "changed_elsewhere"
    expect file_of(ann, number).status is :open
  })
}

test "a closed case takes no message until it's reopened" with scenarios {
  play(() => {
    ann = joined("ann")
    number = open_case(ann)
    ann.send(Server.cases.close(seen(ann, number)))
    expect file_of(ann, number).allowed == [:see, :reopen]
    expect ann.send(Server.cases.write(number, "Wait")) fails e
      and e.message == "This case has been closed. Reopen it first."
    ann.send(Server.cases.reopen(seen(ann, number)))
    ann.send(Server.cases.write(number, "Wait"))
  })
}

test "another customer's case looks like one that doesn't exist" with scenarios {
  play(() => {
    (ann, bo) = (joined("ann"), joined("bo"))
    number = open_case(ann)
    expect bo.send(Server.cases.show(each(number, 9999))) fails e
      and e.message == "You have no case with that number."
    expect bo.send(Server.cases.write(number, "Hello")) fails e and e.kind is :not_found
    expect bo.send(Server.cases.close(seen(ann, number))) fails e and e.kind is :not_found
  })
}

test "one person can report twenty booklets in a day, and more the next" with scenarios {
  play(() => {
    ann = joined("ann")
    for _ in 0..20 { _ = open_case(ann) }
    wait(23h)
    expect open_case(ann) fails e and e.message.contains("20 booklets in a day")
    expect open_case(joined("bo")) == 1021
    wait(1h)
    expect open_case(ann) == 1022
  })
}

test "a customer can't flood a case, but can always go on once the desk has replied"
    with scenarios {
  play(() => {
    (ann, mika) = (joined("ann"), agent("mika"))
    number = open_case(ann)
    for _ in 1..50 { ann.send(Server.cases.write(number, "Hello?")) }
    expect ann.send(Server.cases.write(number, "Hello?")) fails e
      and e.message.contains("until we've replied")
    expect file_of(mika, number).history.size == 50
    ann.send(Server.cases.write(open_case(ann), "Another case is unaffected."))

    mika.send(Server.cases.reply(seen(mika, number), "Sorry to keep you."))
    for _ in 0..50 { ann.send(Server.cases.write(number, "Thanks!")) }
    expect ann.send(Server.cases.write(number, "Thanks!")) fails e and e.kind is :invalid
  })
}
