import test_tabs { css }
import server/scenarios { anonymous, kill, start }
import ../share/report { report_of }
import ./account { joined }
import ./main { play }

test "a customer's cases are listed for them alone, newest first" with scenarios, test_tabs {
  play(() => {
    (ann, bo) = (joined("ann"), joined("bo"))
    _ = ann.send(Server.cases.open(report_of(8, :left, "8 1 7v 2v")))
    _ = bo.send(Server.cases.open(report_of(4, :left, "1 4 3 2")))
    _ = ann.send(Server.cases.open(report_of(10, :right, "- 1 2 -")))
    expect ann.open_tab("/").texts(css(".case-title"))
      == ["10 pages, bound on the right", "8 pages, bound on the left"]
    expect bo.send(Server.cases.mine()).map(it => it.number) == [1002]
    expect anonymous().send(Server.cases.mine()) fails e and e.kind is :signed_out
  })
}

test "a case is opened once, even if it's sent again after the server is killed" with scenarios {
  play(() => {
    ann = joined("ann")
    same_call = ann.with_header("idempotency-key", "k1")
    opening = Server.cases.open(report_of(8, :left, "8 1 7v 2v"))
    expect same_call.send(opening) == 1001
    kill()
    start([])
    expect same_call.send(opening) == 1001
    expect ann.send(Server.cases.mine()).size == 1
  })
}

test "the server refuses a report that names a page beyond its count" with scenarios {
  play(() => {
    expect joined("ann").send(Server.cases.open(report_of(6, :left, "8 1 2 7"))) fails e
      and e.message == "Front left can't be page 8, since the document ends at page 6."
  })
}
