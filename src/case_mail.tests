import calls { Edit }
import server/scenarios { checkpoint, kill, last_as_reply, start, wait }
import ./account { joined }
import ./cases
import ./diagnosing
import ./helpers { agent, draft, open_case, proposal, seen, send_draft }
import ./main { play }
import ./notes

with scenarios

const to_ann = "MAIL ann@example.com"

test "a customer is mailed for each reply and diagnosis, and never for a note or a draft" {
  play(() => {
    (ann, mika) = (joined("ann"), agent("mika"))
    (number, since) = (open_case(ann), checkpoint())
    ann.send(Server.cases.write(number, "Hello"))
    mika.send(Server.notes.add(number, "A note"))
    draft(mika, number)
    _ = mika.send(Server.diagnosing.set_remark(seen(mika, number), Edit.of("", "Second thoughts")))
    mika.send(Server.diagnosing.discard(proposal(mika, number)))
    draft(mika, number)
    wait(1m)
    expect since.outgoing_calls("MAIL").is_empty()

    mika.send(Server.cases.reply(seen(mika, number), "One moment"))
    mika.send(Server.cases.ask(seen(mika, number), "Which tray?"))
    send_draft(mika, number)
    wait(1m)
    expect since.outgoing_calls(to_ann).size == 3 and since.outgoing_calls("MAIL").size == 3
    expect last_as_reply(since.outgoing_calls(to_ann)).body.lines() == [
      "https://app.example/cases/1001",
      "",
      "Open that link to read our reply, and to write back.",
    ]
  })
}

test "the mail goes even if the server is killed just after the diagnosis is sent" {
  play(() => {
    (ann, mika) = (joined("ann"), agent("mika"))
    (number, since) = (open_case(ann), checkpoint())
    draft(mika, number)
    send_draft(mika, number)
    kill()
    start([])
    wait(15m)
    expect not since.outgoing_calls(to_ann).is_empty()
  })
}
