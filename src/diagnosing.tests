import tasks
import server/scenarios { kill, start }
import ../share/printing
import ../share/report { report_of }
import ./account { joined }
import ./helpers {
  agent, correct_report, draft, file_of, long_edge, open_case, proposal, seen, send_draft,
  sent_diagnoses,
}
import ./main { play }

with scenarios

test "one agent drafts a diagnosis, and another sends it after a restart" {
  play(() => {
    (ann, mika, ren) = (joined("ann"), agent("mika"), agent("ren"))
    number = open_case(ann)
    draft(mika, number)
    _ = mika.send(
      Server.diagnosing.set_remark(seen(mika, number), Edit.of("", "It's under Finishing."))
    )
    expect sent_diagnoses(ann, number).is_empty()
    kill()
    start([])
    send_draft(ren, number)
    expect sent_diagnoses(ann, number) == [
      Diagnosis {
        report: report_of(8, :left, "8 1 7v 2v"),
        used: long_edge,
        remark: "It's under Finishing.",
      },
    ]
    expect file_of(ann, number).status is :answered and proposal(mika, number).value.draft is none
    ann.send(Server.cases.write(number, "It's still wrong."))
    expect file_of(ann, number).status is :open
  })
}

test "a combination that doesn't reproduce the sheet can't be drafted" {
  play(() => {
    expect draft(
      agent("mika"),
      open_case(joined("ann")),
      used: printing.proper_settings(:left),
    ) fails e and e.message == "That combination doesn't reproduce the sheet that was reported."
  })
}

test "saving a report unchanged leaves the draft, and closing the case discards it" {
  play(() => {
    (ann, mika) = (joined("ann"), agent("mika"))
    number = open_case(ann, sheet: "8 1 7v 2v")
    draft(mika, number)
    expect correct_report(ann, number, sheet: "8 1 7v 2v") fails e
      and e.message.contains("Nothing in")
    expect proposal(mika, number).value.draft?.is_withdrawn == false
    ann.send(Server.cases.close(seen(ann, number)))
    ann.send(Server.cases.reopen(seen(ann, number)))
    expect proposal(mika, number).value.draft is none
  })
}

test "an agent can't send, replace or discard a draft that another has changed since" {
  play(() => {
    (mika, ren, number) = (agent("mika"), agent("ren"), open_case(joined("ann")))
    draft(mika, number)
    stale = proposal(mika, number)
    _ = ren.send(Server.diagnosing.set_remark(seen(ren, number), Edit.of("", "Not checked yet")))
    call = each(
      Server.diagnosing.send(stale),
      Server.diagnosing.discard(stale),
      Server.diagnosing.draft(stale, long_edge),
    )
    expect mika.send(call) fails e and e.code == "changed_elsewhere"
  })
}

test "three agents press Send at once, and the customer gets one diagnosis" {
  play(() => {
    (ann, agents) = (joined("ann"), ["mika", "ren", "sora"].map(name => agent(name)))
    number = open_case(ann)
    draft(agents[0], number)
    sending = Server.diagnosing.send(proposal(agents[0], number))
    simulate(only: [], () => {
      replies = tasks.map_index(agents.size, i => agents[i].post_call(sending))
      expect replies.count(reply => reply.status() == 200) == 1
      expect sent_diagnoses(ann, number).size == 1
    })
  })
}

test "a customer can't draft or send a diagnosis, or see an unsent one" {
  play(() => {
    (ann, mika) = (joined("ann"), agent("mika"))
    number = open_case(ann)
    draft(mika, number)
    shown = proposal(mika, number)
    expect ann.send(Server.diagnosing.proposal(number)) is none
    call = each(
      Server.diagnosing.send(shown),
      Server.diagnosing.discard(shown),
      Server.diagnosing.draft(shown, long_edge),
    )
    expect ann.send(call) fails e and e.kind is :forbidden
  })
}
