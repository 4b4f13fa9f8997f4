import tasks
import test_tabs { css }
import server/scenarios { wait }
import ./account { joined, signed_in }
import ./helpers { agent, open_case }
import ./main { play }
import ./people { invited }

with scenarios

test "agents read each other's notes on a case, and its customer sees none" with test_tabs {
  play(() => {
    (ann, ren) = (joined("ann"), agent("ren"))
    (number, other) = (open_case(ann), open_case(ann))
    ren.send(Server.notes.add(number, "The third this week."))
    ren.send(Server.notes.add(other, "About another case."))
    (home, desk) = (ann.open_tab("/cases/{number}"), agent("mika").open_tab("/cases/{number}"))
    before = home.screen()
    desk.type("Note", "All on the same driver.")
    desk.click("Add note")
    expect desk.texts(css(".notes .said")) == ["The third this week.", "All on the same driver."]
    expect desk.texts(css(".notes .byline b")) == ["ren", "mika"]
    wait(3s)
    expect home.screen() == before and not before.contains("note")
    expect ann.send(Server.notes.list(number)) is none
    expect ann.send(Server.notes.add(number, "Hello")) fails e and e.kind is :forbidden
  })
}

test "a customer who joins the desk still can't read the notes on their own case" {
  play(() => {
    (ann, ann_id) = invited("ann")
    number = open_case(ann)
    agent("mika").send(Server.notes.add(number, "She was rude on the phone."))
    signed_in("admin").send(Server.people.set_role(ann_id, each(:agent, :engineer, :admin)))
    expect ann.send(Server.notes.list(number)) is none
  })
}

test "an agent who is demoted loses the notes at once" {
  play(() => {
    ((mika, mika_id), number) = (invited("mika", :agent), open_case(joined("ann")))
    mika.send(Server.notes.add(number, "A note"))
    signed_in("admin").send(Server.people.set_role(mika_id, :customer))
    expect mika.send(Server.notes.list(number)) fails e and e.kind is :not_found
  })
}

test "three agents add a note at once, and each is kept in its author's name" {
  play(() => {
    names = ["mika", "ren", "sora"]
    (number, agents) = (open_case(joined("ann")), names.map(name => agent(name)))
    simulate(only: [], () => {
      _ = tasks.map_index(3, i => agents[i].post_call(Server.notes.add(number, "By {names[i]}")))
      kept = agents[0].send(Server.notes.list(number)) else []
      expect kept.map(note => "{note.author}: {note.text}").sorted()
        == ["mika: By mika", "ren: By ren", "sora: By sora"]
    })
  })
}
