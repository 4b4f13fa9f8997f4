import calls { Edit }
import server/access_test { Customer }
import server/scenarios { TestClient, anonymous }
import server/two_worlds
import ./account { joined, signed_in }
import ./cases
import ./diagnosing
import ./helpers {
  correct_report, draft, escalate, file_of, hand_back, open_case, proposal, seen, send_draft,
  unexplained,
}
import ./main { play }
import ./notes
import ./people { invited }

// This fails if a user can see or change what's another's, or use what's only for staff. It finds
// each export by itself.
test "each route keeps users apart" with scenarios {
  set_time_limit(5m)
  access_test.run(play, set_up_users, [
    :shared("/_calls/account/join"),
    :shared("/_calls/reset/*"),
  ])
}

// The test above lets a `:shared` route send anything. This one plays a scene twice, changing only
// a secret, and fails if any route then sends an outsider something different.
test "only admins can tell what a customer's email address is" with scenarios {
  set_time_limit(5m)
  two_worlds.run(play, worlds => {
    (admin, (bo, _)) = (signed_in("admin"), invited("bo"))
    _ = worlds.secretly_either(
      owner: admin,
      outsiders: [bo, anonymous()],
      () => admin.post_call(Server.people.invite("Ann", "ann@example.com", :customer)),
      () => admin.post_call(Server.people.invite("Ann", "amy@example.com", :customer)),
    )

    work_a_case(bo, admin)
  })
}

test "a customer can't tell that their case has notes or a draft" with scenarios {
  set_time_limit(5m)
  two_worlds.run(play, worlds => {
    (ann, bo, (mika, _)) = (joined("ann"), joined("bo"), invited("mika", :agent))
    (number, other) = (open_case(ann), open_case(ann))
    _ = worlds.secretly(owner: mika, outsiders: [ann, bo, anonymous()], () => {
      draft(mika, number)
      draft(mika, other)
      for _ in 0..5 { mika.send(Server.notes.add(other, "Still looking.")) }
      mika.post_call(Server.notes.add(number, "This model has a known fault."))
    })

    ann.send(Server.cases.write(other, "Any news?"))
    ann.send(Server.cases.close(seen(ann, other)))
    ann.send(Server.cases.reopen(seen(ann, other)))
    correct_report(ann, number, sheet: "8 1 ? ?")
    work_a_case(ann, signed_in("admin"))
    work_a_case(bo, signed_in("admin"))
  })
}

const only_for_agents = "/_calls/diagnosing/* except /_calls/diagnosing/proposal"

// This is called for each of two users, on one server. If the test can't make an export work, it
// prints a line to add here, and a release waits for that.
fn set_up_users(name: Str) -> Customer {
  (user, signed_out, admin) = (joined(name), joined("old-{name}"), signed_in("admin"))
  expect signed_out.post("/_calls/sign_out", "").status() == 204
  ((agent, _), (leaver, leaver_id)) =
    (invited("agent-{name}", :agent), invited("left-{name}", :agent))
  work_a_case(user, admin)
  for sheet in ["? - - ?", "- ? ? -"] { _ = open_case(user, sheet: sheet) }
  Customer {
    people: [user],
    staff: [copy admin, copy agent],  // They may see every user's data.
    staff_only: [
      "/_calls/people/*",
      "/_calls/cases/reply",
      "/_calls/cases/ask",
      "/_calls/notes/add",
      "/_calls/escalating/*",
      "/_calls/queue/*",
      only_for_agents,
    ],
    refused: [(signed_out, "/_calls/account/my_name"), (agent, "/_calls/people/*")],
    leavers: [(leaver, admin.new_call(Server.people.set_disabled(leaver_id, true)))],
  }
}

// The test can't make up the calls that only work at one stage of a case, so this sends them.
fn work_a_case(customer: TestClient, admin: TestClient) {
  number = open_case(customer, sheet: unexplained)
  escalate(admin, number)
  hand_back(admin, number)
  correct_report(customer, number, sheet: "- - - -", binding: :right)
  correct_report(customer, number, sheet: "? ? ? 2v", binding: :left)
  correct_report(customer, number, sheet: "8 1 7v ?")

  draft(admin, number)
  admin.send(Server.diagnosing.discard(proposal(admin, number)))
  draft(admin, number)
  _ = admin.send(
    Server.diagnosing.set_remark(seen(admin, number), Edit.of("", "It's under Finishing."))
  )
  send_draft(admin, number)
  admin.send(Server.notes.add(number, "A note"))
  admin.send(Server.cases.reply(seen(admin, number), "One moment"))
  admin.send(Server.cases.ask(seen(admin, number), "Which tray?"))
  customer.send(Server.cases.close(seen(customer, number)))
  customer.send(Server.cases.reopen(seen(customer, number)))
  draft(admin, number)
  _ = admin.send(
    Server.diagnosing.set_remark(
      seen(admin, number),
      Edit.of("", "Unsent, for {file_of(admin, number).customer}"),
    )
  )
}
