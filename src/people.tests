import test_tabs { css, open_tab }
import server/scenarios { TestClient, anonymous, checkpoint }
import ./account { mailed_code, signed_in }
import ./main { play }
import ./people
import ./reset
import ./roles { Role }

// Returns someone whom the admin has invited, and their account's id.
pub fn invited(name: Str, role: Role = :customer) -> (TestClient, Text) {
  (admin, since) = (signed_in("admin"), checkpoint())
  admin.send(Server.people.invite(name, "{name}@example.com", role))
  anonymous().send(Server.reset.set_password(mailed_code(name, since), "a-password"))
  (signed_in(name), id_of(admin, name))
}

pub fn id_of(staff: TestClient, name: Str) -> Text {
  everyone = staff.send(Server.people.list())
  copy (everyone.first_where(it => it.email == "{name}@example.com") else panic("not listed")).id
}

test "an admin invites someone as an agent, promotes and demotes them, and disables them"
    with scenarios, test_tabs {
  play(() => {
    (office, since) = (signed_in("admin").open_tab("/"), checkpoint())
    office.click("People")
    office.click("Invite someone")
    office.type("Their name", "ann")
    office.type("Their email", "ann@example.com")
    office.type("Their role", "agent")
    office.click("Invite")
    anonymous().send(Server.reset.set_password(mailed_code("ann", since), "a-password"))

    ann = signed_in("ann")
    expect ann.send(Server.account.my_role()) is :agent
    office.click("Change ann@example.com")
    office.click("Make admin")
    expect ann.send(Server.people.list()).size == 2
    office.click("Change ann@example.com")
    office.click("Make customer")
    expect ann.send(Server.people.list()) fails e and e.kind is :forbidden
    office.click("Change ann@example.com")
    office.click("Disable")
    expect office.texts(css(".badges .badge")) == ["admin", "customer", "disabled"]
    expect ann.send(Server.people.list()) fails e and e.kind is :signed_out
  })
}

test "agents and engineers can't invite anyone, or change an account" with scenarios {
  play(() => {
    ((ann, _), _) = (invited("ann", each(Role.agent, Role.engineer)), invited("bo"))
    inviting = Server.people.invite("cy", "cy@example.com", :customer)
    expect ann.send(inviting) fails e and e.kind is :forbidden
    for person in signed_in("admin").send(Server.people.list()) {
      expect ann.send(Server.people.set_disabled(person.id, true)) fails e and e.kind is :forbidden
      expect ann.send(Server.people.set_role(person.id, :admin)) fails e and e.kind is :forbidden
    }
  })
}

test "an admin can disable another, even the first, but not themselves" with scenarios {
  play(() => {
    ((ann, ann_id), first) = (invited("ann", :admin), signed_in("admin"))
    ann.send(Server.people.set_disabled(id_of(ann, "admin"), true))
    expect first.send(Server.people.list()) fails e and e.kind is :signed_out
    expect ann.send(Server.people.set_disabled(ann_id, true)) fails e and e.kind is :forbidden
  })
}

// A history shows its authors by name, so renaming one would put their words in another's mouth.
test "an admin can't rename or remove someone who has joined" with scenarios {
  play(() => {
    ((ann, ann_id), admin) = (invited("ann"), signed_in("admin"))
    expect admin.send(Server.people.invite("Mallory", "ann@example.com", :customer)) fails _
    expect admin.send(Server.people.withdraw(ann_id)) fails _
    expect ann.send(Server.account.my_name()) == "ann"
  })
}
