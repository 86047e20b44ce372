import calls { Edit }
import test_tabs { open_tab }
import server/scenarios { TestClient, anonymous, checkpoint }
import ./account { mailed_code, signed_in }
import ./main { play }
import ./people
import ./quay { aurora }
import ./reset
import ./roles { Role }
import ./ships

// Returns someone whom the admin has invited, and their account's id.
pub fn invited(name: Str, role: Role = :agent) -> (TestClient, Text) {
  (admin, since) = (signed_in("admin"), checkpoint())
  admin.send(Server.people.invite(name, "{name}@example.com", role))
  anonymous().send(Server.reset.set_password(mailed_code(name, since), "a-password"))
  (signed_in(name), id_of(admin, name))
}

fn id_of(staff: TestClient, name: Str) -> Text {
  everyone = staff.send(Server.people.list())
  copy (everyone.first_where(it => it.email == "{name}@example.com") else panic("not listed")).id
}

test "a manager invites someone as a foreman, demotes them, and disables them"
    with scenarios, test_tabs {
  play(() => {
    (office, since) = (signed_in("admin").open_tab("/account"), checkpoint())
    office.click("People")
    office.type("Their name", "ann")
    office.type("Their email", "ann@example.com")
    office.type("Their role", "foreman")
    office.click("Invite")
    anonymous().send(Server.reset.set_password(mailed_code("ann", since), "a-password"))

    ann = signed_in("ann")
    expect ann.send(Server.people.list()).size == 2
    office.click("Make ann@example.com agent")
    expect ann.send(Server.people.list()) fails e and e.kind is :forbidden
    office.click("Disable ann@example.com")
    expect ann.send(Server.people.list()) fails e and e.kind is :signed_out
  })
}

test "a foreman can't give a role, or change their equals or a manager" with scenarios {
  play(() => {
    ((ann, _), _) = (invited("ann", :foreman), invited("bo", :foreman))
    inviting = Server.people.invite("cy", "cy@example.com", :foreman)
    expect ann.send(inviting) fails e and e.kind is :forbidden
    for person in ann.send(Server.people.list()) {
      expect ann.send(Server.people.set_disabled(person.id, true)) fails e and e.kind is :forbidden
    }
  })
}

test "a manager can disable another, even the first, but not themselves" with scenarios {
  play(() => {
    ((ann, ann_id), first) = (invited("ann", :manager), signed_in("admin"))
    ann.send(Server.people.set_disabled(id_of(ann, "admin"), true))
    expect first.send(Server.people.list()) fails e and e.kind is :signed_out
    expect ann.send(Server.people.set_disabled(ann_id, true)) fails e and e.kind is :forbidden
  })
}

test "an invitation can't be deleted while it's for a ship's agent" with scenarios {
  play(() => {
    admin = signed_in("admin")
    admin.send(Server.people.invite("ann", "ann@example.com", :agent))
    ann_id = id_of(admin, "ann")
    id = admin.send(Server.ships.add(aurora(ann_id)))
    expect admin.send(Server.people.withdraw(ann_id)) fails e
      and e.message.contains("a ship's agent")

    _ = admin.send(Server.ships.update(id, Edit.of(aurora(ann_id), aurora(none))))
    admin.send(Server.people.withdraw(ann_id))
    expect admin.send(Server.people.list()).size == 1
  })
}
