import test_tabs
import server/scenarios { TestClient, anonymous, checkpoint }
import ./account { mailed_code, signed_in }
import ./main { play }
import ./people
import ./reset
import ./roles { Role }

// Returns someone whom the admin has invited, and their account's id.
pub fn invited(name: Str, role: Role = :farmer) -> (TestClient, Text) {
  (admin, since) = (signed_in("admin"), checkpoint())
  admin.send(Server.people.invite(name, "{name}@example.com", role))
  anonymous().send(Server.reset.set_password(mailed_code(name, since), "a-password"))
  (signed_in(name), id_of(admin, name))
}

pub fn id_of(staff: TestClient, name: Str) -> Text {
  everyone = staff.send(Server.people.list())
  copy (everyone.first_where(it => it.email == "{name}@example.com") else panic("not listed")).id
}

test "an admin invites someone as an adviser, demotes them, and disables them"
    with scenarios, test_tabs {
  play(() => {
    (office, since) = (signed_in("admin").open_tab("/"), checkpoint())
    office.click("People")
    office.type("Their name", "ann")
    office.type("Their email", "ann@example.com")
    office.type("Their role", "adviser")
    office.click("Invite")
    anonymous().send(Server.reset.set_password(mailed_code("ann", since), "a-password"))

    ann = signed_in("ann")
    expect ann.send(Server.people.list()).size == 2
    office.click("Change ann@example.com")
    office.click("Make farmer")
    expect ann.send(Server.people.list()) fails e and e.kind is :forbidden
    office.click("Change ann@example.com")
    office.click("Disable")
    expect office.is_visible("Disabled")
    expect ann.send(Server.people.list()) fails e and e.kind is :signed_out
  })
}

test "an invitation can be withdrawn, but not an account that's in use, nor one that outranks"
    with scenarios, test_tabs {
  play(() => {
    ((vi, _), (ann, ann_id), admin) = (invited("vi", :adviser), invited("ann"), signed_in("admin"))
    since = checkpoint()
    vi.send(Server.people.invite("bo", "bo@example.com", :farmer))
    admin.send(Server.people.invite("cy", "cy@example.com", :admin))
    code = mailed_code("bo", since)
    office = vi.open_tab("/people")
    office.click("Change bo@example.com")
    office.click("Withdraw the invitation")
    expect not office.is_visible("bo@example.com")
    expect anonymous().send(Server.reset.set_password(code, "a-password")) fails e
      and e.kind is :invalid

    expect vi.send(Server.people.withdraw(id_of(vi, "cy"))) fails e and e.kind is :forbidden
    expect vi.send(Server.people.withdraw(ann_id)) fails e and e.code == "in_use"
    expect ann.send(Server.account.me()).name == "ann"
  })
}

test "an adviser can't give a role, or change their equals or an admin" with scenarios {
  play(() => {
    ((ann, _), _) = (invited("ann", :adviser), invited("bo", :adviser))
    inviting = Server.people.invite("cy", "cy@example.com", :adviser)
    expect ann.send(inviting) fails e and e.kind is :forbidden
    for person in ann.send(Server.people.list()) {
      expect ann.send(Server.people.set_disabled(person.id, true)) fails e and e.kind is :forbidden
    }
  })
}

test "an admin can disable another, even the first, but not themselves" with scenarios {
  play(() => {
    ((ann, ann_id), first) = (invited("ann", :admin), signed_in("admin"))
    ann.send(Server.people.set_disabled(id_of(ann, "admin"), true))
    expect first.send(Server.people.list()) fails e and e.kind is :signed_out
    expect ann.send(Server.people.set_disabled(ann_id, true)) fails e and e.kind is :forbidden
  })
}
