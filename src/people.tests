import test_tabs { open_tab }
import server/scenarios { TestClient, anonymous, checkpoint }
import ./account { mailed_code, signed_in }
import ./main { play }
import ./people
import ./reset
import ./roles { Role }

// Returns someone whom the registrar has invited, and their account's id.
pub fn invited(name: Str, role: Role = :developer) -> (TestClient, Text) {
  (registrar, since) = (signed_in("registrar"), checkpoint())
  registrar.send(Server.people.invite(name, "{name}@example.com", role))
  anonymous().send(Server.reset.set_password(mailed_code(name, since), "a-password"))
  (signed_in(name), id_of(registrar, name))
}

pub fn id_of(staff: TestClient, name: Str) -> Text {
  everyone = staff.send(Server.people.list())
  copy (everyone.first_where(it => it.email == "{name}@example.com") else panic("not listed")).id
}

test "a registrar invites a dispatcher, changes their role, and disables them"
    with scenarios, test_tabs {
  play(() => {
    (office, since) = (signed_in("registrar").open_tab("/account"), checkpoint())
    office.click("People")
    office.click("Invite someone")
    office.type("Their name", "ann")
    office.type("Their email", "ann@example.com")
    office.type("Their role", "dispatcher")
    office.click("Invite")
    anonymous().send(Server.reset.set_password(mailed_code("ann", since), "a-password"))

    ann = signed_in("ann")
    expect ann.send(Server.account.me()).role == :dispatcher
    office.click("Change ann@example.com")
    office.click("Make developer")
    expect ann.send(Server.account.me()).role == :developer
    office.click("Change ann@example.com")
    office.click("Disable")
    expect ann.send(Server.account.me()) fails e and e.kind is :signed_out
  })
}

test "a dispatcher can't list, invite, promote or disable anyone" with scenarios {
  play(() => {
    ((dee, _), (_, ann_id)) = (invited("dee", :dispatcher), invited("ann"))
    inviting = Server.people.invite("cy", "cy@example.com", :developer)
    expect dee.send(inviting) fails e and e.kind is :forbidden
    expect dee.send(Server.people.list()) fails e and e.kind is :forbidden
    expect dee.send(Server.people.set_role(ann_id, :dispatcher)) fails e and e.kind is :forbidden
    expect dee.send(Server.people.set_disabled(ann_id, true)) fails e and e.kind is :forbidden
  })
}

test "a registrar can disable another, even the first, but not themselves" with scenarios {
  play(() => {
    ((ann, ann_id), first) = (invited("ann", :registrar), signed_in("registrar"))
    ann.send(Server.people.set_disabled(id_of(ann, "registrar"), true))
    expect first.send(Server.people.list()) fails e and e.kind is :signed_out
    expect ann.send(Server.people.set_disabled(ann_id, true)) fails e and e.kind is :forbidden
  })
}
