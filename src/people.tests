import test_tabs
import server/scenarios { anonymous, checkpoint }
import ./helpers { id_of, invited, mailed_code, signed_in }
import ./main { play }
import ./reset

test "an admin invites someone as a lead, demotes them, and disables them"
    with scenarios, test_tabs {
  play(() => {
    (office, since) = (signed_in("admin").open_tab("/account"), checkpoint())
    office.click("People")
    office.type("Their name", "ann")
    office.type("Their email", "ann@example.com")
    office.type("Their role", "lead")
    office.click("Invite")
    anonymous().send(Server.reset.set_password(mailed_code("ann", since), "a-password"))

    ann = signed_in("ann")
    expect ann.send(Server.people.list()).size == 2
    office.click("Make ann@example.com analyst")
    expect ann.send(Server.people.list()) fails e and e.kind is :forbidden
    office.click("Disable ann@example.com")
    expect ann.send(Server.people.list()) fails e and e.kind is :signed_out
  })
}

test "a lead invites an analyst and disables them, but can't promote them" with scenarios {
  play(() => {
    (lea, since) = (invited("lea", :lead), checkpoint())
    lea.send(Server.people.invite("ann", "ann@example.com", :analyst))
    anonymous().send(Server.reset.set_password(mailed_code("ann", since), "a-password"))
    (ann, ann_id) = (signed_in("ann"), id_of(lea, "ann"))
    expect lea.send(Server.people.set_role(ann_id, :lead)) fails e and e.kind is :forbidden
    expect not ann.send(Server.account.is_lead())

    lea.send(Server.people.set_disabled(ann_id, true))
    expect ann.send(Server.account.is_lead()) fails e and e.kind is :signed_out
  })
}

test "a lead can't give a role, or change their equals or an admin" with scenarios {
  play(() => {
    (ann, _) = (invited("ann", :lead), invited("bo", :lead))
    inviting = Server.people.invite("cy", "cy@example.com", :lead)
    expect ann.send(inviting) fails e and e.kind is :forbidden
    for person in ann.send(Server.people.list()) {
      expect ann.send(Server.people.set_disabled(person.id, true)) fails e and e.kind is :forbidden
    }
  })
}

test "an admin can disable another, even the first, but not themselves" with scenarios {
  play(() => {
    (ann, first) = (invited("ann", :admin), signed_in("admin"))
    ann_id = id_of(ann, "ann")
    ann.send(Server.people.set_disabled(id_of(ann, "admin"), true))
    expect first.send(Server.people.list()) fails e and e.kind is :signed_out
    expect ann.send(Server.people.set_disabled(ann_id, true)) fails e and e.kind is :forbidden
  })
}
