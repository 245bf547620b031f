import test_tabs { css, open_tab }
import server/scenarios { TestClient, anonymous, becomes_true, checkpoint }
import ./helpers {
  id_of, invited, mailed_code, play, publish, short_library, sign_in_by_form, signed_in,
}
import ./people
import ./reset

test "an admin invites someone as a tutor, demotes them, and disables them"
    with scenarios, test_tabs {
  play(() => {
    (office, since) = (signed_in("admin").open_tab("/account"), checkpoint())
    office.click("People")
    office.type("Their name", "ann")
    office.type("Their email", "ann@example.com")
    office.type("Their role", "tutor")
    office.click("Invite")
    anonymous().send(Server.reset.set_password(mailed_code("ann", since), "a-password"))

    ann = signed_in("ann")
    expect ann.send(Server.people.list()).size == 2
    office.click("Make ann@example.com learner")
    expect ann.send(Server.people.list()) fails e and e.kind is :forbidden
    office.click("Disable ann@example.com")
    expect ann.send(Server.people.list()) fails e and e.kind is :signed_out
  })
}

test "a tutor with no learners is led to invite one, who can then practice"
    with scenarios, test_tabs {
  play(() => {
    (tess, _) = invited("tess", :tutor)
    _ = publish(tess, short_library)
    (office, watching, since) =
      (tess.open_tab("/learners"), tess.open_tab("/learners"), checkpoint())
    office.click("Invite learners under People")
    office.type("Their name", "Di")
    office.type("Their email", "di@example.com")
    office.click("Invite")

    tab = open_tab("/reset#{mailed_code("di", since)}")
    tab.type("Password", "a-password")
    tab.click("Set password")
    tab.click("Sign in with it")
    sign_in_by_form(tab, "di", "a-password")
    tab.click("Start Library")
    expect tab.address() == "/attempts/1" and tab.is_visible("Next heading")

    expect becomes_true(5s, () => watching.texts(css("td")) == ["Di", "Too early to tell", "1"])
    expect not watching.is_visible("Invite learners under People")
  })
}

test "a tutor can't give a role, or change their equals or an admin" with scenarios {
  play(() => {
    ((ann, _), _) = (invited("ann", :tutor), invited("bo", :tutor))
    inviting = Server.people.invite("cy", "cy@example.com", :tutor)
    expect ann.send(inviting) fails e and e.kind is :forbidden
    for person in ann.send(Server.people.list()) {
      expect ann.send(Server.people.set_disabled(person.id, true)) fails e and e.kind is :forbidden
    }
  })
}

test "an admin can disable another, even the first, but not themselves" with scenarios {
  play(() => {
    ((ann, ann_id), first) = (invited("ann", :admin), signed_in("admin"))
    ann.send(Server.people.set_disabled(id_of(ann, "admin"), true))
    expect first.send(Server.people.list()) fails e and e.kind is :signed_out
    expect ann.send(Server.people.set_disabled(ann_id, true)) fails e and e.kind is :forbidden
  })
}
