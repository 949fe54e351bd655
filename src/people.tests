import test_tabs { css, open_tab }
import server/scenarios { anonymous, checkpoint }
import ./helpers/accounts { id_of_person, invited, joined, mailed_code, sign_in_by_form, signed_in }
import ./helpers/editor { add_trigger, add_word, two_phrases }
import ./helpers/screens { check, grid_in }
import ./helpers/volunteer { miss_a_round }
import ./main { play }
import ./people
import ./reset

test "an admin invites someone as an editor, demotes them, and disables them"
    with scenarios, test_tabs {
  play(() => {
    (office, since) = (signed_in("admin").open_tab("/account"), checkpoint())
    office.click("Account menu")
    office.click("People")
    office.type("Their name", "ann")
    office.type("Their email", "ann@example.com")
    office.type("Their role", "editor")
    office.click("Invite")
    anonymous().send(Server.reset.set_password(mailed_code("ann", since), "a-password"))

    ann = signed_in("ann")
    expect ann.send(Server.people.list()).size == 2
    office.click("Make ann@example.com volunteer")
    expect ann.send(Server.people.list()) fails e and e.kind is :forbidden
    office.click("Disable ann@example.com")
    expect ann.send(Server.people.list()) fails e and e.kind is :signed_out
  })
}

test "someone whom an editor invites chooses a password, signs in and practises"
    with scenarios, test_tabs {
  play(() => {
    ((eleri, _), since) = (invited("eleri", :editor), checkpoint())
    _ = (add_trigger(eleri, "dy", "your", :soft), add_word(eleri, "ci", "dog"))
    office = eleri.open_tab("/team")
    office.click("Invite someone")
    office.type("Their name", "Nia")
    office.type("Their email", "nia@example.com")
    office.click("Invite")

    tab = open_tab("/reset#{mailed_code("nia", since)}")
    tab.type("Password", "her-own-password")
    tab.click("Set password")
    tab.click("Sign in with it")
    sign_in_by_form(tab, "nia", "her-own-password")
    tab.click("Start practising")
    check(tab, "gi")
    expect tab.is_visible("Cywir!")
  })
}

test "a volunteer can't invite anyone, and nor can a visitor" with scenarios {
  play(() => {
    inviting = Server.people.invite("cy", "cy@example.com", :volunteer)
    expect invited("nia").0.send(inviting) fails e and e.kind is :forbidden
    expect anonymous().send(inviting) fails e and e.kind is :signed_out
    expect signed_in("admin").send(Server.people.list()).map(it => it.name) == ["Admin", "nia"]
  })
}

test "editors can't give a role, or change their equals or an admin" with scenarios {
  play(() => {
    ((ann, _), _) = (invited("ann", :editor), invited("bo", :editor))
    inviting = Server.people.invite("cy", "cy@example.com", :editor)
    expect ann.send(inviting) fails e and e.kind is :forbidden
    for person in ann.send(Server.people.list()) {
      expect ann.send(Server.people.set_disabled(person.id, true)) fails e and e.kind is :forbidden
    }
  })
}

test "an admin can disable another, even the first, but not themselves" with scenarios {
  play(() => {
    ((ann, ann_id), first) = (invited("ann", :admin), signed_in("admin"))
    ann.send(Server.people.set_disabled(id_of_person(ann, "admin"), true))
    expect first.send(Server.people.list()) fails e and e.kind is :signed_out
    expect ann.send(Server.people.set_disabled(ann_id, true)) fails e and e.kind is :forbidden
  })
}

test "a deleted invitation leaves both lists, ends its link and frees its address"
    with scenarios, test_tabs {
  play(() => {
    (admin, since) = (signed_in("admin"), checkpoint())
    admin.send(Server.people.invite("Nia", "nia@example.com", :volunteer))
    office = admin.open_tab("/people")
    expect office.texts(css(".list li > div"))
      == ["Admin (admin@example.com) admin", "Nia (nia@example.com) volunteer, invited"]
    expect admin.open_tab("/team").texts(css(".volunteers td:nth-child(1)")) == ["Admin", "Nia"]

    hers = open_tab("/reset#{mailed_code("nia", since)}", browser: "phone")
    office.click("Delete nia@example.com")
    expect office.texts(css(".list li > div")) == ["Admin (admin@example.com) admin"]
    expect admin.open_tab("/team").texts(css(".volunteers td:nth-child(1)")) == ["Admin"]
    hers.type("Password", "a-password")
    hers.click("Set password")
    expect hers.is_visible("This link has been used or has expired.")

    expect invited("nia").0.send(Server.account.my_name()) == "nia"
  })
}

test "someone who is disabled keeps her marks, and carries on once she's enabled"
    with scenarios, test_tabs {
  play(() => {
    (admin, _) = two_phrases()
    miss_a_round(joined("nia"))
    (office, hers) = (admin.open_tab("/people"), open_tab("/", browser: "phone"))
    office.click("Disable nia@example.com")
    sign_in_by_form(hers, "nia", "a-password")
    expect hers.is_visible("That account has been disabled.")

    team = admin.open_tab("/team")
    expect team.texts(css(".volunteers td:is(:nth-child(1), :nth-child(3))"))
      == ["Admin", "0", "nia", "2"]
    expect grid_in(team).ends_with("All triggers 0/2 0/1 0/1")

    office.click("Enable nia@example.com")
    sign_in_by_form(hers, "nia", "a-password")
    expect hers.texts(css(".spots .topic, .spots small"))
      == ["dy (your)", "1 slip · 3 right to clear"]
  })
}
