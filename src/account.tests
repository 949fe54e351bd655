import test_tabs { open_tab }
import server/scenarios { anonymous, checkpoint, wait }
import ./helpers/accounts { joined, sign_in_by_form, signed_in }
import ./main { play }
import ./people
import ./reset

test "signing in takes the right password, which its owner can change" with scenarios, test_tabs {
  play(() => {
    (_, tab) = (joined("ann"), open_tab("/"))
    sign_in_by_form(tab, "ann", "a-wrong-one")
    expect tab.is_visible("Those details don't match an account.")
    sign_in_by_form(tab, "ann", "a-password")
    tab.visit("/account")
    tab.type("Current password", "a-password")
    tab.type("New password", "another-password")
    tab.click("Change password")
    expect tab.is_visible("Your password has been changed.")
  })
}

test "a visitor can't get an account, from the page or from the server" with scenarios, test_tabs {
  play(() => {
    (tab, since) = (open_tab("/"), checkpoint())
    expect tab.is_visible("Sign in") and not tab.is_visible("Create an account")

    // The page never sends this, so it's written out as a stranger would send it.
    code = each("null", `"abcd-efgh-jkmn"`)
    sent = `{"name":"ann","email":"ann@example.com","password":"a-password","code":` + code + "}"
    refusal = anonymous().post("/_calls/account/join", sent)
    expect refusal.status() == 403 and refusal.contains("You need an invitation")
    anonymous().send(Server.reset.send_link("ann@example.com"))
    wait(1m)
    expect since.outgoing_calls("MAIL ann@example.com").is_empty()
    expect signed_in("admin").send(Server.people.list()).map(it => it.name) == ["Admin"]
    expect anonymous().send(Server.account.sign_in("ann@example.com", "a-password")) fails _
  })
}
