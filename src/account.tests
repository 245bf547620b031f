import test_tabs { BrowserTab, open_tab }
import server/scenarios {
  Checkpoint, TestClient, anonymous, as_user, becomes_true, checkpoint, consistently, last_as_reply,
}
import ./helpers { joined, play, sign_in_by_form, signed_in }
import ./people

test "signing in takes the right password, which its owner can change" with scenarios, test_tabs {
  play(() => {
    (_, tab) = (joined("ann"), open_tab("/"))
    sign_in_by_form(tab, "ann", "a-wrong-one")
    expect tab.is_visible("Those details don't match an account.")
    sign_in_by_form(tab, "ann", "a-password")
    tab.visit("/account")
    tab.type("Current password", "a-password")
    tab.type("New password", "another-password")
    tab.click("Change password")
    expect tab.is_visible("Your password has been changed.")
  })
}

test "a visitor is told to ask for an invitation, and can't join" with scenarios, test_tabs {
  play(() => {
    (tab, since) = (open_tab("/"), checkpoint())
    expect not tab.is_visible("Create an account")
    expect tab.is_visible("New here? Ask your tutor for an invitation.")

    code = each(none, some("k7qm-2x9d-ht4b"))
    joining = Server.account.join("Eve", "eve@example.com", "a-password", code)
    expect anonymous().send(joining) fails e and e.kind is :forbidden
    expect consistently(20s, () => since.outgoing_calls("MAIL").is_empty())
    expect signed_in("admin").send(Server.people.list()).map(it => it.email)
      == ["admin@example.com"]

    sign_in_by_form(tab, "eve", "a-password")
    expect tab.is_visible("Those details don't match an account.")
  })
}
