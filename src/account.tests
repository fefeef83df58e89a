import test_tabs { css, open_tab }
import server/scenarios
import ./cast { Cast, cast, invited, sign_in_by_form, signed_in }
import ./main { play }
import ./people

test "signing in takes the right password, which its owner can change" with scenarios, test_tabs {
  play(() => {
    (_, tab) = (invited("ann"), open_tab("/"))
    sign_in_by_form(tab, "ann", "a-wrong-one")
    expect tab.is_visible("Those details don't match an account.")
    sign_in_by_form(tab, "ann", "a-password")
    tab.visit("/account")
    tab.type("Current password", "a-password")
    tab.type("New password", "another-password")
    tab.click("Change password")
    expect tab.is_visible("Your password has been changed.")
  })
}

test "a manager changes their own name" with scenarios, test_tabs {
  play(() => {
    manager = signed_in("manager")
    tab = manager.open_tab("/account")
    tab.type("Your name", "Maya Okafor")
    tab.click("Change name")
    expect manager.send(Server.people.list())[0].name == "Maya Okafor"
  })
}

test "a lead or an analyst can't change their name, and is told who can" with scenarios, test_tabs {
  play(() => {
    Cast { ana, fay, .. } = cast()
    for (person, name) in [(ana, "ana"), (fay, "fay")] {
      expect person.send(Server.account.rename(Edit.of(name, "Manager"))) fails e
        and e.message == "Only a manager can do that."
      expect person.send(Server.account.me()).name == name
      tab = person.open_tab("/account")
      expect tab.texts(css("main dd")) == [name] and not tab.is_visible("Change name")
      expect tab.is_visible("Only a manager can change your name.")
    }
  })
}
