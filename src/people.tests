import test_tabs { css }
import server/scenarios { anonymous, checkpoint, wait }
import ./account
import ./cast { Cast, add_department, cast, finance, id_of, invited, mailed_code, signed_in }
import ./lists
import ./main { play }
import ./people
import ./reset
import ./steps { ask, comment_on, summary }

test "a manager invites a lead, makes them an analyst, and disables them"
    with scenarios, test_tabs {
  play(() => {
    manager = signed_in("manager")
    (_, sales) = (add_department(manager, "Finance", 1), add_department(manager, "Sales", 1))
    (office, since) = (manager.open_tab("/people"), checkpoint())
    office.click("Invite someone")
    office.type("Their name", "Ann")
    office.type("Their email", "ann@example.com")
    office.click("Invite")
    expect office.is_visible("Choose the department that they lead.")
    office.type("Their department", "Sales")
    office.click("Invite")
    expect office.texts(css("td.post")) == ["Lead of Sales", "Manager"]
    expect office.texts(css("td.presence")) == ["Invited", "Active"]

    anonymous().send(Server.reset.set_password(mailed_code("ann", since), "a-password"))
    ann = signed_in("ann")
    expect ann.send(Server.account.me()).department_id == sales

    office.click("Manage ann@example.com")
    office.click("Change role")
    office.type("Their role", "Analyst")
    office.click("Save")
    expect office.texts(css("td.post")) == ["Analyst", "Manager"]
    expect ann.send(Server.account.me()).department_id is none

    office.click("Manage ann@example.com")
    office.click("Disable")
    expect ann.send(Server.account.me()) fails e and e.kind is :signed_out
  })
}

test "only a manager can invite someone, give them a role or disable them" with scenarios {
  play(() => {
    sales = add_department(signed_in("manager"), "Sales", 1)
    ((ann, _), (_, bo_id)) =
      (invited("ann", each(:analyst, :lead), sales), invited("bo", :lead, sales))
    (lead, analyst) = (Post { role: :lead, department_id: sales }, Post { role: :analyst })
    expect ann.send(Server.people.invite("cy", "cy@example.com", lead)) fails e
      and e.kind is :forbidden
    expect ann.send(Server.people.set_post(bo_id, Edit.of(lead, analyst))) fails e
      and e.kind is :forbidden
    expect ann.send(Server.people.set_disabled(bo_id, true)) fails e and e.kind is :forbidden
    expect ann.send(Server.people.send_new_link(bo_id)) fails e and e.kind is :forbidden
  })
}

test "a manager renames a lead, whose account is otherwise as it was" with scenarios, test_tabs {
  play(() => {
    Cast { manager, ana, fay, .. } = cast()
    comment_on(fay, ask(fay, "Budget"), "Soon, please.")
    var expected = manager.send(Server.people.list())
    for person in expected {
      for other in [fay, ana] {
        expect other.send(Server.people.rename(person.id, Edit.of(person.name, "Boss"))) fails e
          and e.kind is :forbidden
          and e.message == "Only a manager can do that."
      }
    }

    office = manager.open_tab("/people")
    office.click("Manage fay@example.com")
    office.click("Change name")
    office.type("Their name", "Fay Lindqvist")
    office.click("Save")
    for edit person in expected {
      if person.name == "fay" { person.name = "Fay Lindqvist" }
    }

    expect manager.send(Server.people.list()) == expected
    expect office.has_text(css("table"), "Fay Lindqvist")
    expect fay.send(Server.account.me()).department_id == finance
    expect fay.open_tab("/requests/1").texts(css(".deed"))
      == ["Fay Lindqvist asked for it", "Fay Lindqvist commented"]
  })
}

test "a late rename doesn't undo another, or name someone who has gone" with scenarios {
  play(() => {
    manager = signed_in("manager")
    manager.send(Server.people.invite("Ann", "ann@example.com", Post { role: :analyst }))
    id = id_of(manager, "ann")
    late = Server.people.rename(id, Edit.of("Ann", "Annie"))
    _ = manager.send(Server.people.rename(id, Edit.of("Ann", "Anne")))
    expect manager.send(late) fails e and e.code == "changed_elsewhere"
    manager.send(Server.people.withdraw(id))
    expect manager.send(late) fails e and e.message == "That person no longer has an account."
  })
}

test "a manager can disable another, even the first, but not themselves" with scenarios {
  play(() => {
    ((ann, ann_id), first) = (invited("ann", :manager), signed_in("manager"))
    ann.send(Server.people.set_disabled(id_of(ann, "manager"), true))
    expect first.send(Server.people.list()) fails e and e.kind is :signed_out
    expect ann.send(Server.people.set_disabled(ann_id, true)) fails e and e.kind is :forbidden
  })
}

test "an invitation that has expired is sent again, but not to someone who has joined"
    with scenarios, test_tabs {
  play(() => {
    first = checkpoint()
    signed_in("manager")
      .send(Server.people.invite("Ann", "ann@example.com", Post { role: :analyst }))
    old_code = mailed_code("ann", first)
    wait(200h)
    expect anonymous().send(Server.reset.set_password(old_code, "a-password")) fails _

    (manager, second) = (signed_in("manager"), checkpoint())
    office = manager.open_tab("/people")
    office.click("Manage ann@example.com")
    office.click("Send a new link")
    anonymous().send(Server.reset.set_password(mailed_code("ann", second), "a-password"))

    promoting = Server.people.invite("Ann", "ann@example.com", Post { role: :manager })
    expect manager.send(promoting) fails e and e.message.contains("already has an account")
    expect manager.send(Server.people.send_new_link(id_of(manager, "ann"))) fails e
      and e.message.contains("already has an account")
    expect signed_in("ann").send(Server.account.me()).role is :analyst
  })
}

test "a lead who moves to another department loses the old one at once" with scenarios {
  play(() => {
    Cast { manager, fay, .. } = cast()
    number = ask(fay, "Budget")
    transfer =
      Edit.of(Post { role: :lead, department_id: 1 }, Post { role: :lead, department_id: 2 })
    _ = manager.send(Server.people.set_post(id_of(manager, "fay"), transfer))
    expect fay.send(Server.lists.move(number, none)) fails e and e.kind is :not_found
    expect summary(fay, number) fails e and e.kind is :not_found
    expect summary(fay, ask(fay, "Pipeline")).department.name == "Sales"
  })
}

test "a new link that's asked for just as the invitation is withdrawn doesn't bring it back"
    with scenarios, test_tabs {
  play(() => {
    (manager, (meg, _)) = (signed_in("manager"), invited("meg", :manager))
    manager.send(Server.people.invite("Ann", "ann@example.com", Post { role: :manager }))
    office = manager.open_tab("/people")
    office.click("Manage ann@example.com")
    office.set_network(:late_request(5s))
    office.click("Send a new link")
    meg.send(Server.people.withdraw(id_of(meg, "ann")))
    wait(7s)
    expect meg.send(Server.people.list()).map(it => it.name) == ["Manager", "meg"]
    expect office.has_text(css("body"), "That person no longer has an account.")
  })
}

type Rethink = withdraw | demote | move_to_finance | correct_name | disable

test "no late press on someone's row undoes what another manager has decided about them"
    with scenarios, test_tabs {
  set_time_limit(120s)
  play(() => {
    (manager, (meg, _)) = (signed_in("manager"), invited("meg", :manager))
    in_finance = Post { role: :lead, department_id: add_department(meg, "Finance", 1) }
    (first, analyst) = (Post { role: :manager }, Post { role: :analyst })
    manager.send(Server.people.invite("Ann", "ann@example.com", first))
    (office, id) = (manager.open_tab("/people"), id_of(meg, "ann"))

    office.click("Manage ann@example.com")
    office.set_network(:late_request(5s))
    button = each("Send a new link", "Disable", "Change role", "Change name")
    office.click(button)
    if button.starts_with("Change") { office.click("Save") }

    match each(Rethink.all) {
      :withdraw => meg.send(Server.people.withdraw(id))
      :demote => _ = meg.send(Server.people.set_post(id, Edit.of(first, analyst)))
      :move_to_finance => _ = meg.send(Server.people.set_post(id, Edit.of(first, in_finance)))
      :correct_name => meg.send(Server.people.invite("Anne", "ann@example.com", first))
      :disable => meg.send(Server.people.set_disabled(id, true))
    }

    var expected = meg.send(Server.people.list())
    for edit person in expected {
      if person.id == id and button == "Disable" { person.presence = :disabled }
    }

    wait(7s)
    expect meg.send(Server.people.list()) == expected
  })
}
