import test_tabs { css }
import server/scenarios { TestClient }
import ./account { signed_in }
import ./main { play }
import ./people { invited }

pub fn add_department(manager: TestClient, name: Str, share: Share) -> Int {
  manager.send(Server.departments.add(Terms { name, share }))
}

test "a manager adds a department and changes its share" with scenarios, test_tabs {
  play(() => {
    tab = signed_in("manager").open_tab("/shares")
    tab.click("Add department")
    tab.type("Name", "Finance")
    tab.type("Share", "0")
    tab.click("Add")
    expect tab.is_visible("Enter a whole number from 1 to 100.")
    tab.type("Share", "3")
    tab.click("Add")
    expect tab.texts(css("td.share")) == ["3"]

    tab.click("Edit Finance")
    tab.type("Share", "5")
    tab.click("Save")
    expect tab.texts(css("td.share")) == ["5"]
  })
}

test "two departments can't have one name, however it's spelled" with scenarios {
  play(() => {
    manager = signed_in("manager")
    (_, sales) = (add_department(manager, "Finance", 1), add_department(manager, "Sales", 1))
    taken = "There's already a department called Finance."
    expect add_department(manager, " FINANCE ", 2) fails e and e.message == taken
    renaming = Edit.of(Terms { name: "Sales", share: 1 }, Terms { name: "finance", share: 1 })
    expect manager.send(Server.departments.update(sales, renaming)) fails e and e.message == taken
  })
}

test "a share isn't changed by an analyst, or from a screen that's out of date" with scenarios {
  play(() => {
    (manager, (analyst, _)) = (signed_in("manager"), invited("ana"))
    (id, was) = (add_department(manager, "Sales", 1), Terms { name: "Sales", share: 1 })
    raising = Server.departments.update(id, Edit.of(was, Terms { ..was, share: 9 }))
    expect analyst.send(raising) fails e and e.message == "Only a manager can do that."
    _ = manager.send(Server.departments.update(id, Edit.of(was, Terms { ..was, share: 2 })))
    expect manager.send(raising) fails e and e.code == "changed_elsewhere"
  })
}
