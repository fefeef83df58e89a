import test_tabs { css }
import server/scenarios { TestClient, anonymous, kill, start, wait }
import ./cast { Cast, ask, cast, finance }
import ./main { play }

fn titles(viewer: TestClient) -> List<Text> {
  viewer.send(Server.lists.of_department(finance)).waiting.map(it => it.title else "hidden")
}

pub fn as_worded(number: Int, title: Str) -> Seen<AsRead> {
  Seen.of(AsRead { number, wording: Wording { title } })
}

test "a lead's new requests go to the bottom of their list" with scenarios, test_tabs {
  play(() => {
    Cast { fay, sam, .. } = cast()
    ask(sam, "Pipeline")
    tab = fay.open_tab("/")
    tab.click("Our list")
    expect tab.is_visible("Nothing is waiting.")
    for title in ["Budget", "Audit"] {
      tab.click("New request")
      tab.type("What do you need?", " ")
      tab.click("Add request")
      expect tab.is_visible("Say what you need, in up to 120 characters.")
      tab.type("What do you need?", title)
      tab.click("Add request")
    }

    expect tab.texts(css(".ranked .title")) == ["Budget", "Audit"]
  })
}

test "a request is added once whatever the network does, and outlasts a restart"
    with scenarios, test_tabs {
  play(() => {
    fay = cast().fay
    tab = fay.open_tab("/departments/1")
    tab.click("New request")
    tab.type("What do you need?", "Budget")
    tab.set_network(each(:lost_request(1), :lost_reply(1), :repeat(5s)))
    tab.click("Add request")
    wait(45s)
    kill()
    start([])
    expect titles(fay) == ["Budget"]
  })
}

test "only its own lead can edit or withdraw a request" with scenarios {
  play(() => {
    Cast { manager, ana, fay, sam } = cast()
    number = ask(fay, "Budget")
    rewriting = Server.lists.rewrite(
      number,
      Edit.of(Wording { title: "Budget" }, Wording { title: "Forecast" }),
    )
    withdrawing = Server.lists.withdraw(as_worded(number, "Budget"))
    expect sam.send(rewriting) fails e and e.kind is :not_found
    expect sam.send(withdrawing) fails e and e.kind is :not_found
    for teammate in [manager, ana] {
      expect ask(teammate, "Mine") fails e and e.kind is :forbidden
      expect teammate.send(rewriting) fails e and e.kind is :forbidden
      expect teammate.send(withdrawing) fails e and e.kind is :forbidden
    }

    _ = fay.send(rewriting)
    expect titles(fay) == ["Forecast"]
    expect fay.send(withdrawing) fails e and e.code == "changed_elsewhere"
    fay.send(Server.lists.withdraw(as_worded(number, "Forecast")))
    expect titles(fay).is_empty()
    expect fay.send(rewriting) fails e and e.message == "That request has been withdrawn."
  })
}

test "a list is read by its lead and the team, and by nobody else" with scenarios {
  play(() => {
    Cast { ana, fay, sam, .. } = cast()
    ask(fay, "Budget")
    expect titles(ana) == ["Budget"]
    expect titles(sam) fails e and e.message == "That's another department's list."
    expect titles(anonymous()) fails e and e.kind is :signed_out
  })
}
