import test_tabs { css }
import server/scenarios { anonymous, kill, start, wait }
import ./cast { Cast, cast, signed_in }
import ./desks { busy_desk, play_on_desk_with_odd_rows }
import ./main { play }
import ./steps { as_worded, ask, list_titles, reword }

test "a lead's new requests go to the bottom of their list" with scenarios, test_tabs {
  play(() => {
    Cast { fay, sam, .. } = cast()
    ask(sam, "Pipeline")
    tab = fay.open_tab("/")
    tab.click("Our list")
    expect tab.is_visible("Nothing is waiting.")
    for title in ["Budget", "Audit"] {
      tab.click("New request")
      for unseen in [" ", "\u{200e}"] {
        tab.type("What do you need?", unseen)
        tab.click("Add request")
        expect tab.has_text(css("dialog .field"), "Say what you need, in up to 120 characters.")
      }

      tab.type("What do you need?", title)
      tab.click("Add request")
    }

    expect tab.texts(css(".ranked .title")) == ["Budget", "Audit"]
  })
}

test "a title with nothing visible is refused, in a new request and in an edit" with scenarios {
  play(() => {
    fay = cast().fay
    ask(fay, "Budget")
    as_blank = "Say what you need, in up to 120 characters."
    for title in ["\u{0}", "\u{200e}", "\u{0} \u{200e}"] {
      expect ask(fay, title) fails e and e.message == as_blank
      expect reword(fay, 1, Wording { title }) fails e and e.message == as_blank
    }

    expect list_titles(fay) == ["Budget"]
    for title in ["Q3", "売上"] {
      ask(fay, title)
      reword(fay, 1, Wording { title })
    }

    expect list_titles(fay) == ["売上", "Q3", "売上"]
  })
}

test "a saved title with nothing visible can be kept or replaced, but not by another like it"
    with scenarios, test_tabs {
  play_on_desk_with_odd_rows(() => {
    fay = signed_in("fay")
    reword(fay, 2, Wording { title: "\u{200e}", details: "By month." })
    tab = fay.open_tab("/requests/2")
    tab.click("Edit")
    tab.type("What do you need?", "\u{200f}")
    tab.click("Save")
    expect tab.has_text(css("dialog .field"), "Say what you need, in up to 120 characters.")
    tab.type("What do you need?", "Audit")
    tab.click("Save")
    expect list_titles(fay) == ["Audit"]
  })
}

test "a request is added once whatever the network does, and outlasts a restart"
    with scenarios, test_tabs {
  play(() => {
    fay = cast().fay
    tab = fay.open_tab("/departments/1")
    tab.click("New request")
    tab.type("What do you need?", "Budget")
    tab.set_network(each(:lost_request(1), :lost_reply(1), :repeat(5s)))
    tab.click("Add request")
    wait(45s)
    kill()
    start([])
    expect list_titles(fay) == ["Budget"]
  })
}

test "only its own lead can edit or withdraw a request" with scenarios {
  play(() => {
    Cast { manager, ana, fay, sam } = cast()
    number = ask(fay, "Budget")
    rewriting = Server.lists.rewrite(
      number,
      Edit.of(Wording { title: "Budget" }, Wording { title: "Forecast" }),
    )
    withdrawing = Server.lists.withdraw(as_worded(number, "Budget"))
    expect sam.send(rewriting) fails e and e.kind is :not_found
    expect sam.send(withdrawing) fails e and e.kind is :not_found
    for teammate in [manager, ana] {
      expect ask(teammate, "Mine") fails e and e.kind is :forbidden
      expect teammate.send(rewriting) fails e and e.kind is :forbidden
      expect teammate.send(withdrawing) fails e and e.kind is :forbidden
    }

    _ = fay.send(rewriting)
    expect list_titles(fay) == ["Forecast"]
    expect fay.send(withdrawing) fails e and e.code == "changed_elsewhere"
    fay.send(Server.lists.withdraw(as_worded(number, "Forecast")))
    expect list_titles(fay).is_empty()
    expect fay.send(rewriting) fails e and e.message == "That request has been withdrawn."
  })
}

test "a list is read by its lead and the team, and by nobody else" with scenarios {
  play(() => {
    Cast { ana, fay, sam, .. } = cast()
    ask(fay, "Budget")
    expect list_titles(ana) == ["Budget"]
    expect list_titles(sam) fails e and e.message == "That's another department's list."
    expect list_titles(anonymous()) fails e and e.kind is :signed_out
  })
}

test "a lead sees where each request falls in the queue, before and after a move"
    with scenarios, test_tabs {
  play(() => {
    tab = busy_desk().fay.open_tab("/departments/1")
    expect tab.texts(css(".ranked .title")) == ["Tax", "Audit", "Cash"]
    expect tab.texts(css(".ranked .badge"))
      == ["Needs an estimate", "2nd in the queue", "3rd in the queue"]
    expect tab.texts(css(".wait")) == ["10 h of work ahead", "12 h of work ahead"]
    expect tab.texts(css(".stats dd"))
      == ["2nd", "of 4 in the queue", "6 h", "6 h of it in progress", "3 h", "with a share of 2"]
    expect tab.texts(css(".jobs .title")) == ["Budget"]

    tab.click("Move Cash to the top")
    expect tab.texts(css(".ranked .badge"))
      == ["2nd in the queue", "Needs an estimate", "4th in the queue"]
    expect tab.texts(css(".strand:not(.faint)")) == ["2", "4"]
    tab.visit("/requests/3")
    expect tab.texts(css("dd.place")) == ["4th"]
      and tab.texts(css(".wait")) == ["21.5 h of work ahead"]
  })
}

test "the team reads a list with nothing to change it by" with scenarios, test_tabs {
  play(() => {
    tab = busy_desk().manager.open_tab("/departments/2")
    expect tab.texts(css(".ranked .badge")) == ["Up next", "4th in the queue"]
    expect tab.is_visible("Nothing is being worked on.") and tab.count(css("main button")) == 0
  })
}
