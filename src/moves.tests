// Which moves the server accepts, and what it saves. move_screens.tests has those made on the page.
import server/scenarios
import ./cast { Cast, cast }
import ./lists
import ./main { play }
import ./steps { as_worded, ask, end_hold, hold, list_titles, queue_numbers, queue_up }

const list_changed = "Your list has just changed. Please try that move again."

test "nobody else can reorder a list, and a lead can't reach into another" with scenarios {
  play(() => {
    Cast { manager, ana, fay, sam } = cast()
    (pipeline, budget, audit) = (ask(sam, "Pipeline"), ask(fay, "Budget"), ask(fay, "Audit"))
    expect sam.send(Server.lists.move(audit, budget)) fails e and e.kind is :not_found
    for teammate in [manager, ana] {
      expect teammate.send(Server.lists.move(audit, budget)) fails e
        and e.message == "Only the department's lead can do that."
    }

    expect fay.send(Server.lists.move(audit, pipeline)) fails e and e.kind is :invalid
    expect list_titles(fay) == ["Budget", "Audit"]
  })
}

test "a move is refused unless it lands below just the requests that the lead saw above it"
    with scenarios {
  play(() => {
    fay = cast().fay
    for title in ["Budget", "Audit", "Cash", "Tax"] { ask(fay, title) }
    for unlike in [Set<Int>(), Set.of([1]), Set.of([1, 2, 3])] {
      expect fay.send(Server.lists.move(4, 3, unlike)) fails e and e.message == list_changed
    }

    expect fay.send(Server.lists.move(1, none, Set.of([2, 3]))) fails e
      and e.message == list_changed
    expect list_titles(fay) == ["Budget", "Audit", "Cash", "Tax"]

    // One that has left the list makes no difference.
    fay.send(Server.lists.withdraw(as_worded(1, "Budget")))
    fay.send(Server.lists.move(4, 3, Set.of([1, 2])))
    expect list_titles(fay) == ["Audit", "Tax", "Cash"]
  })
}

test "a request that's on hold during a move comes back to the rank that it had" with scenarios {
  play(() => {
    Cast { ana, fay, .. } = cast(finance_share: 1)
    for title in ["A", "B", "C", "D"] { queue_up(fay, ana, title, 8) }
    hold(fay, 3)
    fay.send(Server.lists.move(4, 1, Set<Int>()))
    expect list_titles(fay) == ["D", "A", "B"]
    end_hold(fay, 3)
    expect list_titles(fay) == ["D", "A", "C", "B"] and queue_numbers(ana) == [4, 1, 3, 2]
  })
}
