import test_tabs { css }
import server/scenarios { becomes_true }
import ./cast { Cast, cast, finance, id_of }
import ./jobs
import ./main { play }
import ./requests
import ./steps {
  as_shown, ask, comment_on, estimate, hold, progress, queue_numbers, queue_up, reword, start_job,
}
import ./timesheet
import ./wordings { Wording }

test "a lead and an analyst talk over a request, and other leads can't" with scenarios, test_tabs {
  play(() => {
    Cast { ana, fay, sam, .. } = cast()
    number = ask(fay, "Budget")
    (analyst, lead) = (ana.open_tab("/requests/1"), fay.open_tab("/departments/1"))
    analyst.type("Your comment", "Which year?")
    analyst.click("Comment")
    ask(sam, "Pipeline")
    expect becomes_true(5s, () => lead.is_visible("“Which year?”"))
    expect lead.texts(css(".latest .deed")) == ["ana commented", "fay asked for it"]
    analyst.visit("/work")
    expect analyst.texts(css(".latest .title")) == ["Pipeline", "Budget", "Budget"]

    expect sam.send(Server.history.comment(number, "Hello")) fails e and e.kind is :not_found
    expect sam.send(Server.history.of_request(number)) fails e and e.kind is :not_found
    expect sam.send(Server.history.latest_in(finance)) fails e and e.kind is :forbidden
  })
}

test "a request's history tells its whole story" with scenarios, test_tabs {
  play(() => {
    Cast { manager, ana, fay, .. } = cast()
    number = queue_up(fay, ana, "Budget", 6)
    ask(fay, "Audit")
    ana.send(Server.jobs.take_next(number))
    ana.send(Server.timesheet.record(number, 5))
    ana.send(Server.jobs.finish(progress(ana, number), "It's in your inbox."))
    manager.send(Server.timesheet.record(number, 0.5))

    tab = fay.open_tab("/requests/1")
    expect tab.texts(css(".deed")) == [
      "fay asked for it",
      "ana estimated 6 h",
      "ana started work",
      "ana finished it in 5 h",
      "Manager corrected its hours to 5.5 h",
    ]
    expect tab.texts(css(".note")) == ["It's in your inbox."]
  })
}

test "a long history opens at its latest page, and a new comment returns there"
    with scenarios, test_tabs {
  play(() => {
    fay = cast().fay
    number = ask(fay, "Budget")
    for n in 1..=50 { comment_on(fay, number, "Note {n}") }
    tab = fay.open_tab("/requests/1")
    expect tab.texts(css(".note")) == ["Note 50"]

    tab.type("Your comment", "One more")
    tab.click("Previous page")
    expect tab.texts(css(".note")) == List.filled_by(49, i => "Note {i + 1}")
    tab.click("Comment")
    expect tab.texts(css(".note")) == ["Note 50", "One more"]
  })
}

test "a held job that's put back isn't said to be in the queue" with scenarios, test_tabs {
  play(() => {
    Cast { manager, ana, fay, .. } = cast()
    start_job(fay, ana, "Budget", 8)
    hold(ana, 1)
    manager.send(Server.jobs.put_back(progress(ana, 1)))

    tab = fay.open_tab("/requests/1")
    expect tab.texts(css(".deed")).last() == "Manager put it back"
    expect tab.texts(css(".facts .badge")) == ["On hold"] and queue_numbers(ana).is_empty()
    tab.visit("/departments/1")
    expect tab.texts(css(".latest .deed")).first() == "Manager put it back"
  })
}

// A line is worded from its deed alone, so it has to be true whether or not there was a hold.
test "what's done to a job is told in words that are true with or without a hold"
    with scenarios, test_tabs {
  play(() => {
    Cast { manager, ana, fay, .. } = cast()
    start_job(fay, ana, "Budget", 8)
    if each(true, false) { hold(ana, 1) }
    estimate(ana, 1, 9)
    ana.send(Server.jobs.hand_over(progress(ana, 1), id_of(manager, "manager")))
    manager.send(Server.jobs.put_back(progress(ana, 1)))
    reword(fay, 1, Wording { title: "Forecast" })
    manager.send(Server.requests.decline(as_shown(fay, 1), "No"))

    expect ana.open_tab("/work").texts(css(".latest .deed"))[..5] == [
      "Manager declined it",
      "fay edited it",
      "Manager put it back",
      "ana handed it to Manager",
      "ana estimated 9 h",
    ]
  })
}
