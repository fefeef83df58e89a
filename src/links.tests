import test_tabs { BrowserTab, css }
import server/scenarios { TestClient, anonymous, becomes_true, wait }
import ./cast { Cast, cast, signed_in }
import ./desks { play_on_desk_with_odd_rows }
import ./history
import ./jobs
import ./lists
import ./main { play }
import ./requests
import ./steps {
  as_worded, ask, comment_on, end_hold, estimate, hold, progress, queue_up, reword, summary,
}
import ./timesheet
import ./wordings { Wording }

// Finance has requests 1 and 2, and Sales has 3. All are in the queue.
fn three_requests() -> Cast {
  people = cast()
  queue_up(people.fay, people.ana, "Month-end pack", 8)
  queue_up(people.fay, people.ana, "Cash forecast", 8)
  queue_up(people.sam, people.ana, "Pipeline by region", 8)
  people
}

fn looked_up(reader: TestClient, numbers: [Int]) -> List<Text> {
  reader.send(Server.links.to_requests(Set.of(numbers))).map(it => "{it.number} {it.title else ""}")
}

test "the team can look up any request, and a lead just their own department's" with scenarios {
  play(() => {
    Cast { manager, ana, fay, sam } = three_requests()
    numbers = [3, 1, 4, 0, -1, 1, Int.max_value()]
    for reader in [manager, ana] {
      expect looked_up(reader, numbers) == ["3 Pipeline by region", "1 Month-end pack"]
    }

    expect looked_up(fay, numbers) == ["1 Month-end pack"]
    expect looked_up(sam, numbers) == ["3 Pipeline by region"]
    expect looked_up(anonymous(), numbers) fails e and e.kind is :signed_out
  })
}

// What the links read as, in the parts of the screen that `within` selects.
fn mentions(tab: BrowserTab, within: Str = "main") -> List<Text> {
  tab.texts(css("{within} a.mention"))
}

fn expect_opens(tab: BrowserTab, link: Str, number: Int) {
  tab.click(link)
  expect tab.address() == "/requests/{number}"
}

test "a mention in a comment is a link, and changes nothing else" with scenarios, test_tabs {
  play(() => {
    Cast { ana, fay, .. } = three_requests()
    before = (ana.send(Server.requests.one(1)), ana.send(Server.history.of_request(1)))
    (lead, analyst) = (fay.open_tab("/requests/2"), ana.open_tab("/requests/2"))
    lead.type("Your comment", "Use the figures from #1, please.")
    lead.click("Comment")
    wait(1s)
    for tab in [lead, analyst] {
      expect tab.texts(css(".note")) == ["Use the figures from #1 Month-end pack, please."]
      expect_opens(tab, "#1 Month-end pack", 1)
      expect tab.texts(css("h1")) == ["Month-end pack"]
    }

    expect (ana.send(Server.requests.one(1)), ana.send(Server.history.of_request(1))) == before
    lead.visit("/departments/1")
    expect lead.texts(css(".excerpt")) == ["“Use the figures from #1, please.”"]
    expect mentions(lead).is_empty()
  })
}

test "a hold's question has its links in the lists, the hold and the history"
    with scenarios, test_tabs {
  play(() => {
    Cast { manager, ana, .. } = three_requests()
    hold(manager, 3, "Waiting on #1 and #2")
    both: List<Text> = ["#1 Month-end pack", "#2 Cash forecast"]
    tab = ana.open_tab(each("/", "/departments/2"))
    expect mentions(tab, ".question") == both
    expect_opens(tab, "#2 Cash forecast", 2)

    tab.visit("/requests/3")
    expect mentions(tab, ".hold") == both and mentions(tab, ".timeline") == both
  })
}

test "a link follows its title, and the details that have it aren't edited"
    with scenarios, test_tabs {
  play(() => {
    Cast { ana, fay, .. } = three_requests()
    reword(fay, 2, Wording { title: "Cash forecast", details: "Same layout as #1" })
    estimate(ana, 2, 8)
    before = (ana.send(Server.requests.one(2)), ana.send(Server.history.of_request(2)))
    tab = fay.open_tab("/requests/2")
    expect mentions(tab) == ["#1 Month-end pack"]

    reword(fay, 1, Wording { title: "Year-end pack, like #2" })
    wait(1s)
    expect mentions(tab) == ["#1 Year-end pack, like #2"]
    expect (ana.send(Server.requests.one(2)), ana.send(Server.history.of_request(2))) == before
    expect not summary(ana, 2).needs_another_look

    tab.click("Edit")
    expect tab.value("Details") == "Same layout as #1"
    tab.click("Cancel")
    expect_opens(tab, "#1 Year-end pack, like #2", 1)
    expect tab.texts(css("h1")) == ["Year-end pack, like #2"] and mentions(tab).is_empty()
  })
}

test "what isn't a mention of a request stays as it was typed" with scenarios, test_tabs {
  play(() => {
    fay = three_requests().fay
    comment_on(fay, 2, "PO#1 #1a #01 # 1 #0 #12 #99999999999999999999 (#1) #2.")

    // These are 1 more than 2^32, 2^53 and 2^64, and then the largest Int.
    long = "#4294967297 #9007199254740993 #18446744073709551617 #9223372036854775807"
    for text in [long, "#{"1".repeat(4_999)}"] { comment_on(fay, 2, text) }
    tab = fay.open_tab("/requests/2")
    expect mentions(tab) == ["#1 Month-end pack", "#2 Cash forecast"]
    expect tab.texts(css(".note")) == [
      "PO#1 #1a #01 # 1 #0 #12 #99999999999999999999 (#1 Month-end pack) #2 Cash forecast.",
      long,
      "#{"1".repeat(4_999)}",
    ]
  })
}

test "a number becomes a link once it's a request's, and stays one when that's closed"
    with scenarios, test_tabs {
  play(() => {
    Cast { manager, fay, .. } = three_requests()
    comment_on(fay, 1, "See #4")
    tab = fay.open_tab("/requests/1")
    expect tab.texts(css(".note")) == ["See #4"] and mentions(tab).is_empty()

    ask(fay, "Aged debtors")
    expect becomes_true(5s, () => mentions(tab) == ["#4 Aged debtors"])
    manager.send(Server.requests.decline(as_worded(4, "Aged debtors"), "Same as #2"))
    wait(1s)
    expect_opens(tab, "#4 Aged debtors", 4)
    expect tab.is_visible("Declined") and tab.texts(css(".note")) == ["Same as #2 Cash forecast"]
    expect_opens(tab, "#2 Cash forecast", 2)
  })
}

test "the longest comment can be all links, and a title in one is plain text"
    with scenarios, test_tabs {
  set_time_limit(480s)
  play(() => {
    fay = three_requests().fay
    reword(fay, 1, Wording { title: "<b>Pack</b> & more" })
    tab = fay.open_tab("/requests/2")
    tab.paste("Your comment", "#1 ".repeat(1_666) + "#1")
    tab.click("Comment")
    expect mentions(tab) == List.filled(1_667, Text("#1 <b>Pack</b> & more"))
    expect tab.count(css(".note b")) == 0
  })
}

test "to a lead, another department's number is like one that no request has"
    with scenarios, test_tabs {
  play(() => {
    Cast { manager, ana, fay, .. } = three_requests()
    typed = "Like #3, #2 or #9"
    reword(fay, 1, Wording { title: "Month-end pack", details: typed })
    hold(manager, 1, typed)
    expect ana.open_tab("/requests/1").texts(css(".prose"))
      == List.filled(3, Text("Like #3 Pipeline by region, #2 Cash forecast or #9"))

    tab = fay.open_tab("/requests/1")
    expect tab.texts(css(".prose")) == List.filled(3, Text("Like #3, #2 Cash forecast or #9"))
    expect mentions(tab) == List.filled(3, Text("#2 Cash forecast"))
    tab.visit("/departments/1")
    expect mentions(tab) == ["#2 Cash forecast"]
    expect tab.received_text().contains("Cash") and not tab.received_text().contains("Pipeline")
  })
}

test "a link to an old title that has nothing visible is just the number"
    with scenarios, test_tabs {
  play_on_desk_with_odd_rows(() => {
    fay = signed_in("fay")
    comment_on(fay, 1, "After #1, do #2.")
    tab = fay.open_tab("/requests/1")
    expect tab.texts(css(".note")).last() == "After #1 Ten budgets, do #2."
    expect_opens(tab, "#2", 2)
  })
}

test "answers and closing notes have links, and details on other screens don't"
    with scenarios, test_tabs {
  play(() => {
    Cast { ana, fay, .. } = three_requests()
    _ = fay.send(Server.lists.add(Wording { title: "After #1", details: "Like #2" }))
    reword(fay, 1, Wording { title: "Month-end pack", details: "Like #3" })
    tab = ana.open_tab("/work")
    expect tab.is_visible("After #1") and tab.is_visible("Like #2") and mentions(tab).is_empty()
    tab.visit("/")
    expect tab.is_visible("Like #3") and mentions(tab).is_empty()

    estimate(ana, 1, 8)
    ana.send(Server.jobs.take_next(1))
    hold(fay, 2)
    hold(ana, 1)
    end_hold(fay, 1, "Use #2")
    ana.send(Server.timesheet.record(1, 1))
    ana.send(Server.jobs.finish(progress(ana, 1), "The rest of #1 is in #4"))
    tab.visit("/requests/1")
    expect mentions(tab, ".note") == ["#2 Cash forecast", "#1 Month-end pack", "#4 After #1"]
  })
}

test "an ended hold that's kept for its answer keeps its links" with scenarios, test_tabs {
  play(() => {
    Cast { manager, fay, .. } = three_requests()
    hold(manager, 2, "Waiting on #1")
    tab = fay.open_tab("/departments/1")
    tab.type("Your answer on request #2", "Not #1")
    end_hold(manager, 2)
    reword(fay, 1, Wording { title: "Year-end pack" })
    expect becomes_true(5s, () => mentions(tab, ".gone") == ["#1 Year-end pack"])
    expect tab.value(css(".gone textarea")) == "Not #1"
  })
}

test "each page of a history has its own links" with scenarios, test_tabs {
  play(() => {
    fay = three_requests().fay
    comment_on(fay, 1, "See #1")
    for _ in 1..=47 { comment_on(fay, 1, "Any news?") }
    comment_on(fay, 1, "See #2")
    tab = fay.open_tab("/requests/1")
    expect mentions(tab) == ["#2 Cash forecast"]
    tab.click("Previous page")
    expect mentions(tab) == ["#1 Month-end pack"]
  })
}
