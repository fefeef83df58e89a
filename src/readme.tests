// Plays the example in README.md, step by step, on the page.
import test_tabs { BrowserTab, css }
import server/scenarios { Checkpoint, checkpoint }
import ./cast { mailed_code, sign_in_by_form, signed_in }
import ./main { play }

fn add_department(tab: BrowserTab, name: Str, share: Str) {
  tab.click("Add department")
  tab.type("Name", name)
  tab.type("Share", share)
  tab.click("Add")
}

fn invite(tab: BrowserTab, name: Str, role: Str, department: Str? = none) {
  tab.click("Invite someone")
  tab.type("Their name", name)
  tab.type("Their email", "{name.lower_ascii()}@example.com")
  tab.type("Their role", role)
  if department is some(led) { tab.type("Their department", led) }
  tab.click("Invite")
}

fn become(tab: BrowserTab, name: Str, invited_since: Checkpoint) {
  tab.visit("/reset#{mailed_code(name, invited_since)}")
  tab.type("Password", "a-password")
  tab.click("Set password")
  tab.click("Sign in with it")
  sign_in_by_form(tab, name, "a-password")
}

fn add_requests(tab: BrowserTab, titles: [Str]) {
  tab.click("Our list")
  for title in titles {
    tab.click("New request")
    tab.type("What do you need?", title)
    tab.click("Add request")
  }
}

test "the example in README.md runs as it's shown" with scenarios, test_tabs {
  set_time_limit(120s)
  play(() => {
    (tab, since) = (signed_in("manager").open_tab("/"), checkpoint())
    tab.click("Shares")
    add_department(tab, "Finance", "2")
    add_department(tab, "Sales", "1")
    tab.click("People")
    invite(tab, "Fay", "Department lead", "Finance")
    invite(tab, "Sam", "Department lead", "Sales")
    invite(tab, "Ana", "Analyst")

    become(tab, "fay", since)
    add_requests(tab, ["Audit", "Budget"])
    tab.click("Move Budget to the top")
    become(tab, "sam", since)
    add_requests(tab, ["Pipeline", "Churn"])

    become(tab, "ana", since)
    tab.click(css("nav a[href='/work']"))
    for (title, hours) in [("Audit", "8"), ("Budget", "6"), ("Pipeline", "4"), ("Churn", "2")] {
      tab.type("Estimate for {title}", hours)
      tab.click("Set estimate for {title}")
    }

    tab.click("Queue")
    expect tab.texts(css(".queue .title")) == ["Budget", "Pipeline", "Audit", "Churn"]
    for (next, finance, sales, reason) in turns {
      expect tab.texts(css(".next-job .title")) == [next] and tab.is_visible(reason)
      expect tab.texts(css(".usage .tint-1 b")) == [finance]
      expect tab.texts(css(".usage .tint-2 b")) == [sales]
      tab.click("Take this job")
      tab.click("Queue")
    }
  })
}

// Each has the next job, the two departments' hours per share, and the reason that's given.
const turns: [(Str, Str, Str, Str)] = [
  (
    "Budget",
    "0 h",
    "0 h",
    "Finance and Sales are level at 0 h per share, so the older request goes first.",
  ),
  (
    "Pipeline",
    "3 h",
    "0 h",
    "Of the departments waiting, Sales has used the least: 0 h per share, against 3 h for Finance.",
  ),
  (
    "Audit",
    "3 h",
    "4 h",
    "Of the departments waiting, Finance has used the least: 3 h per share, against 4 h for Sales.",
  ),
  ("Churn", "7 h", "4 h", "Sales is the only department with an estimated request waiting."),
]
