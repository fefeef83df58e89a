// A desk with lifelike work on it, for looking at the screens:
//
//     echo 'showcase().fay.open_tab("/").screenshot("queue")' | stet eval src/main.stet
import calls { Edit }
import server/scenarios { TestClient, wait }
import ./account
import ./board
import ./cast { Cast, add_department, invited, signed_in }
import ./jobs
import ./lists
import ./people
import ./roles { Role }
import ./rows { Effort, Share }
import ./steps { comment_on, estimate, finish_in, hold }
import ./timesheet
import ./wordings { Wording }

const company: [(Str, Share, Str)] = [
  ("Finance", 4, "Fay Lindqvist"),
  ("Sales", 3, "Sam Duarte"),
  ("Operations", 3, "Omar Haddad"),
  ("Marketing", 2, "Mei Tanaka"),
  ("People and Culture", 1, "Priya Nair"),
]

// Each has its department's position in the list above, and its estimate.
const asks: [(Int, Str, Effort?)] = [
  (0, "Month-end pack for February", 14),
  (1, "Pipeline by region and stage", 6),
  (2, "Late deliveries by carrier", 8),
  (3, "Spring campaign results", 5),
  (4, "Turnover by team and tenure", 4),
  (1, "Commission statements for the first quarter", 10),
  (2, "Warehouse picking times, before and after the new layout", 12),
  (0, "Thirteen-week cash forecast", 16),
  (0, "Aged debtors, with a drill-down to each invoice", 6),
  (3, "Cost per lead by channel", 3.5),
  (1, "Accounts at risk of not renewing", 8),
  (4, "Gender pay gap figures", 9),
  (2, "Stock that hasn't moved in 180 days", 2),
  (0, "Travel spend against budget", 3),
  (3, "Newsletter sign-ups by source", 2),
  (0, "Margin by product line", none),
  (1, "Win rate by competitor", none),
]

pub fn showcase() -> Cast {
  manager = signed_in("manager")
  _ = manager.send(Server.account.rename(Edit.of("Manager", "Maya Okafor")))
  leads =
    company.map(((name, share, lead)) => hire(lead, :lead, add_department(manager, name, share)))
  (ana, bo) = (hire("Ana Kovac", :analyst, none), hire("Bo Whitfield", :analyst, none))
  details =
    "We need this for the quarterly review. A spreadsheet is fine, with last year beside it."
  for (at, title, hours) in asks {
    number = leads[at].send(Server.lists.add(Wording { title, details }))
    if hours is some(known) { estimate(ana, number, known) }
  }

  spells: [Effort] = [15.5, 5, 9, 7, 4.5]
  for hours in spells {
    wait(20m)
    finish_in(bo, take_next(bo), hours)
  }

  ana.send(Server.timesheet.record(take_next(ana), 3.5))
  _ = take_next(bo)
  comment_on(ana, 6, "Should deals that closed on the last day count in this quarter?")
  comment_on(leads[1], 6, "Yes, if they were signed by midnight. Thanks for checking!")
  hold(ana, 16, "Is that gross margin, or margin after freight and returns?")
  wait(3h)
  hold(ana, 6, "The CRM export has no rows for March. Is it the same one that #2 used?")
  Cast { manager, ana, fay: leads[0], sam: leads[1] }
}

fn hire(full_name: Str, role: Role, department_id: Int?) -> TestClient {
  short_name = full_name.cut(' ').0.lower_ascii()
  (person, id) = invited(short_name, role, department_id)
  _ = signed_in("manager").send(Server.people.rename(id, Edit.of(short_name, full_name)))
  person
}

fn take_next(analyst: TestClient) -> Int {
  number = analyst.send(Server.board.get()).queue[0].number
  analyst.send(Server.jobs.take_next(number))
  number
}
