# Top Request

Top Request is a web app for one small reporting team that answers a whole company, where everybody calls their request urgent. Each department's lead puts their own requests in order, and the team's manager gives each department a share of its time. The app weaves those lists into one queue, in which the next job comes from the department that has used the fewest hours for its share. Analysts estimate the requests, take the next job and record their hours, and each lead sees where their own requests fall.

Work that stalls on a question can be put on hold, and a manager can call off a job that's no longer wanted. A mention such as "#12" becomes a link for those who may open that request. SPEC.md is the owner's brief, and NOTES.md has the rest of the rules.

## Trying it

You need Stet, and Node 22.15 or later. Start the server from this folder, and leave it running. It saves its data in data/, and this example assumes that there's none yet.

    ADMIN_EMAIL=you@example.com ADMIN_PASSWORD=a-long-password stet run

1. Open http://127.0.0.1:8080, and sign in with that address and password. You're the manager.
2. On **Shares**, use **Add department** to add Finance with a share of 2, and Sales with a share of 1.
3. On **People**, use **Invite someone** to invite Fay (fay@example.com) as the lead of Finance, Sam (sam@example.com) as the lead of Sales, and Ana (ana@example.com) as an analyst. The server prints each invitation's link in place of mailing it. To become one of them below, open their link, set a password, press **Sign in with it** and sign in with their address.
4. As Fay, open **Our list**, and use **New request** to add "Audit" and then "Budget". Budget matters more, so press the arrow on its row to move it to the top.
5. As Sam, add "Pipeline" and then "Churn" in the same way.
6. As Ana, open **My work**, and estimate Audit at 8 hours, Budget at 6, Pipeline at 4 and Churn at 2.
7. Open **Queue**. It lists Budget, Pipeline, Audit and Churn, in that order, and says why Budget is next:

   > Finance and Sales are level at 0 h per share, so the older request goes first.

8. Press **Take this job**, and return to **Queue**. Budget now counts at its estimate, so Pipeline is next. Take that too, and return once more. Audit is next:

   > Of the departments waiting, Finance has used the least: 3 h per share, against 4 h for Sales.

Finance has used more hours than Sales by then, but it has twice the share. These are the figures behind each turn.

| Jobs taken | Finance's hours per share | Sales's hours per share | Next job |
|-|-|-|-|
| None | 0 ÷ 2 = 0 | 0 ÷ 1 = 0 | Budget, which is older than Pipeline |
| Budget | 6 ÷ 2 = 3 | 0 ÷ 1 = 0 | Pipeline |
| Budget and Pipeline | 6 ÷ 2 = 3 | 4 ÷ 1 = 4 | Audit |
| Budget, Pipeline and Audit | 14 ÷ 2 = 7 | 4 ÷ 1 = 4 | Churn |

Ana records her hours and finishes each job on **My work**. A finished job then counts at those hours in place of its estimate.

## What's proved

The prover checks these for every desk and every call, which is anything that a page or another program asks of the server. "The team" is the analysts and the managers.

    stet prove              # proves the claims
    stet test --scripts     # runs the tests, some of which need Chromium and Python 3

**The queue follows its rule.** The next job is the top estimated request of the waiting department with the lowest hours per share, leaving out what's on hold, and a tie goes to the request that was saved first. A job in progress counts at its estimate, and one that was finished or called off in this period counts at its hours. The queue is the order in which taking the next job, again and again, would start them all, and each place in it is sent with the right position, hours ahead and working days. No call starts any other job, or one that was edited after it was last estimated.

**A lead's order is kept.** Only a department's leads can add, move, edit or withdraw its requests, and only before they start. A new request goes last. A move is saved where it was dropped, and the rest of the list keeps its order. If a move says which requests the lead saw above its place, it lands below just those of them that are still listed, or else it's refused.

**Hours add up.** Only the team sets estimates, and only a job's analyst or a manager changes its estimate or its hours once it has started. Its hours are the sum of its entries. No call closes a job with no hours, puts back one that has some, or changes the hours of one that was closed in an earlier period. Only a manager can decline a request, put a job back or call it off, or change names, departments, shares or the period.

**Holds are kept to.** A hold is started or ended just when NOTES.md lets the caller do so. Nothing on hold is started or finished. Starting a hold, or ending one without closing its request, changes no department's hours, and if an analyst does it, the queue stays the same too.

**The record is kept.** No call erases or reopens a request, or changes a line of its history. Every change to a request's words, estimate, stage, analyst or hold adds a line, under the caller's account.

**A department's words are private.** Only the team and a department's own leads can open its requests, histories, list and holds. Another department's titles and details make no difference to what a lead is sent for the queue, a list, its holds, the table of requests, a request, a history, Latest or a link, even in a refusal. The same goes for its comments, questions and answers in the queue, a list, its holds and a request. A link is sent with the present title of the request that has its number, unless that has nothing visible.

**The main calls work.** A valid call isn't refused if it adds or moves a request, takes the next job when that isn't marked as edited, or records hours that aren't final. Titles, details, estimates, hours, shares, and a hold's question and answer are saved as they were sent.

Many of the rules about what a call may change are also checked at every save.

### Where the proofs stop

The proofs take Stet's libraries on trust, including its store and its sign-in, and they take each person's role and department as they're saved. Each is about one call, so several allowed calls can still add up to something unfair, as the limits below describe. They say nothing of a call that panics, which saves nothing, or that a library turns away, as when the disk is full. The rules about calls don't cover what an earlier release saved, though the server won't start unless its numbers, ranks and departments are in order, since the proofs about the queue and moves rest on that. The proofs of privacy cover just the queries that src/privacy.stet names, and not how long a reply takes.

## What's only tested

Nearly everything on the page is only tested. That includes whether a drag sends the place that the lead saw, what a search finds, and which parts of a text count as mentions. The tests that measure the page, such as those that a title doesn't change how other words read, run in Chromium and no other browser.

On the server, it's only tested that the other valid calls are accepted and do the rest of their work, such as saving a comment as it was typed, and that a decision from an out-of-date screen is refused, such as an estimate of words that have since changed. So are each request's status, the figures beside each share, the lists of holds and of requests to estimate, paging, which characters count as visible, and that a screen is sent the saved words, estimates, hours and history.

Accounts are only tested too, including that only a manager invites people, gives roles, disables accounts or sees email addresses. So is the rest of privacy: that another department's comments stay out of a lead's histories and Latest, and that no call copies its words elsewhere. Other tests try races, lost replies, crashes, and data that earlier releases saved.

## Limits

There's no limit on how many requests, comments or holds one person adds, and enough of them would fill the server's memory. Everyone is invited, and a manager can disable them.

Nor is there a limit on links. A comment can have 1,667, which takes a browser about a second to show, and a page of 50 such comments or holds takes about ten.

A new or edited title needs a letter, number, punctuation mark or symbol that Unicode doesn't list as ignorable. That goes by Unicode 17's tables, and not by what a font draws. So a symbol that's drawn blank, such as the empty Braille pattern U+2800, still passes, and a title of just accents, private-use characters or newer ones doesn't.

A few things that are allowed can affect whose turn it is.

- The team is trusted with its estimates and hours. An analyst can lower a running job's estimate before recording hours, or remove them first, so that it counts for almost nothing until it's closed. Its history shows each step.
- A manager can start a job out of turn, by holding those ahead of it, or by taking them and putting them back.
- If a lead edits the next request, nobody can take any job until it's estimated again, and that lead still reads "Up next". A manager can hold or decline the request, or disable the account, but the lead can end such a hold.
- A request on hold keeps its rank while the rest of its list moves, so it may come back above one that it used to be below.

A few screens can mislead someone.

- Retiring a department takes its hours out of "Part of all hours" on Shares, though no turn changes.
- Two people may share a name, and "Hand over" then can't tell them apart.
- Nothing marks the jobs of an analyst who is disabled. They stay in progress, and in everyone's wait, until a manager hands them over.
- If the mail relay refuses an invitation, only the server's log says so. Inviting an address that's already invited replaces its name and role without asking.
- A department with nothing estimated reads "Nothing is in the queue" under "Next turn", which means nothing of its own.
- A drag whose whole list disappears just shows "Nothing is waiting."
- Notices that quote someone's unsaved title back to them don't set it apart from their other words.

## Where things are

The server is in src/. rows.stet and state.stet have the saved data, desk_rules.stet has the rules for changing it, and access.stet says who may see and do what. fair_queue.stet weaves the queue, and the files that routes.stet lists export what the page calls.

What's proved is stated in fairness.stet, numbering.stet, moves.stet, turns.stet, harms.stet, entitled.stet and privacy.stet, none of which runs, and in the claims at the top of functions. src/proofs/ has the steps of the proofs about the queue, and `stet prove` keeps its longer searches in proofs/.

The page is in site/, and starts in site/src/app.stet. share/ has the code that both sides run.

The tests are beside the code. Their helpers are in src/cast.tests, steps.tests and desks.tests, and src/readme.tests plays the example above. test/ has scripts that drive the built server, and two desks that earlier releases saved.

The page uses Stet's look, data_table, sortable, dialog, menus, toasts, tooltips, relative_time, avatar and icons. It leaves out combobox, since a select holds a company's departments or a small team; tabs, since each screen has its own address; and shortcuts, since no action is frequent enough to need a key.

## Putting it online
Stet's pages are experimental. After changing a saved type, run `stet accept` and commit saved/. A release from before holds refuses this one's data, so take a backup before you upgrade from one.

For a hosting service, run `stet release --verify --target x86_64-linux-gnu` and then `stet deploy docker`, which adds a Dockerfile and out/backup. Ship everything in out/, and give it these settings. `stet doc DEPLOY BACKUPS` has the rest.
- HOST=0.0.0.0 serves other machines, and PORT is 8080 by default. HOSTS lists the names that people call it by, separated by commas, such as notes.example.com or a router's nas.lan or nas.fritz.box. The server refuses any other, apart from an address or a local name such as localhost.
- STET_BEHIND_PROXY=https says that a proxy in front of it handles TLS. With no proxy, as on a local network, set it to `none`. Passwords and cookies then travel unencrypted.
- DATA is the folder that it saves in, which has to be on a disk that lasts. After the first start, set DATA_THERE=1, so that it won't start empty if that disk is missing. Back it up with `out/backup --from FOLDER --to NEW_FOLDER`, and never with cp.
- ADMIN_EMAIL and ADMIN_PASSWORD add a manager. Use an address that's yours, since its mail can reset the password. If no manager can sign in, a new address adds another. Without these, a new server starts with no accounts. Any manager can demote or disable any other.
- SMTP is the mail relay's HOST:PORT, and SMTP_LOGIN is user:password@HOST if it needs a login. MAIL_FROM is the sender's address, and SITE_URL is where a mail's links lead.
