# Top Request

A service desk for a reporting team that answers a whole company. Each department's lead puts their own requests in order. Analysts estimate them, take the next job and record their hours, and their manager gives each department a share. The app weaves the lists into one queue by hours used per share, and shows each lead where their requests fall in it. Work that stalls on a question can be put on hold, and a manager can call off a job that's no longer wanted. A mention such as "#12" is shown as a link to that request, for those who may open it. NOTES.md has the rules.

## Starting it

    ADMIN_EMAIL=you@example.com ADMIN_PASSWORD=a-long-password stet run

That needs Node 22.15 or later. Open http://127.0.0.1:8080 and sign in with those details, as the manager. Add the departments, and then invite their leads and your analysts. `stet run` prints each invitation's link in place of mailing it. With no settings the server still starts, but has no accounts. Any manager can demote or disable any other.

    stet prove              # proves the claims
    stet test --scripts     # runs the tests, some of which need Chromium and Python 3

## Limits

There's no limit on how many requests, comments or holds one person adds, and enough of them would fill the server's memory. Everyone is invited, and a manager can disable them.

Nor is there a limit on links. A comment can have 1,667, which takes a browser about a second to show, and a page of 50 such comments or holds takes about ten.

A new or edited title needs a letter, number, punctuation mark or symbol that Unicode doesn't list as ignorable. That goes by Unicode 17's tables, and not by what a font draws. So a symbol that's drawn blank, such as the empty Braille pattern U+2800, still passes, and a title of just accents, private-use characters or newer ones doesn't.

These can affect whose turn it is.

- The team is trusted with its estimates and hours. An analyst can lower a running job's estimate before recording hours, or remove them first, so that it counts for almost nothing until it's closed. Its history shows each step.
- A manager can start a job out of turn, by holding those ahead of it, or by taking them and putting them back.
- If a lead edits the next request, nobody can take any job until it's estimated again, and that lead still reads "Up next". A manager can hold or decline the request, or disable the account, but the lead can end such a hold.
- A request on hold keeps its rank while the rest of its list moves, so it may come back above one that it used to be below.

These can mislead someone.

- Retiring a department takes its hours out of "Part of all hours" on Shares, though no turn changes.
- Two people may share a name, and "Hand over" then can't tell them apart.
- Nothing marks the jobs of an analyst who is disabled. They stay in progress, and in everyone's wait, until a manager hands them over.
- If the mail relay refuses an invitation, only the server's log says so. Inviting an address that's already invited replaces its name and role without asking.
- A department with nothing estimated reads "Nothing is in the queue" under "Next turn", which means nothing of its own.
- A drag whose whole list disappears just shows "Nothing is waiting."
- Notices that quote someone's unsaved title back to them don't set it apart from their other words.

## What's proved

"The team" is the analysts and the managers. A "call" is anything that a page, or any other program, asks of the server.

### The queue

- **The next job** is the top estimated request of the waiting department with the lowest hours per share, and a tie goes to the request that was saved first. Requests on hold are left out. There's always a next job while a department is waiting. src/fairness.stet states this, and it covers every saved request.
- **A department's hours,** for that rule, are the estimates of its jobs in progress, plus the recorded hours of those that were finished or called off in this period.
- **The whole queue** is the order in which taking the next job, again and again, would start them all. Every estimated request that's waiting, and isn't on hold, is in it once, and each department's are in its lead's order.
- **A place in the queue** is sent with the right position, hours ahead and working days, whether for the queue, a department's list or one request. Jobs on hold aren't counted as ahead (src/places.stet).
- **A department's list** is sent with just its waiting requests that aren't on hold, in the order that the queue goes by.
- **A move is saved as it was dropped,** and the rest of the list keeps its order (src/moves.stet). Requests on hold aren't in the list, so one may come back above a request that it used to be below.
- **A move that says which requests the lead saw above its place lands below just those,** of the ones that are in the list by then, or else it's refused. That the page sends what the lead saw, and saves nothing if the list shifts during a drag, is only tested.
- **Starting or ending a hold changes no department's hours.** When an analyst does it, the queue stays the same too (src/turns.stet). This doesn't cover closing a request that's on hold.
- **Calling off a job** puts exactly its recorded hours in place of its estimate, in its department's hours.

### What no call can do

Each of these is also checked at every save.

- Start any job but the next one, or let a lead start one.
- Start a job that's marked as edited since its estimate.
- Start or finish anything that's on hold, or move or estimate an unstarted request that is.
- Start or end a hold for a caller whom NOTES.md doesn't allow to.
- Replace one hold with another, or start one without its line of history.
- Leave a closed request on hold.
- Change a request's stage, analyst, estimate or hours while ending its hold, unless the call closes the request.
- Add, move, edit or withdraw a request, unless it hasn't started and the caller leads its department.
- Give a new request a lower number than an older one, put it anywhere but last in its list, or misstate who asked and when.
- Give two requests the same rank.
- Let a lead set an estimate, or anyone but a manager decline a request, put a job back or call one off.
- Change a started job's stage, estimate or entries, unless the caller is its analyst or a manager.
- Change an estimate to less than the hours that are recorded.
- Record hours under someone else's account, or on a request that hasn't started.
- Leave a job's hours different from the sum of its entries.
- Clear an estimate, or put back a job that has hours.
- Finish or call off a job into any period but the current one, or go back to an earlier period.
- Finish or call off a job with no hours, or remove all of its hours afterwards.
- Add or remove hours on a job that was finished or called off in an earlier period.
- Change a name, a department, a share, the period, the team's weekly hours or which department a lead has, unless the caller is a manager.
- Erase a request, move it to another department, reopen a closed one, or edit or remove a line of its history.
- Add a line of history under someone else's account, with another time, or to a request that the caller may not read. Nor can the line give a stage, an estimate or hours that the request doesn't have.
- Save a request for a department that doesn't exist, or file its words under another department.

These are proved too, but aren't checked at a save (src/harms.stet). No call can:

- Change a request's words, estimate, stage, analyst or hold without adding a line of that kind to its history. The same goes for removing hours, or correcting a closed job's. If closing a request ends its hold, only the closing needs a line.
- Edit an estimated request without marking it as edited, or take that mark off except by estimating it again. So an edited request can't start until it has been estimated again. That the estimate is for the latest words, and not those on an old screen, is only tested.
- Change hours that no period will count.
- Save a new title that has nothing visible. Which characters are visible is only tested.
- Give a retired department an open request, or retire one that has any.
- Change a request's stage or analyst without saving when.

### What's accepted and saved

- **A valid call isn't refused** if it adds or moves a request, takes the next job when that isn't marked as edited, or records hours that aren't final (src/entitled.stet). A move is valid only if its place is still as the lead saw it.
- **A hold is started or ended just when the caller may do so,** and an answer is accepted only for the hold that it names.
- **These are saved as they were sent:** a request's title and details, a hold's question and answer, an estimate, recorded hours, a department's share and a changed name.
- **A job goes to whoever takes it.** One that's handed over goes to the person who was chosen, who is on the team, has joined and isn't disabled.

### Who can read what

- **Only the team and a department's own leads can open** its requests, their histories, its list and its holds, and they always can (src/privacy.stet).
- **A lead learns nothing of another department's titles or details** from the queue, a department's list, its holds, the table of all requests, a request, a history, Latest or a link, not even from a refusal. The same goes for its comments, questions and answers in the queue, a department's list, its holds and a request.
- **Only one function can hand out a request's saved words,** including its comments, questions and answers, and it gives them just to the team and that department's leads. The check at each save also reads a new line of history, to accept or refuse it.
- **A link is sent with the present title of the request that has its number,** or with none if that has nothing visible. It's sent just to those who can open that request, and looking one up is never refused for anyone who is signed in (src/links.stet).
- **Finding the mentions in a text loses and adds nothing, and each has just the number that was typed** (site/src/mentions.stet). Which parts of a text count as mentions, and drawing them as links, is only tested.

### Where the proofs stop

- They take Stet's libraries, such as its store and sign-in, on trust, and so the caller's id and role too.
- They take each person's role and department as they're saved. That only a manager invites someone, changes a role or disables an account is only tested, and so is saving the role and department that were chosen.
- They're mostly about what's saved, and who may read it. That a screen is sent the saved words, estimates and hours, and every line of a history, is only tested.
- They go by accounts. The name that's shown beside a line or an entry is that person's present one, which a colleague may share.
- Each rule is about one call. Several allowed calls can add up to a running job that counts for less than its hours, or a job that starts out of turn, as the limits above describe.
- They say nothing of a call that panics, which saves nothing, or that a library turns away, as when the disk is full.
- Those about the queue and about moves rest on the saved numbers, ranks and departments being in order. It's proved that no call upsets them, and the server checks rows that another release saved before it starts.
- The rules about calls don't cover what an earlier release saved, such as a finished job with no hours.
- src/privacy.stet covers the queries that it names, so a new query needs a proof there. It doesn't cover how long a reply takes.

## What's only tested

- That the other valid calls are accepted, and the rest of what an allowed call does.
- The figures that stand beside each share, what's in the list to estimate, and that the team is shown an edited request's mark.
- Which holds are listed and counted, and in what order, and each request's status.
- That calling off is refused once the job has changed, and that its reason is saved.
- That a comment is saved as it was typed, and that mentioning a request changes nothing about it. Links are never saved, and no mutation looks for mentions.
- That a reply holds at most a page of details, comments or questions.
- That another department's comments, questions and answers make no difference to a lead's histories or Latest, that no mutation copies its words elsewhere, and that only a manager is sent an email address.
- That a title doesn't change how other words read, and the ranks during a drag. Those tests measure the page in Chromium, and in no other browser.
- That a search finds what a row says. It only looks at the rows that the reader was sent.
- Races, lost replies, crashes, screens that are out of date, and accounts.
- Everything else on the page.

The team is trusted with its estimates and hours, which move the queue, and managers with putting a job back, holding a request and calling off a job. The department's lead can see each of those on the request.

## Where things are

- src/rows.stet and src/state.stet have the saved data, and src/desk_rules.stet the rules for changing it.
- src/fair_queue.stet weaves the queue, and src/access.stet says who may see and do what. The files listed in src/routes.stet export what the page calls.
- src/fairness.stet, numbering.stet, harms.stet, entitled.stet, turns.stet and privacy.stet say what's proved, and never run. src/proofs/ has the steps of the proofs about the queue, and `stet prove` keeps its longer searches in proofs/.
- site/ is the page, which starts in site/src/app.stet. src/showcase.tests fills a desk for screenshots.
- src/holds.stet starts, ends and lists holds. A hold's words are those of its line of history.
- site/src/mentions.stet finds the mentions in a text, src/links.stet looks up their titles, and site/src/linked_text.stet draws them.
- site/src/titles.stet names a request and draws its title, and site/src/list_watch.stet notices a list that shifts during a move.
- test/desk_with_odd_rows/ and test/desk_with_queue/ have files that earlier releases saved, and src/desks.tests starts scenes on them.

The page uses Stet's look, data_table, sortable, dialog, menus, toasts, tooltips, relative_time, avatar and icons. It leaves out combobox, since a select holds a company's departments or a small team; tabs, since each screen has its own address; and shortcuts, since no action is frequent enough to need a key.

## Putting it online
Stet's pages are experimental. After changing a saved type, run `stet accept` and commit saved/. A release from before holds refuses this one's data, so take a backup before you upgrade from one.

For a hosting service, run `stet release --verify --target x86_64-linux-gnu` and then `stet deploy docker`, which adds a Dockerfile and out/backup. Ship everything in out/, and give it these settings. `stet doc DEPLOY BACKUPS` has the rest.
- HOST=0.0.0.0 serves other machines, and PORT is 8080 by default. HOSTS lists the names that people call it by, separated by commas, such as notes.example.com or a router's nas.lan or nas.fritz.box. The server refuses any other, apart from an address or a local name such as localhost.
- STET_BEHIND_PROXY=https says that a proxy in front of it handles TLS. With no proxy, as on a local network, set it to `none`. Passwords and cookies then travel unencrypted.
- DATA is the folder that it saves in, which has to be on a disk that lasts. After the first start, set DATA_THERE=1, so that it won't start empty if that disk is missing. Back it up with `out/backup --from FOLDER --to NEW_FOLDER`, and never with cp.
- ADMIN_EMAIL and ADMIN_PASSWORD add a manager. Use an address that's yours, since its mail can reset the password. If no manager can sign in, a new address adds another.
- SMTP is the mail relay's HOST:PORT, and SMTP_LOGIN is user:password@HOST if it needs a login. MAIL_FROM is the sender's address, and SITE_URL is where a mail's links lead.
