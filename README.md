# Top Request

A service desk for a reporting team that answers a whole company. Each department's lead puts their own requests in order. Analysts estimate them, take the next job and record their hours, and their manager gives each department a share. The app weaves the lists into one queue by hours used per share, and shows each lead where their requests fall in it. NOTES.md has the rules, and the questions that the brief left open.

## Starting it

    ADMIN_EMAIL=you@example.com ADMIN_PASSWORD=a-long-password stet run

That needs Node 22.15 or later. Open http://127.0.0.1:8080 and sign in with those details, as the manager. Add the departments, and then invite their leads and your analysts. `stet run` prints each invitation's link in place of mailing it. With no settings the server still starts, but has no accounts. Any manager can demote or disable any other.

    stet prove              # proves the claims
    stet test --scripts     # runs the tests, some of which need Chromium and Python 3

## What's proved

- **The next job** is the top estimated request of the waiting department with the lowest hours per share, counting work in progress at its estimate, and a tie goes to the request with the lower number. There always is one while a department is waiting. src/fairness.stet states this, and it covers every saved request. That numbers follow age is only tested.
- **No call to the server can** do any of these. Each is also checked at every save.
  - Start any job but the next one, or let a lead start one.
  - Change a request's rank, unless it hasn't started and the caller leads its department.
  - Add, edit or withdraw a request, except on those same terms.
  - Let a lead set an estimate, or anyone but a manager decline a request.
  - Change a started job's stage, estimate or total hours, unless the caller is its analyst or a manager.
  - Leave a job's hours different from the sum of its entries.
  - Change a department, a share, the period, the pace or who leads what, unless the caller is a manager.
  - Erase a request, move it to another department, reopen a closed one or rewrite its history.
- **Only one function can read a request's saved words,** and it opens them just for the team and for leads of the department that they're filed under. Filing them under the right one is checked at every save. Finding the caller's department is only tested.

The proofs take Stet's libraries, such as its store and sign-in, on trust.

## What's only tested

- The queue after its first job, and the hours and days that a request will wait. The order is compared with taking the next job again and again, and with a separate model over 2,000 requests.
- That the calls which are allowed do what was asked, such as that a move lands where it was dropped.
- That no reply gives a lead another department's words, or anyone but a manager an email address.
- Races, lost replies, crashes, screens that are out of date, and accounts.
- Everything on the page.

The team is trusted with its estimates and hours, which move the queue, and with putting a job back. The department's lead can see each of those on the request.

## Where things are

- src/rows.stet and src/state.stet have the saved data, and src/desk_rules.stet the rules for changing it.
- src/fair_queue.stet weaves the queue, and src/access.stet says who may see and do what. The files listed in src/routes.stet export what the page calls.
- site/ is the page, which starts in site/src/app.stet. src/showcase.tests fills a desk for screenshots.

The page uses Stet's look, data_table, sortable, dialog, menus, toasts, tooltips, relative_time, avatar and icons. It leaves out combobox, since a select holds a company's departments or a small team; tabs, since each screen has its own address; and shortcuts, since no action is frequent enough to need a key.

## Putting it online
Stet's pages are experimental. After changing a saved type, run `stet accept` and commit saved/.

For a hosting service, run `stet release --verify --target x86_64-linux-gnu` and then `stet deploy docker`, which adds a Dockerfile and out/backup. Ship everything in out/, and give it these settings. `stet doc DEPLOY BACKUPS` has the rest.
- HOST=0.0.0.0 serves other machines, and PORT is 8080 by default. HOSTS lists the names that people call it by, separated by commas, such as notes.example.com or a router's nas.lan or nas.fritz.box. The server refuses any other, apart from an address or a local name such as localhost.
- STET_BEHIND_PROXY=https says that a proxy in front of it handles TLS. With no proxy, as on a local network, set it to `none`. Passwords and cookies then travel unencrypted.
- DATA is the folder that it saves in, which has to be on a disk that lasts. After the first start, set DATA_THERE=1, so that it won't start empty if that disk is missing. Back it up with `out/backup --from FOLDER --to NEW_FOLDER`, and never with cp.
- ADMIN_EMAIL and ADMIN_PASSWORD add a manager. Use an address that's yours, since its mail can reset the password. If no manager can sign in, a new address adds another.
- SMTP is the mail relay's HOST:PORT, and SMTP_LOGIN is user:password@HOST if it needs a login. MAIL_FROM is the sender's address, and SITE_URL is where a mail's links lead.
