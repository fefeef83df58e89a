# Reviews

## 2027-01-08, at ef7299b

I tried the built server over HTTP and in Chromium, and the page in scenes. That covered a stranger and a lead on the team's calls; 100 races to take one job, and 100 of two managers demoting each other; a kill and restart, a second server on the same data, a data file cut short and a clock set back; a role or hours changing under an open screen; odd figures for hours, also in a German browser; mentions among line breaks, long numbers and right-to-left titles; pages full of the longest comments and holds; and a list of 3,000 requests. I found no wrong turn, wrong hours, lost data or leak. I didn't try a release, its backups or a real mail relay.

### Bugs, worst first

All three are in what the page shows, and none changes what's saved.

1. **A title can reverse the words that someone else wrote after a link to it.**
   - Input: Finance has #1 "Month-end pack". The manager holds Sales's #2 with "After #1 do 120 rows, not 21". Finance's lead edits the title of #1, pasting U+2069 and then U+202E at its end. An analyst opens the queue in Chromium.
   - Right answer: "After #1 Month-end pack do 120 rows, not 21". The ticket says that the words around a mention look as they did, and NOTES.md that a title in a link is plain text.
   - What it did: it drew "After #1 Month-end pack12 ton ,swor 021 od". So a lead garbles the manager's words, figures included, on a request that the lead can't even open. Comments in a history go the same way. It takes those two invisible characters, and an ordinary Hebrew title is drawn properly. Only a picture shows it.
2. **Searching the requests for "#2" doesn't find request #2.**
   - Input: on Requests, where a row reads "Cash #2", search for `#2`.
   - Right answer: that row, since it shows that text, and it's how the app and its users name a request.
   - What it did: "No results". Searching for `2` is no way round, since that matches every request dated 2027. Likewise on People, `Lead of Sales` finds nobody, though a row reads just that.
3. **In Latest, an old title with nothing visible isn't listed by its number.**
   - Input: start on test/old_desk/, whose request 2 has the title U+200E. Fay comments "Any news?" on it, and opens Finance's list.
   - Right answer: "Request #2" above that comment, as in the list beside it. NOTES.md says that such a title "is listed by its number".
   - What it did: the link is blank, so nothing says which request the comment is on, and there's nothing to click. The heading of the request's own page is blank too.

### For the owner to decide

README.md or NOTES.md allows each of these. I tried them, and they could hurt someone.

- **A held request can come back above one that its lead ranked higher.** With the list A, B, H, D, hold H, move D to the top and end the hold. The list is D, A, H, B. H is third again, but has passed B, though the lead moved neither.
- **One edit to the next request stops everyone from taking any job** until it's estimated again or a manager steps in. Its lead isn't told, and still reads "Up next" and "Starts when an analyst is free".
- **A running job can count for almost nothing.** Its analyst lowered an 8-hour estimate to 0.01 and then recorded 40 hours. The department had used 0.01 hours.
- **A manager can start a job out of turn,** by holding the one ahead of it.
- **A title of just U+2800 is accepted,** and its link in the list is blank.
- **One lead can slow the team's screens.** Fifty holds of 1,667 mentions each made the queue take 5 seconds to open. Nothing stopped one lead from adding 3,000 of the longest requests in 5 seconds, all of which stay in memory.
- **A lead gets no link for another department's request,** though the ticket says "any request". That's the open question in NOTES.md.

## 2027-01-08, again, at 672751d

The code is the same as above, so I looked elsewhere, mostly in a release build. I found no wrong turn, wrong hours, lost data or leak.

- **The server:** about 11,000 random calls by six people, with kills and restarts, against a model of NOTES.md that I wrote apart. Every acceptance, refusal, queue, status, used hours, list of holds and list to estimate agreed. With 60 departments and 12,000 requests, each screen that I timed opened in under 0.2 seconds.
- **Mail and accounts:** an SMTP relay that refuses, defers, hangs, or is down across a kill; odd addresses; 120 invitations in a row; links that were used or disabled; and restarts with an ADMIN_EMAIL that's disabled, taken or new.
- **In Chromium:** unsent text and open dialogs across links, Back, a replaced hold and someone else's sign-in; two editors of one request; double clicks on a slow network; dragging while the list changes; ten windows at once; sorting, filters and odd addresses; odd spaces in a request's words; a history with 35,000 different mentions; and narrow screens, dark mode and another time zone.
- **Not tried:** backups and the Dockerfile, since `stet deploy` can't make them with this copy of Stet, which also lacks the tool for `--verify`. Nor a relay with TLS or a login, or a proxy.

### Bugs, worst first

Both are in dragging a request, and were seen in Chromium.

1. **If someone puts a request on hold during a lead's drag, the dragged one is saved in a place that the lead didn't choose.**
   - Input: Finance's list is A, B, C, D, E, F, and all but F are estimated. In a window of 1280 by 1100, Fay drags E up one place, to between C and D. While her button is down, Ana holds F with "Which year?". Fay lets go 0.15 seconds after the hold appears, without moving the mouse.
   - Right answer: A, B, C, E, D, or else no move and a message. The order is the lead's to choose, and she aimed E at fourth place.
   - What it did: the list jumped down the screen, and E, A, B, C, D was saved with no warning. Her fifth request became the desk's next job. She can see that and move it back, unless an analyst takes it first. It needs the hold to arrive during the drag, so it will be rare.
2. **During a drag, the list's numbers are wrong.**
   - Input: the same list and drag, with no hold. Look before letting go.
   - Right answer: 1 to 6, with 4 on E, since that's the rank that she's choosing.
   - What it did: from the top, the rows read 1, 2, 3, 6, 5, 7. E shows 6, and a list of six has a seventh. They're right again after the drop.

### For the owner to decide

- **A manager's hold doesn't free a queue that an edit has stopped, if the lead objects.** NOTES.md offers it as a remedy, but the lead ended it at once, with no answer, and again nobody could take any job.
- **Retiring a department takes its hours out of "Part of all hours".** Finance had used 10 of this period's 100 hours. Once Sales was retired, Shares said "100% used" for Finance. No turn changes.
- **Two people with one name can't be told apart in "Hand over".** It offered "ana" and "ana".
- **Nothing marks the job of an analyst who is disabled.** It still reads as in progress with them, and stays in everyone's wait, until a manager thinks to hand it over.
- **A manager isn't told that an invitation was refused by the relay.** The person stays "Invited", and only the server's log says why.
- **Inviting an address that's already invited replaces its name and role without asking.** An invited manager became a lead of Sales.
- **A department with nothing estimated reads "Nothing is in the queue"** under "Next turn", just above "10 requests in the queue". It means nothing of theirs.
