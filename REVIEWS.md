# Reviews

## 2027-01-08, at ef7299b

I tried the built server over HTTP and in Chromium, and the page in scenes. That covered a stranger and a lead on the team's calls; 100 races to take one job, and 100 of two managers demoting each other; a kill and restart, a second server on the same data, a data file cut short and a clock set back; a role or hours changing under an open screen; odd figures for hours, also in a German browser; mentions among line breaks, long numbers and right-to-left titles; pages full of the longest comments and holds; and a list of 3,000 requests. I found no wrong turn, wrong hours, lost data or leak. I didn't try a release, its backups or a real mail relay.

### Bugs, worst first

All three are in what the page shows, and none changes what's saved.

1. **A title can reverse the words that someone else wrote after a link to it.**
   - Input: Finance has #1 "Month-end pack". The manager holds Sales's #2 with "After #1 do 120 rows, not 21". Finance's lead edits the title of #1, pasting U+2069 and then U+202E at its end. An analyst opens the queue in Chromium.
   - Right answer: "After #1 Month-end pack do 120 rows, not 21". The ticket says that the words around a mention look as they did, and NOTES.md that a title in a link is plain text.
   - What it did: it drew "After #1 Month-end pack12 ton ,swor 021 od". So a lead garbles the manager's words, figures included, on a request that the lead can't even open. Comments in a history go the same way. It takes those two invisible characters, and an ordinary Hebrew title is drawn properly. Only a picture shows it.
2. **Searching the requests for "#2" doesn't find request #2.**
   - Input: on Requests, where a row reads "Cash #2", search for `#2`.
   - Right answer: that row, since it shows that text, and it's how the app and its users name a request.
   - What it did: "No results". Searching for `2` is no way round, since that matches every request dated 2027. Likewise on People, `Lead of Sales` finds nobody, though a row reads just that.
3. **In Latest, an old title with nothing visible isn't listed by its number.**
   - Input: start on test/old_desk/, whose request 2 has the title U+200E. Fay comments "Any news?" on it, and opens Finance's list.
   - Right answer: "Request #2" above that comment, as in the list beside it. NOTES.md says that such a title "is listed by its number".
   - What it did: the link is blank, so nothing says which request the comment is on, and there's nothing to click. The heading of the request's own page is blank too.

### For the owner to decide

README.md or NOTES.md allows each of these. I tried them, and they could hurt someone.

- **A held request can come back above one that its lead ranked higher.** With the list A, B, H, D, hold H, move D to the top and end the hold. The list is D, A, H, B. H is third again, but has passed B, though the lead moved neither.
- **One edit to the next request stops everyone from taking any job** until it's estimated again or a manager steps in. Its lead isn't told, and still reads "Up next" and "Starts when an analyst is free".
- **A running job can count for almost nothing.** Its analyst lowered an 8-hour estimate to 0.01 and then recorded 40 hours. The department had used 0.01 hours.
- **A manager can start a job out of turn,** by holding the one ahead of it.
- **A title of just U+2800 is accepted,** and its link in the list is blank.
- **One lead can slow the team's screens.** Fifty holds of 1,667 mentions each made the queue take 5 seconds to open. Nothing stopped one lead from adding 3,000 of the longest requests in 5 seconds, all of which stay in memory.
- **A lead gets no link for another department's request,** though the ticket says "any request". That's the open question in NOTES.md.
