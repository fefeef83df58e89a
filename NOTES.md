# Notes

## Rules that always hold

Everyone has one role, and may see and do just what this table says. "The team" is the analysts and the managers.

| | May see | May do |
|-|-|-|
| A visitor | Nothing | Sign in, once a manager has invited them |
| A lead | Their own department's requests. The queue, without other departments' words. Every department's share and hours | Add requests for their department, and comment on them. Reorder, edit, withdraw or hold those that haven't started. End any of their department's holds |
| An analyst | Every request | Estimate, comment and take the next job. Hold an unstarted request that has no estimate, though not end that hold. On their own jobs, record hours, finish, hand over, hold or end a hold |
| A manager | Every request, and everyone's email address | What an analyst may, on anyone's job. Put a job back, or call it off. Decline an unstarted request. Hold any open request, or end its hold. Set up departments, shares, periods and people. Change anyone's name |

1. **The next job** is the one that SPEC.md describes, leaving out whatever is on hold. A department is
   waiting if its list has an estimated request. The older request is the one that was saved first,
   whatever the clock said, and it always has the lower number.
2. **Nobody can start any other job,** not even a manager. No two people get the same job, and no job
   starts on an estimate that was made before its words last changed.
3. **A new request** joins the bottom of its list, and no two requests ever have the same rank.
4. **A move** saves the place that the lead chose, or saves nothing and says so. Nothing moves if the
   list changes, or shifts on the screen, while a request is lifted, and the lead is told to try again
   when they let go. Other changes at the desk don't stop a move. If the page hadn't yet heard of a
   change, the move is saved only if, of the requests that are in the list by then, it lands below just
   those that the lead saw above it. While a request is lifted, the ranks are those that a drop would give.
5. **A job in progress** counts at its estimate, even if it's on hold or has run over. An estimate is
   never cleared. Only its analyst or a manager can change the job, except that its department's leads
   can end its hold.
6. **A job's hours** are the sum of its entries, each of which is in the name of whoever recorded it. A
   request that hasn't started has no hours, so a job that has some can't be put back.
7. **A closed job,** whether finished or called off, counts at exactly its hours, and wholly in the period
   that it was closed in. It can't be closed with no hours, or be left with none, but any figure over 0
   will do. Its hours can be corrected until a manager starts a new period, which is the only way that
   they stop counting. After that they never change, as its page then says, and a period never comes back.
8. **A hold** is only ever on an open request, which has one at a time. Nothing on hold is started or
   finished, and an unstarted request isn't moved or estimated. Closing the request ends its hold, and
   otherwise only those in the table do.
9. **Starting or ending a hold** never changes any department's used hours, and when an analyst does it,
   the queue's order stays the same. Calling off a held job does change them, as rule 7 says.
10. **No request is ever erased** or moved to another department, and one that's closed stays closed.
11. **A history is never rewritten,** and each line is true, and under the account that added it. Every
    change to a request's words, estimate, stage, analyst or hold adds a line, as does correcting its
    hours. When closing a request ends its hold, the closing is the only line.
12. **A lead never sees another department's words,** which are its titles, details and comments, and the
    words of its holds, their answers and its calling off. Nor can they learn any by searching, and a
    mention of such a request stays plain text for them, whoever wrote it. Of its jobs, they see the
    department, the hours, the analyst and whether it's on hold.
13. **A title** is saved, and comes back for editing, as it was typed, and never changes how any other
    words read. It's drawn in its own direction, with spaces for its line breaks and tabs, and without its
    invisible characters that start or end a change of direction, unless they're all in pairs. A new or
    edited title with nothing visible is refused, as a blank one is. One that's already saved is left out
    of a mention, is shown elsewhere as, say, "Request #2", and doesn't stop its details from being edited.
14. **A mention** never names or opens any request but the one whose number was typed, and changes nothing
    about that request. Text that has one is saved, and comes back for editing, exactly as it was typed.

## Other rules that people will notice

### Departments and people

- A share is a whole number from 1 to 100. Shares are weights, and needn't add up to anything.
- A lead leads one department, and a department can have several leads.
- A department is never removed. One with no open requests can be retired, and can then add none. Its
  leads are told so, in place of each offer to add one.
- A manager changes their own name on their account's screen, and anyone else's on the People screen.
  Everyone else sees their name, and is told who can change it.
- A history shows each line's author by their present name. "Handed it to" keeps the name at the time.

### Estimates and jobs

- Hours have up to two decimal places. One estimate or entry is over 0 and at most 1,000.
- A request with no estimate is passed over, and keeps its place in its list.
- A new estimate can't be less than the hours already recorded, even if it's the same figure. So a job
  that's past 1,000 hours keeps the estimate that it has.
- A request that's edited keeps its estimate and its place, and is marked for the team. It can be next,
  but can't be taken or skipped until it's estimated again, and the same figure will do. Wherever the
  next job is taken, the team can read its words and estimate it.
- An analyst can have several jobs at once. If the next job changes as they take it, they get none, and
  are told.
- Finishing, calling off, handing over or putting back is refused if the job has changed hands, or its
  total hours have changed, since it was shown.
- A job that's put back returns to its old place in its list, and so does a request when its hold ends.
- Calling off needs a reason, and a job in progress. One with no hours is put back and declined instead.
  Its status is then "Called off", and its hours are among the "Finished" hours beside each share.
- An earlier release could start a job that's marked as edited, which keeps the mark until it's estimated
  again or closed. It could also finish one with no hours, which counts for nothing unless some are
  recorded before its period ends.

### Holds

- A hold needs a question or reason, and may be ended with an answer. Each has up to 5,000 characters.
- A request on hold has the status "On hold", whether or not it has started, and is still open.
- An unstarted one leaves its department's list, the queue, the list to estimate and their counts. It can
  be commented on, edited, withdrawn or declined, and keeps its age for ties.
- A job on hold is still listed as in progress, but what's left of it isn't in anyone's work ahead. Its
  hours, estimate and analyst can change, and it can be put back, all of which leave it on hold.
- An answer is for the hold that it was typed under, and is refused once that has ended. It stays on the
  screen, beside its question, until it's discarded.
- Holds are listed longest held first: a department's on its list, with their count in its leads'
  navigation, and the whole desk's on the team's queue screen. Whoever may end one can answer it there.
- My work lists an analyst's held jobs apart, and offers the next job if they have no others.

### Mentions

- A mention is "#" and a run of the digits 0 to 9 that doesn't begin with 0. It isn't one if a digit or a
  letter from A to Z, in either case, comes just before the "#" or just after the run.
- It's shown as a link to that request, open or not, which reads as the number and its present title in
  plain text, as in "#12 Cash forecast". A number that no request has stays plain text.
- Mentions are links only in the details, the hold's question and the history's typed words on a
  request's page, and in the questions in the lists of holds.

### Screens

- A wait in days is the work ahead at the team's weekly hours, over a five-day week, rounded up.
- On Requests and People, a search finds the rows that show all of its words, even as part of a longer
  one. So "#2" finds request 2, and request 20 too.
- A request's history, the list to estimate and the lists of holds come 50 to a page. A history opens at
  its latest page.
