# Notes

## Open questions for the owner

There are none.

## Rules that always hold

Everyone has one role. "The team" is the analysts and the managers.

| | May see | May do |
|-|-|-|
| A visitor | Nothing | Sign in, once a manager has invited them |
| A lead | Their own department's requests. The queue, without other departments' words. Every department's share and hours | Add requests for their department, and comment on them. Reorder, edit, withdraw or hold those that haven't started. End any of their holds |
| An analyst | Every request | Estimate, comment and take the next job. Hold a request that has no estimate. On their own jobs, record hours, finish, hand over, hold or end a hold |
| A manager | Every request, and everyone's email address | What an analyst may, on anyone's job. Put a job back, or call it off. Decline a request. Hold any open request, or end its hold. Set up departments, shares, periods and people. Change anyone's name |

1. The next job is always the top estimated request of the waiting department with the lowest hours
   per share. A tie goes to the older request. A department is waiting if it has an estimated request
   that hasn't started. The older request is the one that was saved first, whatever the clock said, and
   it always has the lower number. A request on hold is in no list, so it's left out of all this.
2. A job in progress counts at its estimate, even on hold. One that's finished or called off counts at
   exactly the hours recorded on it, in the period that it was closed in. An estimate is never cleared,
   and a period never comes back.
3. Nobody, not even a manager, can start any job but the next one. No two people get the same job.
4. Leads can reorder only their own department's unstarted requests, and nobody else can reorder any.
   A new request joins the bottom of its list, and no two requests ever have the same rank.
5. Only a department's leads can add its requests, or edit or withdraw them, and only before they start.
6. Only the team sets estimates.
7. Only its analyst or a manager can change a job that has started, or record hours on it, which
   they do in their own name. A request that hasn't started has no hours, so a job that has some can't
   be put back. The one exception is that its department's leads can end its hold.
8. A job's hours are the sum of the hours recorded on it. It can't be finished or called off with
   none, or be left with none afterwards.
9. Only a manager puts a job back, calls one off, declines a request, or changes a name, departments,
   shares, periods or who leads what.
10. No request is ever erased or moved to another department, one that's closed stays closed, and its
    history is never rewritten. Each line of that is true, and under the account that added it.
    Every change to a request's words, estimate, stage, analyst or hold adds a line, as does
    correcting its hours.
11. A lead never sees the title, details or comments of another department's request, nor the words
    of its holds, their answers or its calling off. Nor can they learn any by searching.
12. No job starts on an estimate that was made before its words last changed.
13. The hours of a job that was finished or called off in an earlier period never change.
14. Nothing on hold is ever started or finished. Nor is an unstarted request moved or estimated while
    it's on hold.
15. Only an open request is on hold, and it has one hold at a time. Only those in the table start or end
    one. Closing the request ends it too, and nothing else does.
16. Starting or ending a hold never changes any department's used hours, and when an analyst does it,
    the queue's order stays the same. Calling off a held job does change them, as rule 2 says.
17. Text that mentions a request is saved, and comes back for editing, exactly as it was typed.
18. A link never names or opens any request but the one whose number was typed.
19. Mentioning a request changes nothing about it.
20. A drag saves the place that the lead chose, or saves nothing and says so. So does any other move.
21. A title is saved as it was typed, and never changes how any other words read.
22. For a lead, a mention of another department's request stays plain text.

## Other rules that people will notice

- A share is a whole number from 1 to 100. Shares are weights, and needn't add up to anything.
- A lead leads one department, and a department can have several leads.
- A manager changes their own name on their account's screen, and anyone else's on the People screen.
  That changes nothing else about the account. Everyone else sees their name, and is told who can
  change it. Two people may share a name, and those that people chose for themselves stay.
- A history shows each line's author by their present name. "Handed it to" keeps the name at the time.
- A new or edited title with nothing visible is refused, as a blank one is. One that's already saved is
  shown as, say, "Request #2" wherever it's named, apart from in a mention, and doesn't stop its details
  from being edited. Only titles need something visible, so any other text just mustn't be blank.
- A title is drawn in its own direction. Its line breaks and tabs are shown as spaces, and its invisible
  characters that start or end a change of direction are left out unless they're all in pairs. Its edit
  form has it as it was typed.
- There's no priority or deadline field.
- There's no limit on what one person adds.
- Managers may do an analyst's work.
- Of another department's job, a lead sees the department, the hours, the analyst and whether it's on
  hold.
- A request with no estimate is passed over, and keeps its place in its list.
- While a request is lifted, its list's ranks are those that a drop there would give.
- If a list changes, or shifts on the screen, while one of its requests is lifted, nothing moves. Its
  lead is told to try again when they let go. Other changes at the desk don't stop a move.
- If the page hadn't yet heard of a change, the move is saved only if, of the requests that are in the
  list by then, it lands below just those that the lead saw above it.
- A job that runs over its estimate counts at that estimate until it's finished.
- A new estimate can't be less than the hours already recorded, even if it's the same figure. So a
  job that's past 1,000 hours keeps the estimate that it has.
- The team is trusted with a running job's estimate. Its analyst can lower it before recording hours, or
  remove them first. The history shows each step, and the job counts in full once it's closed.
- A finished job may cost anything over 0. One that an earlier release left with no hours counts for
  nothing, unless some are recorded before its period ends.
- Used hours expire only when a manager starts a new period.
- Hours have up to two decimal places. One estimate or entry is over 0 and at most 1,000.
- A request that's edited keeps its estimate and its place, and is marked for the team. It can be next,
  but can't be taken or skipped until it's estimated again, and the same figure will do. Wherever the
  next job is taken, the team can read its words and estimate it.
- A lead who keeps editing the next request holds up the queue, and a manager deals with that. They can
  hold or decline the request, or disable the account. The lead can end that hold.
- A job that an earlier release started with that mark keeps it until it's estimated again or closed.
- An analyst can have several jobs at once. If the next job changes as they take it, they get none, and
  are told.
- A finished job's hours can be corrected until its period ends. To replace its only entry, record the
  new one first. Once they're final, its page says so, and that more work needs a new request.
- Finishing, handing over or putting back is refused if the job has changed hands since it was shown.
- A job that's put back returns to its old place in its list, and so does a request when its hold ends.
- An analyst who leaves keeps their jobs until a manager hands them over.
- A department is never removed. One with no open requests can be retired, and can then add none.
  Its leads are told so, in place of each offer to add one.
- A job counts whole in the period that it's finished in, even if it began in an earlier one.
- A wait in days is the work ahead at the team's weekly hours, over a five-day week, rounded up.
- On Requests and People, a search finds the rows that show all of its words, even as part of a longer
  one. So "#2" finds request 2, and request 20 too.
- A request's history, the list to estimate and the lists of holds come 50 to a page. A history opens at
  its latest page.

### Holds

- A hold needs a question or reason, and may be ended with an answer. Each has up to 5,000 characters.
- A request on hold has the status "On hold", whether or not it has started. It's still open, so its
  department can't be retired.
- An unstarted one leaves its department's list, the queue, the list to estimate and their counts. It can
  be commented on, edited, withdrawn or declined, and keeps its age for ties.
- A job on hold is still listed as in progress, but what's left of it isn't in anyone's work ahead. Its
  hours, estimate and analyst can change, and it can be put back, all of which leave it on hold.
- An analyst can't end a hold on an unstarted request, even one that they started.
- When closing a request ends its hold, the closing is the only line that's added to its history.
- An answer is for the hold that it was typed under, and is refused once that has ended. It stays on the
  screen, beside its question, until it's discarded.
- Holds are listed longest held first: a department's on its list, with their count in its leads'
  navigation, and the whole desk's on the team's queue screen. Whoever may end one can answer it there.
- My work lists an analyst's held jobs apart, and offers the next job if they have no others.

### Calling off

- It needs a reason, and a job in progress that has hours. One with none is put back and declined instead.
- It's refused if the job has changed hands, or its total hours have changed, since it was shown.
- The job's status is "Called off". Its hours count, are corrected and become final as a finished job's
  do, and are among the "Finished" hours beside each share.

### Mentions

- A mention is "#" and a run of the digits 0 to 9 that doesn't begin with 0. It isn't one if a digit or a
  letter from A to Z, in either case, comes just before the "#" or just after the run.
- It's shown as a link to that request, open or not, which reads as the number and its present title, as
  in "#12 Cash forecast". A title there is plain text, and one with nothing visible is left out.
- That's so in the details, the hold's question and the history's typed words on a request's page, and in
  the questions in the lists of holds. Everywhere else the text is as it was typed, which includes titles,
  Latest, and the details beside the next job and in the list to estimate.
- A number stays plain text while no request has it, or if the reader may not open that request. That
  goes by who is reading, and not by who wrote it.
- Nothing is refused because of a mention, and limits on length count only what was typed.
- Editing a title changes the links to it, but isn't an edit of the requests that mention it.
