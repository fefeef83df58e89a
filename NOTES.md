# Notes

## Open questions for the owner

- **May a lead hold up the whole queue?** They can, by editing the next request each time that it's
  estimated, since nobody may skip it. A manager can then decline it, or disable the account.
- **Should a running job still be able to count for almost nothing?** It can, since its analyst
  can lower the estimate before recording any hours, or remove them, lower it and record them again.
  The history shows the estimate and each removal, and the job counts in full once it's finished.
- **What if a running job has over 1,000 hours?** No estimate is then both within its limit and at
  least those hours, so the job keeps the one that it has until it's finished.
- **Should names and comments need something visible too?** Only titles do. A comment, a reason for
  declining, or a name that a manager gives a person or a department can still be just U+200E.

## Rules that always hold

Everyone has one role. "The team" is the analysts and the managers.

| | May see | May do |
|-|-|-|
| A visitor | Nothing | Sign in, once a manager has invited them |
| A lead | Their own department's requests. The queue, without other departments' words. Every department's share and hours | Add requests for their department, and comment on them. Reorder, edit or withdraw those that haven't started |
| An analyst | Every request | Estimate, comment and take the next job. On their own jobs, record hours, finish or hand over |
| A manager | Every request, and everyone's email address | What an analyst may, on anyone's job. Put a job back. Decline a request. Set up departments, shares, periods and people. Change anyone's name |

1. The next job is always the top estimated request of the waiting department with the lowest hours
   per share. A tie goes to the older request. A department is waiting if it has an estimated request
   that hasn't started. The older request is the one that was saved first, whatever the clock said, and
   it always has the lower number.
2. A job in progress counts at its estimate. A finished job counts at the hours recorded on it, in
   the period that it was finished in. An estimate is never cleared, and a period never comes back.
3. Nobody, not even a manager, can start any job but the next one. No two people get the same job.
4. Leads can reorder only their own department's unstarted requests, and nobody else can reorder any.
   A new request joins the bottom of its list, and no two requests ever have the same rank.
5. Only a department's leads can add its requests, or edit or withdraw them, and only before they start.
6. Only the team sets estimates.
7. Only its analyst or a manager can change a job that has started, or record hours on it, which
   they do in their own name. A request that hasn't started has no hours, so a job that has some can't
   be put back.
8. A job's hours are the sum of the hours recorded on it. It can't be finished with none, or be left
   with none afterwards.
9. Only a manager puts a job back, declines a request, or changes a name, departments, shares,
   periods or who leads what.
10. No request is ever erased or moved to another department, one that's closed stays closed, and its
    history is never rewritten. Each line of that is true, and under the account that added it.
    Every change to a request's words, estimate, stage or analyst adds a line, as does correcting its
    hours.
11. A lead never sees the title, details or comments of another department's request.
12. No job starts on an estimate that was made before its words last changed.
13. The hours of a job that was finished in an earlier period never change.

## Other rules that people will notice

- A share is a whole number from 1 to 100. Shares are weights, and needn't add up to anything.
- A lead leads one department, and a department can have several leads.
- A manager changes their own name on their account's screen, and anyone else's on the People screen.
  That changes nothing else about the account. Everyone else sees their name, and is told who can
  change it. Two people may share a name, and those that people chose for themselves stay.
- A history shows each line's author by their present name. "Handed it to" keeps the name at the time.
- A new or edited title with nothing visible is refused, as a blank one is. One that's already saved is
  listed by its number, and doesn't stop its details from being edited.
- There's no priority or deadline field.
- There's no limit on what one person adds.
- Managers may do an analyst's work.
- Of another department's job, a lead sees the department, the hours and the analyst.
- A request with no estimate is passed over, and keeps its place in its list.
- A job that runs over its estimate counts at that estimate until it's finished.
- A new estimate can't be less than the hours already recorded, even if it's the same figure.
- A finished job may cost anything over 0. One that an earlier release left with no hours counts for
  nothing, unless some are recorded before its period ends.
- Used hours expire only when a manager starts a new period.
- Hours have up to two decimal places. One estimate or entry is over 0 and at most 1,000.
- A request that's edited keeps its estimate and its place, and is marked for the team. It can be next,
  but can't be taken or skipped until it's estimated again, and the same figure will do. Wherever the
  next job is taken, the team can read its words and estimate it.
- A job that an earlier release started with that mark keeps it until it's estimated again or closed.
- An analyst can have several jobs at once. If the next job changes as they take it, they get none, and
  are told.
- A finished job's hours can be corrected until its period ends. To replace its only entry, record the
  new one first. Once they're final, its page says so, and that more work needs a new request.
- Finishing, handing over or putting back is refused if the job has changed hands since it was shown.
- A job that's put back returns to its old place in its list.
- An analyst who leaves keeps their jobs until a manager hands them over.
- A department is never removed. One with no open requests can be retired, and can then add none.
  Its leads are told so, in place of each offer to add one.
- A job counts whole in the period that it's finished in, even if it began in an earlier one.
- A wait in days is the work ahead at the team's weekly hours, over a five-day week, rounded up.
- A request's history and the list to estimate come 50 to a page. A history opens at its latest page.
