# Notes

## Open questions
None.

## What must always hold
1. A step that a restart abandoned never enters an average, even if it arrives after the restart.
2. Each surviving step counts once, however often and in whatever order it's posted.
3. A measurement that was accepted is never lost or changed, even once it's abandoned.
4. A quantity is never called settled while two runs disagree by more than the tolerance.
5. A quantity is never called settled while a run has too few blocks.
6. Only a project's leads set its targets, its budget and its reference, exclude its runs and choose its people.
7. Nobody outside a project sees or changes anything in it.
8. Only a run's owner, or a lead who has logged in, adds measurements or restarts to it. A key never adds them to someone else's run.
9. A run that has posted a quantity is part of its verdict, unless a lead has excluded it.
10. A quantity is never called settled while one of the runs that count is a copy of another.
11. A run that isn't excluded is told to stop only when the project is settled.
12. Until a project is settled, its plan has a run to continue or a task for a lead.
13. No run is told to go past the budget.
14. A difference is never called settled unless its quantity is settled in both projects.
15. A reference changes no average, verdict or plan, in either project.
16. A quantity is never called settled while a run that counts has varied, but is constant after its trim.
17. Changing a target changes only the fields that were sent.

## Other rules
- A restart keeps its checkpoint's own step, so one from step 0 keeps the first value that was posted for step 0.
- A checkpoint is always taken to lie on the surviving history.
- A checkpoint may be later than any step that's been posted, and steps may have gaps. Every surviving value has the same weight, however the steps are spaced.
- A step at or before a job's checkpoint is filed under the earlier attempt that computed it, so a restarted job may send its whole output again.
- A second, different value for a step gets 409 `step_differs`, since it usually means a restart that wasn't announced. If a later restart has that step as its checkpoint, it counts as `repeated`, and the first value stands.
- A batch is saved whole or not at all. One for an attempt that hasn't been announced gets 409 `wrong_attempt`, and one with a frame that has no values gets 400.
- A restart that's announced again gets 200 in place of 201. One that skips a number, or gives an old number a new checkpoint, gets 409 `wrong_attempt`.
- A run takes part in a quantity's verdict once it has posted that quantity, even if all of those values are later abandoned.
- Only surviving values say whether a run has varied, so a restart from before it froze clears that.
- In finding copies, 0 and -0 are the same value.
- A copy, or a run whose values were all abandoned, still counts toward `min_runs`, and toward the number of runs that sets the allowance for chance.
- An excluded run still takes measurements, and they count again if the exclusion is lifted.
- "Settled" isn't final. New values, a restart, an exclusion or a new target can undo it.
- Nor is `stop`. A run that was told to stop may be told to continue once the project is no longer settled, or its exclusion is lifted.
- A run that counts for a quantity with a target has a need with no `step` if all of those values were abandoned.
- A need's ratio is worked out in 64-bit floats, so a need that's a whole number in decimal may be rounded up to one value more.
- README.md's job takes a successful reply that isn't JSON for one that was cut short, and an unknown host for a failed connection. A malformed address or key ends it.
- Setting the budget gets 200 with its `max_step`, which may be 0. Lifting it gets 204, or 404 if there's none.
- A lead can only name a reference that they belong to, in either role. Any other project gets the same 404 as an ID that doesn't exist.
- A reference stays when the lead who named it leaves either project. Who sees its differences is decided for each reader, at each report.
- A spread or an error that equals its target meets it. The comparison is of 64-bit floats, so a tie in decimal may fall either way.
- A step is a whole number from 0 to 2^53 - 1, a value is within ±1e100, and a target's `max_error` and `tolerance` are from 1e-100 to 1e100.
- A null for a target's `min_blocks` or `min_runs` gets 400, and doesn't count as leaving it out.
- A run's or a quantity's name is case-sensitive, has up to 64 ASCII letters, digits or `_.-`, and begins with a letter or a digit.
- Abandoned values count toward the limits. A write past a limit gets 409 `over_quota`, or 413 for a batch that's too large.
- An account's name can't be an email address, so one with an `@` after its first character gets 400 `bad_name`. An older account with such a name still works, and a lead can change its role or remove it, but can't add it to a project.
- Accounts, projects and runs can't be deleted. Someone who's removed from a project loses it at once, as do their keys, and their runs stay.
