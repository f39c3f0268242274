# Notes

## What must always hold
1. A step that a restart abandoned never enters an average, even if it arrives after the restart.
2. Each surviving step counts once, however often and in whatever order it's posted.
3. A measurement that was accepted is never lost or changed, even once it's abandoned.
4. A run that has posted a quantity is part of its verdict, even if all of those values are abandoned, unless a lead has excluded it.
5. A quantity is never called settled while, among the runs that count:
   - two disagree by more than the tolerance
   - one has too few blocks
   - one is a copy of another, or
   - one has varied, but is constant after its trim.
6. A difference is never called settled unless its quantity is settled in both projects.
7. A reference changes no average, verdict or plan, in either project.
8. A run that isn't excluded is told to stop only when the project is settled.
9. Until a project is settled, its plan has a run to continue or a task for a lead.
10. No run is told to go past the budget.
11. Nobody outside a project sees or changes anything in it.
12. Only a project's leads set its targets, its budget and its reference, exclude its runs and choose its people.
13. Only a run's owner, or a lead who has logged in, adds measurements or restarts to it. A key never adds them to someone else's run.
14. Changing a target changes only the fields that were sent.

## Other rules
**Accounts and names**
- An account's name gets 400 `bad_name`, as an email address, if it has an `@` after its first character. An older account with such a name can log in, and a lead can change its role or remove it, but can't add it to a project.
- Accounts, projects and runs can't be deleted. Someone who's removed from a project loses it at once, as do their keys. Their runs stay, and are theirs again if they're added back.
- A run's or a quantity's name has up to 64 ASCII letters, digits or `_.-`, begins with a letter or a digit, and is case-sensitive.

**Measurements and restarts**
- A step is a whole number from 0 to 2^53 - 1, and a value is within ±1e100.
- Steps may have gaps, and a checkpoint may be later than any step that's been posted. Every surviving value has the same weight, however the steps are spaced.
- A batch is saved whole or not at all. One for an attempt that hasn't been announced gets 409 `wrong_attempt`, and one with a frame that has no values gets 400.
- A step at or before a job's checkpoint, even step 0, is kept and filed under the earlier attempt that computed it, so a restarted job may send its whole output again.
- A second, different value for a step gets 409 `step_differs`, since it usually means a restart that wasn't announced. If a later restart has that step as its checkpoint, it counts as `repeated`, and the first value stands.
- A restart that's announced again gets 200 in place of 201. One that skips a number, or gives an old number a new checkpoint, gets 409 `wrong_attempt`.
- Abandoned values count toward the limits. A write past a limit gets 409 `over_quota`, or 413 for a batch that's too large.

**Targets and verdicts**
- A target's `max_error` and `tolerance` are from 1e-100 to 1e100, and a null for any of its fields gets 400.
- A spread or an error that equals its target meets it. Verdicts and needs are worked out in 64-bit floats, so a tie in decimal may fall either way, and a need that's a whole number in decimal may be one value more.
- Only surviving values say whether a run has varied, so a restart from before it froze clears that.
- In finding copies, 0 and -0 are the same value.
- A copy, or a run whose values were all abandoned, counts toward `min_runs`, and toward the number of runs that sets the allowance for chance.
- An excluded run takes measurements, and they count if the exclusion is lifted.
- Neither "settled" nor `stop` is final. New values, a restart, a new target, or an exclusion that's made or lifted can undo them.

**Plans and references**
- A run that counts for a quantity with a target has a need with no `step` if all of those values were abandoned.
- Setting the budget gets 200 with its `max_step`, which may be 0. Lifting it gets 204, or 404 if there's none.
- README.md's job takes a successful reply that isn't JSON for one that was cut short, and an unknown host for a failed connection. A malformed address or key ends it.
- A lead may have either role in the reference that they name. A project that they don't belong to gets the same 404 as an ID that doesn't exist.
- A reference stays when the lead who named it leaves either project. Who sees its differences is decided for each reader, at each report.
