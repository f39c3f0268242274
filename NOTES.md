# Notes

## Open questions
- **Which runs are compared?** The spec doesn't say how runs are grouped. A project is taken to be one simulated system, and all of its runs to be independent copies of it. Nothing checks that they really are independent.
- **May a run be left out?** A run that died early would keep a quantity unsettled for good, so a lead may exclude one. That can also hide a real disagreement, so it takes a reason, and every report names the excluded runs.
- **Can a job go back to a checkpoint that was itself abandoned?** The spec says that abandoned steps never enter an average, so they never come back. A checkpoint is always taken to lie on the surviving history.
- **Who may sign up?** Anyone who can reach the service may sign up and start a project. They see no other project until its lead adds them.

## What must always hold
1. A step that a restart abandoned never enters an average, even if it arrives after the restart.
2. Each surviving step counts once, however often and in whatever order it's posted.
3. A measurement that was accepted is never lost or changed, even once it's abandoned.
4. A quantity is never called settled while two runs disagree by more than the tolerance.
5. A quantity is never called settled while a run has too few blocks.
6. Only a project's leads set its targets, exclude its runs and choose its people.
7. Nobody outside a project sees or changes anything in it.
