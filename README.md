# Simulation Convergence Monitor

This HTTP service tells a simulation group when its runs are long enough. Jobs post the values that they measure, and announce their restarts. The service follows each run's surviving history, trims the warm-up, estimates the error by block averaging, and compares independent runs. From that, it says whether each average has settled, and tells each job whether to go on, and how far.

A *project* is one simulated system, and its *runs* are independent simulations of it. A *quantity* is something that they measure, such as an energy. A project's people are scientists and *leads*, and the leads set the *target* that a quantity has to meet to be called *settled*.

It's proved that each surviving step counts once, that no abandoned step is averaged, and that nothing is called settled unless its figures meet the target. The statistics behind those figures are only tested. [What's proved and what's tested](#whats-proved-and-whats-tested) has the details, and what the proofs rest on. Before you rely on a result, read [When a verdict can mislead](#when-a-verdict-can-mislead).

## Running it

    stet build
    tmp/main

Anyone who can reach it can sign up and fill its memory, so keep it on a network that you trust. It listens on `HOST` and `PORT` (127.0.0.1:8080), and keeps its data in the folder `DATA` (data/). Set `HOSTS` to the names that it's called by. Allow it 2 GB of memory if several people will ask for reports on the longest runs at once.

## A first project
With the server running on an empty data folder, paste these commands into another shell. They need Python 3 and curl 7.82 or later.

**1. Sign up and start a project.** Its target asks for an error bar of at most 2 on the energy, and for runs that agree to within 5. It has two runs, a and b.

```sh
URL=127.0.0.1:8080
field() { python3 -c "import json, sys; print(json.load(sys.stdin)['$1'])"; }
TOKEN=$(curl -s $URL/join --json '{"name": "ann", "password": "a long password"}' | field token)
api() { curl -s -w '\n' -H "Authorization: Bearer $TOKEN" "$@"; }

P=$URL/projects/$(api $URL/projects --json '{"title": "Ligand 7 in water"}' | field id)
api -X PUT $P/targets/energy --json '{"max_error": 2, "tolerance": 5}'
api $P/runs --json '{"name": "a"}'
api $P/runs --json '{"name": "b"}'
```
```text
{"max_error":2,"tolerance":5,"min_blocks":20,"min_runs":2}
{"name":"a","attempt":0,"checkpoints":[]}
{"name":"b","attempt":0,"checkpoints":[]}
```

**2. Post some values.** Here `simulate RUN POWER FROM TO` stands in for a simulation. Its value number i is i to that power, mod 101, and falls at step 10i. Run a posts 2,000 values, and b only 300.

```sh
simulate() {
  python3 -c "import json
frames = [{'step': 10 * i, 'values': {'energy': i ** $2 % 101}} for i in range($3, $4)]
print(json.dumps({'attempt': 0, 'frames': frames}))" | api $P/runs/$1/measurements --json @-
}

simulate a 2 0 2000
simulate b 3 0 300
```
```text
{"added":2000,"repeated":0}
{"added":300,"repeated":0}
```

**3. Read the report and the plan.** The energy has an error bar, but it hasn't settled, because b is too short. The plan tells a to wait, and b to continue until step 3290.

```sh
summary() {
  api $P/report | python3 -c "import json, sys
line = '{quantity}: {mean:.2f} +/- {standard_error:.2f}, settled: {settled}, obstacles: {obstacles}'
for quantity in json.load(sys.stdin)['quantities']: print(line.format(**quantity))"
}

summary
api $P/plan
```
```text
energy: 50.11 +/- 0.78, settled: False, obstacles: ['too_few_blocks']
{"settled":false,"runs":[{"run":"a","action":"wait","needs":[]},{"run":"b","action":"continue","needs":[{"quantity":"energy","step":3290}],"until_step":3290}],"tasks":[]}
```

**4. Follow the plan.** Thirty more values take b to step 3290. The energy then settles, and both runs are told to stop.

```sh
simulate b 3 300 330
summary
api $P/plan
```
```text
{"added":30,"repeated":0}
energy: 49.83 +/- 0.97, settled: True, obstacles: []
{"settled":true,"runs":[{"run":"a","action":"stop","needs":[]},{"run":"b","action":"stop","needs":[]}],"tasks":[]}
```

## Running a real job
**Give the job a key.** A session lasts 30 days at most, and a member keeps only their latest 20, so logging in again can end the session that a job was using. To make a key, send a `label` and your `password` to `POST /keys`. The job sends the reply's `key` as its bearer token.

**Announce each restart.** A run begins as attempt 0. A job that restarts reads the run's `attempt`, announces the next one with its checkpoint's step, and posts under that number from then on. For a first restart from step 1000, it sends `{"attempt": 1, "checkpoint": 1000}` to `POST /projects/ID/runs/RUN/restarts`. Steps after the checkpoint are abandoned. A batch or an announcement can safely be sent again, and batches may arrive in any order. If the checkpoint is one that an earlier restart abandoned, see [Values that are missing or mixed up](#values-that-are-missing-or-mixed-up).

**Follow the plan.** `GET /projects/ID/runs/RUN/plan` tells a run to stop, to wait or to continue. Its `until_step` is a forecast, so a job that reaches it asks again. The job below does that. It also asks after each `stretch` of steps, since `until_step` may be missing or very far off, and the project may settle sooner. `advance` is yours: it simulates from one step to another, saves a checkpoint and posts the values.

    import http.client, json, sys, time, urllib.error, urllib.request

    def follow_plan(run_url, key, step, advance, stretch=1_000_000, pause=3600):
        while True:
            plan = ask_for_plan(run_url, key)
            if plan["action"] == "stop":
                return
            end = min(step + stretch, plan.get("until_step", step + stretch))
            if plan["action"] == "continue" and end > step:
                advance(step, end)
                step = end
                continue
            if plan["action"] == "continue":
                print(f"warning: told to continue until step {end}, but already at {step}. Tell a lead.", file=sys.stderr)
            time.sleep(pause)  # Keep the checkpoint, since the run may be needed later.

    def ask_for_plan(run_url, key):
        ask = urllib.request.Request(f"{run_url}/plan", headers={"Authorization": f"Bearer {key}"})
        while True:
            try:
                with urllib.request.urlopen(ask, timeout=600) as reply:
                    return json.load(reply)
            except (OSError, http.client.HTTPException, json.JSONDecodeError) as error:
                if not is_temporary(error):
                    raise
                print(f"warning: got no plan ({error}). Asking again in a minute.", file=sys.stderr)
            time.sleep(60)

    def is_temporary(error):
        if isinstance(error, urllib.error.HTTPError):
            return error.code == 429 or error.code >= 500
        if isinstance(error, urllib.error.URLError):
            return isinstance(error.reason, OSError)  # The connection failed.
        return not isinstance(error, http.client.InvalidURL)  # The reply was cut short, or never came.

If asking gets 429, any 5xx, a failed connection, a reply cut short or ten minutes of silence, the job warns, waits a minute and asks again, for as long as it takes. It simulates nothing meanwhile. Any other refusal, such as a revoked key, ends it with an error. So does a failure in `advance`, so have that retry its posts in the same way, which is safe.

## Reading a report
For each run and quantity, the service:
1. Trims the warm-up, by the marginal standard error rule on 128 batch means, plus a margin.
2. Averages what's left.
3. Estimates the standard error from blocks of 1, 2, 4 and more values. It takes the first size that outlasts the correlation (Lee and others, 2011) and that no larger size clearly exceeds. A report on one quantity lists every size in `levels`.

The combined `mean` weights the runs equally. Its `standard_error` is the larger of what their own errors imply and what their scatter shows, and `spread` is the gap between the highest and lowest of their means. A quantity is `settled` when it has none of these `obstacles`:

| Obstacle | Means |
|-|-|
| `no_target` | No lead has set one |
| `too_few_runs` | Fewer than `min_runs` have posted it |
| `runs_identical` | A run is a [copy](#copies) of another. This one needs no target |
| `warming_up` | More than half of a run was trimmed, the rest still drifts, or the run has [frozen](#frozen-runs) |
| `too_few_blocks` | A run has fewer than `min_blocks` independent blocks |
| `runs_disagree` | Two runs' means differ by more than `tolerance` |
| `error_unknown` | There's no run, or one is too short to have an error bar |
| `error_too_large` | The combined standard error is over `max_error` |

The report as a whole is `settled` when it has a quantity with a target, and all such quantities are.

## Reading a plan
A project's plan has `settled` as in the project's report, the budget's `max_step` if there is one, `runs` in order of name, and `tasks`. A run's plan is its entry in `runs`:

    {"run": "b", "action": "continue", "needs": [{"quantity": "e", "step": 3290}], "until_step": 3290}

Each of its [needs](#needs) is a quantity that it should post more of, with the step at which it should have enough. A run's `action` is the first of these that applies:

| Action | If | Task for a lead |
|-|-|-|
| `stop` | The project is settled, or the run is excluded | |
| `wait` | It's a copy in a quantity with a target | `exclude_copy` |
| `wait` | It has needs, but each one's next value would fall past `max_step`, going by `last_step` and the gap between values | `raise_budget` |
| `continue` | It has a need | |
| `continue` | It hasn't posted any quantity with a target | |
| `continue` | It hasn't posted a quantity that has `too_few_runs` | |
| `wait` | Otherwise | |

Only `continue` has `until_step`. It's the lesser of the needs' highest `step` and `max_step`, or whichever exists. The tasks `exclude_copy` and `raise_budget` name their `run`. Before them come `set_target` if the project has none, and `add_runs` for each `quantity` with `too_few_runs`.

**The budget** keeps runs that never agree from going on for ever. It's one step for all runs, and only advises: later steps are still accepted and averaged.

## When a verdict can mislead
"Settled" means that the values which the service has meet the target. In each of these cases a quantity can settle wrongly, and no obstacle warns of it.

### What the statistics can't see
**No statistic can see a state that no run has visited,** or a drift that's small beside the noise.

**A slow motion under fast noise can leave an error bar several times too small.** It misleads more often with two runs than with ten. With the slow motion in the table under [Chance](#chance), two runs settled over four error bars from the truth in 1% of 400 draws, and ten runs in 0.1% of 5,000.

**A run that freezes late can be missed.** If any of its varying values are left after the trim, the repeated ones are averaged with them.

**A quantity with rare, large values settles too low, with too small an error bar.** An exponential average, as for a free energy, is of this kind. No rule can see values that haven't come up, so the plan stops runs that have yet to meet them. Trimming makes it worse, since it takes an early large value for warm-up.

These figures are for two runs of independent values of exp(sx − s²/2), for a standard normal x, so there's no warm-up and the true mean is 1. The runs followed their plans to a `max_error` of 0.1 and a `tolerance` of 0.5, asking again after 2,000 values at most (slow/rare_values.stet):

| s | Draws | Settled | Average `mean` | The same, untrimmed | Over four error bars from 1 |
|-|-|-|-|-|-|
| 1 | 500 | All | 1.00 | 1.00 | None |
| 2 | 500 | All | 0.94 | 0.98 | 3% |
| 3 | 500 | All | 0.70 | 0.86 | 43% |

### Runs that aren't independent
**Runs that branch from one trajectory, and near copies, give too small an error bar,** since they count as independent. Ten runs that shared the first 1,990 of their 2,000 values settled with an error of 0.22, where the one real run gave 0.70. The service only finds [exact copies](#copies), so it misses one which:
- differs in any one value, as when it's rounded, in another unit, or rerun on hardware that doesn't repeat exactly
- starts later than the other, is sampled at another interval, or has a gap that the other doesn't
- shares a beginning with the other, however long, and then goes its own way
- has changed fewer than 20 times
- is posted under another quantity's name, or in another project.

**A copy in one quantity doesn't count as one in another.** So a quantity that seldom changes can settle on two runs which the same report calls copies elsewhere.

### Values that are missing or mixed up
**A run that misspells a quantity is left out of its verdict.** If it posts `E` while the others post `e`, they can settle `e` without it, and it's then told to stop too. The only sign is that the report lists `E` with `no_target`.

**A late or refused batch leaves no sign in a report,** since steps may have gaps. A quantity can settle without values that would have held it up, and a run that blows up and gets 400 for its NaN can stay settled.

**Going back to a checkpoint that an earlier restart abandoned can mix two histories.** The job mustn't announce that checkpoint's own step. It has to announce the last step that its history shares with the surviving one, and then send its whole output again.

**A report doesn't name its reference's exclusions.** A [difference](#differences-from-a-reference) may be settled only because a run was excluded there, so read the reference's own report too.

## Routes
`P` stands for `/projects/ID`. Bodies are JSON, and a field that has no value is left out of a reply.

| Route | Body or query | Who may |
|-|-|-|
| `POST /join`, `POST /login` | `name` (not an email address), `password` | Anyone |
| `POST /logout` | | Signed in |
| `POST /keys`, `GET /keys`, `DELETE /keys/ID` | `label`, `password` | Signed in |
| `POST /projects`, `GET /projects` | `title`, or `?from=` the last reply's `next` | Signed in. The founder becomes a lead |
| `GET P/people`, `GET P/targets` | | The project's people |
| `PUT`, `DELETE P/people/NAME` | `role`: `lead` or `scientist` | A lead |
| `PUT`, `DELETE P/targets/QUANTITY` | `max_error`, `tolerance`, `min_blocks` (20, at least 8), `min_runs` (2) | A lead |
| `PUT`, `DELETE P/runs/RUN/exclusion` | `reason` | A lead |
| `PUT`, `DELETE P/budget` | `max_step` | A lead |
| `PUT`, `DELETE P/reference` | `project`, another project's ID | A lead, who has to belong to the project that they name |
| `POST P/runs`, `GET P/runs`, `GET P/runs/RUN` * | `name` | The project's people |
| `POST P/runs/RUN/measurements` * | `attempt`, `frames` | The run's owner, or a lead who has logged in |
| `POST P/runs/RUN/restarts` * | `attempt`, `checkpoint` | The run's owner, or a lead who has logged in |
| `GET P/runs/RUN/measurements/QUANTITY` * | `?attempt=&step=` from the last reply's `next`, and `limit` | The project's people |
| `GET P/report`, `GET P/report/QUANTITY` * | | The project's people |
| `GET P/plan`, `GET P/runs/RUN/plan` * | | The project's people |
| `GET /healthz` | | Anyone |

A key acts as its owner, and works only on the routes marked *. It adds measurements and restarts only to runs that its owner created, even if they're a lead. On another run of the project it gets 403 `not_owner`, even for a repeat.

**Targets.** `max_error` and `tolerance` are always required. A `min_blocks` or `min_runs` that's left out keeps its stored value, and only gets the default above if the quantity has no target, as when it's been removed. The reply gives the whole target as stored.

## Differences from a reference
A lead can name another project as the reference, such as the same ligand in water. A new choice replaces the old one. The project's own ID gets 400, and one that isn't found gets 404, as does removing a reference when there's none.

Reports then have `reference`, its ID, and each quantity has a `difference` from the same quantity in the reference's report at that moment:

    "difference": {"mean": 50.0148, "standard_error": 1.0408, "settled": true}

| Field | Is |
|-|-|
| `mean` | This project's mean less the reference's |
| `standard_error` | The square root of the sum of their squared errors. It's left out if either has none |
| `settled` | True if the quantity is settled in both, each by its own target |

There's no `difference` if either side has no mean. **Nor is there for someone who doesn't belong to the reference,** or for their keys, since it would show them that project's figures. Add them to it as a scientist. A report doesn't say why a `difference` is missing.

A quantity that only the reference has isn't listed. The reference's own reference plays no part, so two projects may name each other. The report's own `settled` and the plan are about this project alone, so its runs may be told to stop while a difference is still unsettled.

## The rules in detail

### Frozen runs
A run hasn't warmed up if its averaged values are all equal and any of its trimmed values differs from them, counting 0 and -0 as equal. It may have broken, or left a state that it seldom visits, and the values can't tell that from a real warm-up. A run that's been constant from its first value can still settle.

### Copies
For each quantity, a run is a copy of another if its surviving values, in order of step and before trimming, equal the other's first values or all of them, and change from one to the next at least 20 times. The step numbers needn't match, and excluded runs take no part. Of two runs that are equal throughout, only the later in the report is a copy. A copy's `copy_of` names the longest run that it copies, or the first on a tie. It stays in the averages until a lead excludes it.

### Chance
Any one run can hold up its quantity, so the evidence that's needed against a run grows with the number n of runs that count for that quantity. With one or two, a drift is a slope of over 3 standard errors, and "clearly exceeds" means by over 2.5. With more, both rise by 1.2 √ln(n/2), which is 1.5 for 10 runs. So adding or excluding a run can change the others' `warmed_up`, `blocks` and `standard_error`, but not their trims or means.

These rates were measured on runs of 20,000 independent normal values with a standard deviation of 1, against a `max_error` of 0.2 and a `tolerance` of 1:

| Runs | Outcome | Rate | Draws |
|-|-|-|-|
| 2, steady | The quantity settles | 97.1% | 5,000 |
| 3, steady | The same | 99.4% | 5,000 |
| 5, steady | The same | 99.6% | 5,000 |
| 10, steady | The same | 99.7% | 10,000 |
| 25, steady | The same | 99.7% | 5,000 |
| 10, steady, of 20 quantities | The whole project settles | 95% | 500 |
| 10, one of which rises evenly by 0.5 | The quantity has `warming_up` | 99.9% | 5,000 |
| 10, each with a slow motion added (standard deviation 0.2, correlation 0.999) | The quantity settles | 21% | 5,000 |
| The same | It settles with its mean over four error bars from the truth | 0.1% | 5,000 |

### Needs
A plan's `needs` follow from the report, for each quantity with a target. A run that counts needs the largest number of further values that applies:

| If | It needs |
|-|-|
| It hasn't warmed up, or has no error bar | `trimmed` + `averaged` |
| It has an error bar but too few blocks | `min_blocks` × `block_size` − `averaged` |
| The quantity has `error_too_large` or `error_unknown`, and the run's error is r > 1 times its share. A share is `max_error` × √n, where n is the number of runs that count, or `min_runs` if that's larger | `averaged` × (r² − 1) |
| No run has a need by those, and the quantity's only obstacles are `error_too_large` or `runs_disagree`. Here r is the larger of the combined error over `max_error`, and `spread` over `tolerance` | `averaged` × (r² − 1) |

A need is at least a tenth of `averaged`, and is rounded up. The gap is (`last_step` − `first_step`) / (`averaged` − 1), rounded up, and the need's `step` is `last_step` + need × gap, up to the largest step. With under two averaged values, there's no gap and no `step`.

## Limits
A batch has up to 5,000 values and 1 MB. A run has up to 10,000 restarts, and 5 million values of each quantity. A project has up to 1,000 people, 1,000 targets, 500 runs, 10,000 pairs of a run and a quantity, and 200 million values, and a member can found 1,000 projects. On a four-core machine, a report takes about 0.15 s for each million values that it covers, and up to twice that if runs begin with the same values. A plan, even for one run, takes as long as a report on the quantities that have a target, so a large project's jobs shouldn't ask often. A report with differences covers the same quantities in the reference too, and a plan never does.

**Bad names can use up a project's 10,000 pairs for good.** A job that puts the step in a quantity's name, as in `e_17`, can do that in two batches, and excluding its run frees none. A new run's first value then gets 409 `over_quota`.

**A misspelled target keeps runs going,** since it looks like a quantity that they'll write later. They're told to continue up to the budget, or for ever if there's none, until a lead removes it. The sign is an `add_runs` task with that name.

**A quantity that varies and then truly ends up constant won't settle,** since it looks [frozen](#frozen-runs). Its runs are told to continue until they reach the budget, or a lead removes its target.

**A run may be told to continue to a step that it has already reached,** since only the job knows how far it has got. That happens at the budget if it has no needs, if one of its needs has no gap, or if its next value is further off than the gap says. It also happens, with or without a budget, if it has stopped posting a quantity that it needs. The plan has no task for this, so the job above prints a warning. A lead can then raise the budget, change the target or exclude the run.

**`/healthz` doesn't check the stored data.** It gives 200 even while a damaged table fails every report.

## What's proved and what's tested
The proofs take the store's library and its sign-in on trust. They're about requests that succeed, so unless it says otherwise below, that a valid request is accepted is only tested.

**These are proved:**
- **Filing.** Once a batch is acknowledged, each of its values is stored under its own run, quantity and step, and the attempt that computed it. The exception is a second value at a later restart's checkpoint, where the first stands. A batch removes no value and adds no other. An acknowledged restart is saved with the checkpoint that was announced. The numbers in a batch's receipt are only tested.
- **History.** A run's estimate is made from all of its stored values that survive its own restarts and no others, in order of step and with no step twice. This rests on the values being loaded in order, which is checked on every report. No restart brings a stored value back once it's abandoned. The service takes a job's word for its checkpoint, and for which attempt a batch is from.
- **Which runs count.** A quantity's report has each run that has posted it and isn't excluded, once, and is judged by the stored target. A project's report has every quantity that's been posted or has a target. Every report names all of its own project's excluded runs.
- **Settled.** A quantity is reported as settled exactly when it has a target, enough runs, no run with a `copy_of`, every run warmed up with enough blocks, every two runs' means within the tolerance, and a small enough error. A report as a whole is settled exactly when it has a quantity with a target, and all such quantities are. Which obstacles are named is only tested.
- **Copies.** A quantity is never reported as settled while one of the runs that count is an exact copy of another, as [Copies](#copies) defines that. That only a copy gets a `copy_of`, and which run that names, are only tested. Runs are compared by 64-bit hashes, so values that were crafted to collide could be taken for a copy.
- **Frozen runs.** A quantity is never reported as settled while a run that counts has varied, but is constant after its trim. That a run which has always been constant can settle is only tested.
- **The numbers.** A run's mean, error bar and blocks all come from the values that are left after its warm-up. The combined `mean`, `standard_error` and `spread` are as described above. The two formulas underneath, for the mean and the standard error of a list, are only tested. So are where the warm-up ends, whether a run still drifts, and which size of block is chosen.
- **Plans.** A plan has every run of the project and no other. It's only `settled` if the project has a target and meets all of them. A run is told to stop exactly when the plan is settled or the run is excluded. A plan that isn't settled has a run to continue or a task, though that doesn't promise progress (see Limits). Under a budget, every run that's told to continue has an `until_step`, and none is past `max_step`. While a quantity has `too_few_runs`, a run that hasn't posted it is only told to wait if a lead has a task about that run. The rest is only tested: the needs, which other runs continue and which wait, which tasks are listed, and the order of each list.
- **Differences.** A report names the stored reference. If the caller belongs to that project, each quantity with a mean in both has a difference as described above, and the rules above hold for the reference's figures too. Any other caller gets no difference. A difference is only settled if its quantity is settled in both projects, each by its own target. Adding the differences changes nothing else in a report. That a reference changes no plan, and nothing in the other project, is only tested.
- **Targets.** Once a change to a target is acknowledged, each of its fields is stored as it was sent. One that was left out is as it was, or has its default if there was no target. The reply, and that other targets are left alone, are only tested.
- **Who may change what,** on every route. Only a lead changes a project's targets, budget, reference, exclusions or people, once its founder has started it. Only a run's owner or a lead adds measurements or restarts to it, and only while they belong to the project. The access checks also let in everyone who has that right. That a lead's other changes are saved as they were sent, and reach the person that they name, is only tested.
- **Keys.** On the routes for measurements and restarts, a caller who's found to have sent a key only adds to their own runs. Telling a key from a session is only tested. So is refusing a key that repeats a session's request under the same `Idempotency-Key`.
- **Who may see what.** A project's title, runs, measurements, targets, budget, reference and exclusions are only read for its people. An outsider's read of a project gets the same 404 whatever is stored. Less is proved of its list of people, and of the names and counts of its runs and quantities. That those don't leak through a write, `GET /projects` or a read of another project is only tested.

Reports, plans and differences share these gaps:
- A plan or a difference is proved never to be settled wrongly. That it's settled whenever the projects' own reports say it should be is only tested.
- The proofs end once a report or a plan has been worked out. That each route sends the right one, or the right run's entry, and writes it correctly as JSON, is only tested. So are a run's `first_step`, `last_step` and `levels`.
- The figures are 64-bit floats, with their rounding.

**These are checked on every change,** which is refused if it breaks one: no stored measurement or restart is lost or altered, each count equals the number of values that it counts, no attempt's step is stored in two pages, and a project keeps a lead.

**These are only tested:**
- The statistics, against exact arithmetic and on made-up series whose true mean and error are known. That includes how often steady and troubled runs settle (src/quantity_report.tests).
- Repeated, late and simultaneous batches, the list of stored values, reports on several runs, and which runs are copies, against a plain model or an exact answer.
- Plans, against a plain model of the rules above, and with jobs that follow them at the same time.
- The first project above, on the built server (test/example.py, which needs curl).
- The job above, against a stand-in for a service that's busy, down or cut off (test/job.py, which needs Python 3.10).
- Differences, against a plain model, and which IDs a lead may name as the reference.
- Crashes and disk faults.
- The limits on sessions, runs and targets, and paging through projects.
- That whoever can sign up can be added to a project and removed from it by that name.
- What else keys may do, that a lead's key is refused by every route that writes under someone else's run, and that outsiders get the same replies from every route whether or not a project has changed, even if it's their own project's reference.
- That each rule on stored data refuses a bad change (src/state.tests).
- The largest series (test/run.stet) and project (slow/full_project.stet), each with a reference as large.
