# Reviews

## 2027-01-07, at 01a1026
**No bug found.** This review looked where the earlier one did not. The risks were all seen on the built server, and are in addition to the earlier ones. Series A and B are TICKET.md's, with its target, unless another is given.

### What was tried
- Stored data: an upgrade from 31bcfbc after a kill, going back to that build, a folder reached through a link or replaced while in use, and each data file removed, cut in half or with a bit flipped. The report was unchanged, or else the server refused to start, read or write. `/healthz` still gave 200 while a damaged table failed every report on it.
- Load: 500 jobs posting at once, 5,000 quantities posted a step at a time, batches scattered over 5,000 pages, 200 reports whose callers hung up, and SIGTERM amid restarts, posts and reports. The reports counted exactly the values that were acknowledged.
- Input and lists: 50,000 random floats read back bit for bit after a restart, repeated and misspelled fields, names such as `plan`, `007` and `null`, and paging through 1,000 projects.
- README.md's sample calls, its job, and its advice on an abandoned checkpoint, which all work as written.
- Statistics: periodic, skewed, tiny and wandering series, late shifts, and up to 500 runs. Stopping as soon as the plan says so did no harm on correlated normal values: of 300 pairs, 12 ended over two error bars from the truth, and none over four.

### For the owner to decide, worst first
1. **A run that breaks and repeats one value is taken for the settled part.** Runs a and b post 800 values of A and of B, and then 1,200 zeros each. All the real values are trimmed, the quantity is settled at 0 ± 0, and both get `stop`. If only b breaks, and repeats 48 beside a's 2,000 sound values, it settles at 49.01, with b as a run that has 1,040 values and no error. This is another way into the earlier review's risk 1, and the same decision would cover both.
2. **A quantity with rare, large values settles too low, with too small an error bar.** An exponential average, as for a free energy, is of this kind. Trimming takes a large value for warm-up, and the plan stops runs that haven't met one yet. README.md's rates are all for normal values. Should it warn of this, or should a lead be able to turn trimming off? These are independent values of exp(sx − s²/2) for a standard normal x, so there's no warm-up and the true mean is 1:

   | s | Runs | Outcome | Average reported | Untrimmed |
   |-|-|-|-|-|
   | 2 | Two follow the plan, to `max_error` 0.1 and `tolerance` 0.5 | All 300 settled, 75 over two error bars out, and 9 over four | 0.91 | 0.97 |
   | 3 | The same | All 100 settled, 62 over four error bars too low | 0.62 | 0.78 |
   | 2 | Ten of 20,000 values, with `max_error` 0.2 and `tolerance` 1 | 61 of 100 had `warming_up` | 0.98 | 1.00 |
   | 1 | Ten of 5,000 values, with the same target | 97 of 100 settled | 1.00 | 1.00 |

3. **A project can settle on two runs that its own report calls copies.** Runs a and b both post A as f, which has no target. As e, both post 2,000 values that are 1 when i mod 250 is 100, and otherwise 0. Then f has `runs_identical`, but e changes under 20 times, so it settles with an error bar 29% too small. Both get `stop`, and there's no `exclude_copy`. Should a copy in one quantity count in the others?
4. **Runs that branch from one long trajectory count as independent** (a gap that README.md names, and wider than the earlier review's risk 3). Ten runs that share A's first 1,990 values, and then have ten of their own, settle with an error of 0.22, where the one real run gives 0.70. Copies of a correlated series that start a value later, lack one value, or keep every second one also settled, each with an error 29% too small.
5. **A batch that's late or refused leaves no sign.** Run b posts 2,000 values of B, with 100 added to numbers 1,600 to 1,899, but the batch with those is late. The project settles and both runs get `stop`, at which README.md's job ends. When the batch arrives, the runs disagree and b is told to continue. Likewise, a run that blows up gets 400 for its NaN, and stays settled. Should a report give a run's widest gap?
6. **One job's bad names can close a project to new runs for good.** A job that puts the step in the name, as `e_17`, uses up the 10,000 pairs in two batches, and excluding its run frees none. A new run is then told to continue, and the lead to `add_runs`, but its first value gets 409 `over_quota`. The plan also sent a run with 5 million values on to step 8,337,096, though its next value was refused.
7. **A target for a quantity that hasn't been posted yet pauses every run.** With a and b settled on e, and a target for an f that they'll only write later, both get `wait`, and the only task is `add_runs`. That follows the plan's rules, but the runs that would supply f never get there.
8. **Changing one field of a target resets the others.** With two runs and `min_runs` 5, a lead tightens `max_error` from 2 to 1 and sends only that and `tolerance`. `min_runs` goes back to 2, as the reply shows, so the project settles and both runs get `stop`.

## 2027-01-07, at 2bfc83f
**No bug found.** The risks below were all seen on the built server.

### What was tried
- 240 random projects that name each other as references, with restarts, exclusions, and late, repeated and simultaneous batches. Means, steps and differences matched a separate model, and removing a reference changed no plan.
- Strangers, keys, people added to and removed from the reference, reused idempotency keys, odd JSON, names and IDs, and the largest steps, values and targets.
- Series that are constant, frozen, far from zero, rising evenly, or begin with a spike or end with a jump.
- The limits: 5,000 quantities in a batch, 10,000 restarts, runs of 5 million values, and a project of 200 million, with reports while ten jobs posted.
- Kills, one of them during posts, which lost nothing that was acknowledged. A second server on the same folder, and a journal cut short, were each refused at startup.

### For the owner to decide, worst first
1. **A state that's seldom visited can be trimmed away, and the rest called settled with no error.** Post 2,000 values of 0 in each of two runs, but 1 for value numbers 100–199 and 500–699 in a, and 300–449 and 600–749 in b. With `max_error` 0.01 and `tolerance` 0.05, the quantity is settled at 0 ± 0 and both runs get `stop`, though each spent 15% of its time at 1. It happens with no real warm-up too: for a contact that lasts 1,000 values and is absent for 9,000 on average (true mean 0.1), 13 of 200 pairs of 20,000-value runs settled, all at 0 ± 0, and 12 of those had seen the contact. With stays half as long, none did. README.md only warns of a state that no run has visited. Should a run that has varied, but is constant after its trim, be able to settle?
2. **README.md's job ends at the first 503 or 504, and a sound server gives those.** With the 2 GB that README.md advises, ten jobs asked at once for the plan of two 5-million-value runs, and three ended with `HTTPError 503`. On 200 million values with ample memory, 9 of 30 plans asked at once got 504. A long report also gets 503 if it's still running 10 s into one of the store's compactions, which often come a minute after a start. That ended a lone report once, and 30 plans together. Should the job wait and ask again?
3. **A near copy counts as an independent run** (a gap that README.md names). With value i as i² mod 101 for 2,000 values in both runs, but b's last one 50, the quantity settles with an error of 0.497, where the one real run gives 0.703. The same happens with a copy that's rounded to six places.
4. **A run that misspells a quantity is left out of its verdict.** With a and b settled on `e`, a run c that posts `E`, 500 higher, leaves the project settled and all three told to stop. The only sign is that the report lists `E` with `no_target`.
5. **A difference can be settled thanks to an exclusion that its report doesn't name.** Excluding a reference's run that was 30 too high moved the difference from 40.36, unsettled, to 50.52, settled, while `excluded_runs` stayed empty. Only the reference's own report shows it.
6. **A missing `difference` doesn't say why** (the open question in NOTES.md). Someone who doesn't belong to the reference gets the same reply as if it had no mean, even if they lead the project.

### Gaps that the owner has already accepted
- **Going back to an abandoned checkpoint** still mixes two histories without warning. After restarts from 9990 and then 19990, the dead attempt's 200 values were averaged, and the quantity settled.
- **A slow motion under fast noise** does more harm with the default two runs than README.md's row for ten shows. With that row's series, 79 of 400 pairs settled, and 4 of those were over four error bars from the truth: 1% of draws, against 0.1%.
- **A run told to continue to a step that it has passed** gets the job's warning, as README.md says.
- **A stranger filling the memory** wasn't reproduced in the 200 s that it was tried for.
