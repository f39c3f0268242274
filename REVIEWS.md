# Reviews

## 2027-01-07, at 2bfc83f
**No bug found.** The risks below were all seen on the built server.

### What was tried
- 240 random projects that name each other as references, with restarts, exclusions, and late, repeated and simultaneous batches. Means, steps and differences matched a separate model, and removing a reference changed no plan.
- Strangers, keys, people added to and removed from the reference, reused idempotency keys, odd JSON, names and IDs, and the largest steps, values and targets.
- Series that are constant, frozen, far from zero, rising evenly, or begin with a spike or end with a jump.
- The limits: 5,000 quantities in a batch, 10,000 restarts, runs of 5 million values, and a project of 200 million, with reports while ten jobs posted.
- Kills, one of them during posts, which lost nothing that was acknowledged. A second server on the same folder, and a journal cut short, were each refused at startup.

### For the owner to decide, worst first
1. **A state that's seldom visited can be trimmed away, and the rest called settled with no error.** Post 2,000 values of 0 in each of two runs, but 1 for value numbers 100–199 and 500–699 in a, and 300–449 and 600–749 in b. With `max_error` 0.01 and `tolerance` 0.05, the quantity is settled at 0 ± 0 and both runs get `stop`, though each spent 15% of its time at 1. It happens with no real warm-up too: for a contact that lasts 1,000 values and is absent for 9,000 on average (true mean 0.1), 13 of 200 pairs of 20,000-value runs settled, all at 0 ± 0, and 12 of those had seen the contact. With stays half as long, none did. README.md only warns of a state that no run has visited. Should a run that has varied, but is constant after its trim, be able to settle?
2. **README.md's job ends at the first 503 or 504, and a sound server gives those.** With the 2 GB that README.md advises, ten jobs asked at once for the plan of two 5-million-value runs, and three ended with `HTTPError 503`. On 200 million values with ample memory, 9 of 30 plans asked at once got 504. A long report also gets 503 if it's still running 10 s into one of the store's compactions, which often come a minute after a start. That ended a lone report once, and 30 plans together. Should the job wait and ask again?
3. **A near copy counts as an independent run** (a gap that README.md names). With value i as i² mod 101 for 2,000 values in both runs, but b's last one 50, the quantity settles with an error of 0.497, where the one real run gives 0.703. The same happens with a copy that's rounded to six places.
4. **A run that misspells a quantity is left out of its verdict.** With a and b settled on `e`, a run c that posts `E`, 500 higher, leaves the project settled and all three told to stop. The only sign is that the report lists `E` with `no_target`.
5. **A difference can be settled thanks to an exclusion that its report doesn't name.** Excluding a reference's run that was 30 too high moved the difference from 40.36, unsettled, to 50.52, settled, while `excluded_runs` stayed empty. Only the reference's own report shows it.
6. **A missing `difference` doesn't say why** (the open question in NOTES.md). Someone who doesn't belong to the reference gets the same reply as if it had no mean, even if they lead the project.

### Gaps that the owner has already accepted
- **Going back to an abandoned checkpoint** still mixes two histories without warning. After restarts from 9990 and then 19990, the dead attempt's 200 values were averaged, and the quantity settled.
- **A slow motion under fast noise** does more harm with the default two runs than README.md's row for ten shows. With that row's series, 79 of 400 pairs settled, and 4 of those were over four error bars from the truth: 1% of draws, against 0.1%.
- **A run told to continue to a step that it has passed** gets the job's warning, as README.md says.
- **A stranger filling the memory** wasn't reproduced in the 200 s that it was tried for.
