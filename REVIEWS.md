# Reviews

## 2027-01-07, at e6c42fc
Two bugs, both in smoothing. Neither shows with a smoothing of 0. Unless it says otherwise, each case has a grace period of 48 hours, a half-life of 24 hours, early labels held, no minimum, and a smoothing of 10.

### Bug 1: examples that have faded to nothing still move a smoothed map
**Input.** Refit at hour 2448, with:
- 500 negatives that score 0.1, and 100 orders that score 0.5, of which 30 are positive. All are dated hour 2400.
- Ten orders at each of the scores 0.66, 0.70, 0.74, 0.78, 0.82, 0.86 and 0.90, of which 4, 5, 6, 7, 8, 9 and 10 are positive. These are dated hour 0, so all 70 together are worth under 1e-28.

**The right answer** for 0.5 is (30 + 10 × 0.05) / 110 = **27.7%**, by the ticket's formula. SPEC.md weights old examples down, so ones that are 100 half-lives old shouldn't show in the answer for a score that has current data. README.md also says that a step worth ten times the smoothing moves about a tenth of the way to the overall rate.

**The program** gives **18.9%**, which is 44% of the way. It gives 27.7% without the old orders, and with a smoothing of 0 it gives 30% with or without them. Their effect doesn't fade: it's 18.9% when they're 10 half-lives old, still 18.9% at 1,000, and then 27.7% an hour later.

It needs no drift or odd data. I simulated 40 two-year logs of 100 orders a day, with uniform scores, a steady risk from 0.2% to 30%, and a half-life of 7 days. The lowest score got 1.08% on average, against 0.73% without the orders that were over 15 half-lives old, which hold 0.003% of the worth. At worst, those orders raised the lowest score's probability 2.2 times, and cut the highest's by 29%.

The program does follow the pooling rule in the open question of NOTES.md, and some rule is needed, since the bare formula would fall here. But neither that question nor README.md tells the owner of this effect, and README.md's table is for orders of one age.

### Bug 2: neighbors with exactly the same rate can be smoothed as two steps
**Input.** Refit at hour 49, with:
- 20 negatives that score 0.1, dated hour 1.
- One positive and then two negatives that score 0.5, and three positives and then six negatives that score 0.8, all dated hour 0.

**The right answer** is **23.6%** for both 0.5 and 0.8. Each has a rate of exactly 1/3, and the ticket says that "neighbors with the same rate are one step", as in its case 3, and that fractions are right to within rounding.

**The program** gives **17.0%** for 0.5 and **22.1%** for 0.8. With a smoothing of 0 they get 0.3333333333333333 and 0.33333333333333337. The step was split in 7 of the 50 such ties that I tried. NOTES.md names this case, but the error is over 6 points, and not a rounding error. It takes an exact tie, so it's likeliest with a few distinct scores, and batches that share a time.

### For the owner to decide
These are all in README.md or NOTES.md, and behave as they say. Each can give a wrong probability with no warning.
- **A log that loses its last newline loses a confirmed batch.** With that one byte cut, the refit succeeded without the batch, and the next `record` erased it from the file.
- **A running calibrator can miss entries if a backup is restored under it.** After a restore and a new label on a line as long as the one that was lost, it still gave 0% for that score. A new calibrator gave 100% from the same file.
- **A new label source that accepts the old cursor has labels skipped.** Of three positives, two became presumed negatives, which gave 33% for 100%. README.md's way to pull from the start again mended it.
- **A range of scores whose examples are all over 1,000 half-lives old takes its neighbor's probability.** With a smoothing of 0, one more hour of age took a score from 0% to 100%.

And two smaller points about README.md's advice:
- It says to choose a smoothing by refitting at a past time. Labels have no time, so that refit uses every label in the log, even those that arrived after that time. With `:count`, that can overstate the rates more than the live service did.
- It says to allow 300 MB for a million predictions. With UUIDs as ids I measured 193 MB with no names, 309 MB in 50 segments, and 395 MB if those are all labeled too. With a segment or a model for every prediction it's up to 689 MB.

### What I tried, and found right
I used a caller outside the project, which added the package by `stet add`, with `FolderLog` on a real disk and `HttpLabels` on a local server.
- 2,304 maps from 400 random logs, against exact fractions, with ages in whole half-lives. They had models, segments, ties, repeated and conflicting labels, both `early_labels`, minimums and smoothings.
- The first and last possible times, years before 0 and after 9999, the largest and smallest scores, -0, and the largest smoothing.
- Ids and names that are empty, or hold newlines, NULs, quotes, emoji or the text of a log line.
- Cursors with `..`, `&`, `%`, spaces and 1,900 bytes. A 500 and a cut-off reply each failed the retrain, and after a restart it carried on from the right page.
- Eight processes that logged and refitted at once, of which three were killed. The other five lost nothing, and the log stayed readable.
- A log that's doubled, and a folder reached through a link. A log file that links outside its folder is refused with an error.
- A million predictions in one batch, with one score, in 50 segments, and each in its own segment or model. Reading and refitting took at most 1.5 s.
- README.md's three samples build, and its two tests pass.

### What's called proved
I made four slips in a copy. Each passed `stet prove`, and each was caught by the tests. README.md now calls these jobs only tested.
- `fit_segment` has no claim, and the claims on a segment's map are stated through it. It could fit just a segment's first five examples, or age its evidence from the refit's time.
- `FolderLog.read` could pass over a damaged line and report success, since only its helper `page_of` has that claim.
- `FolderLog` could confirm its first entry without syncing the new file's name.

## 2027-01-07, a second review, at e1a2cc3
Two more bugs, both in waiting for `FolderLog`. Each needs writers that keep the log busy for a while, as at a peak or in a backfill. With the log at up to half of its capacity, no call failed and refits took under a second. I saw no confirmed entry lost, and no wrong fit. The first review's two bugs are still open.

The disk here took about 6,000 `record` calls a second. "A slower disk" is the same one with 2 ms added to each sync by strace, which took about 200.

### Bug 3: on several cores, some `record` calls never get their turn, and fail
**Input.** One `FolderLog` on an empty folder, provided around `cores.each(4, …)`. Each core runs 128 tasks, and each task records one new prediction after another, for 90 s.

**The right answer** is that every call succeeds, in under a second or so. NOTES.md says that "calls that share a FolderLog take turns", and README.md says to make one for each process, "since the tasks that share it wait in line". The same 512 tasks on one core made 501,376 calls. None failed, and the longest took 0.6 s.

**The program** failed 151, 274, 43 and 1 calls in four runs, each after 30 s, with "the prediction log failed: no complete answer came in time". In the first run, two cores made over 319,000 calls each, while another made 1,144, of which those 151 failed. One task logged 2 predictions, and another 2,620.

On the slower disk, 32 tasks are enough: 6 calls failed in a minute on two cores, 18 on four, and none on one. An HTTP server on four cores, which is how Stet's starters serve, did the same with 32 clients and a `record` in its handler. Six requests failed after 30 s, while the median took 38 ms.

### Bug 4: a refit takes 50 to 200 times as long while another process is logging
**Input.** A log of a million predictions, in 1,000 batches (108 MB). One process has eight tasks that each record one new prediction after another. A second process makes a Calibrator and calls `refit`, as a retraining job would, or a service after a restart.

**The right answer** is a fit in a few seconds. README.md says that any process can `record`, and to allow "a second or two for each refit, for every million predictions". Alone, this refit took 0.4 s. With 64 such writers in its own process, it took 1.6 s.

**The program** took **19 to 22 s** in four runs, during which the writers added under 150,000 predictions. On the slower disk it took **104 s**, against 0.5 s alone. Even one writing task made it 5.5 s. Pulls suffer too: a retrain that pulled 300 pages of 100 labels took 8 s, against 0.1 s. NOTES.md says that other processes try for the lock "in no order", but not what that costs.

### For the owner to decide
- **With smoothing, a late chargeback often lowers the risk of its own score.** Take 500 negatives at 0.1, 100 orders at 0.5 of which 30 are positive, and one unlabeled order at 0.9, all of one age, with a smoothing of 10. When that order is labeled positive, both 0.5 and 0.9 fall from 27.5% to 26.5%. In 100 simulated fits of 20,000 orders, as in README.md's table, I gave the highest-scoring negative a positive label. Its score's probability fell in 68 of them, at worst from 40% to 32%, and in none with a smoothing of 0. The ticket's formula does this about as often without any pooling, so I don't call it a bug, but README.md doesn't warn of it.
- **Bug 1's effect doesn't need pooling,** so a new pooling rule alone won't end it. Take 490 negatives at 0.1, 10 at 0.3, and the same 100 orders at 0.5, with a smoothing of 10. One more positive at 0.3 that's 100 half-lives old takes that score from 0.1% to 2.5%. That's just what the ticket's formula gives.
- **Rotating or deleting predictions.log loses the history without warning,** and its name invites that. After it was deleted, a new calibrator's retrain succeeded with no predictions. After it was renamed, a running one failed, and later said that the new, sound file "is damaged at byte 322016". Deleting that line, as NOTES.md says to, would lose a confirmed batch.
- **A file of your own named predictions.log can be erased.** One that held a line of JSON with no newline read as an empty log, and the first `record` replaced it. That's the rule for a torn line.
- **Some likely label services stop all retraining,** though with an error. A pull fails on `"labels":null`, which is how Go writes an empty list, on `"cursor":null`, or on one label with an unknown outcome. A reply that takes 12 s fails too, since the web client's default limit is 10 s, and not the 30 s that NOTES.md gives.
- **A source whose last page has an empty cursor has its whole feed logged again at every pull.** The counts stay right, but the log grows each time.
- **Each call that's waiting for `FolderLog` holds a file open.** With a hard limit of 1,024 open files, 985 of 2,000 calls made at once failed with an error.

### What I tried, and found right
I used a tool and an HTTP server outside the project, which added the package by `stet add`. The tool also passed `stet release` with README.md's grants. I didn't check again what README.md calls proved.
- Every Unicode character as an id and in a segment, with random scores and times, read back exactly.
- Ten million predictions in one batch of just under 1 GiB were logged, and refitted in 5 s.
- 12,000 `record` calls with deadlines of under 8 ms, from three processes. Most were cut off, and every confirmed one was there. A burst of 10,000 calls on one core all succeeded.
- A write stopped partway by a limit on file size failed, and the log worked afterward. A missing folder, a pipe or a folder in the log's place, and CR LF line ends each gave an error.
- Cursors with every ASCII character but NUL, JSON and emoji. Replies with gzip, a byte-order mark or a closed connection worked. A redirect, a 204, a 401, a 429, HTML, a repeated key and two pages in one body each failed the retrain, and no error showed the token.
- The stand-ins, with a year of hourly ticks, 200,000 late labels, negative and endless delays, and an endless half-life.
- The ranges in README.md's table, for smoothings from 0 to 100.
