# Reviews

## 2027-01-07, at e6c42fc
Two bugs, both in smoothing. Neither shows with a smoothing of 0. Unless it says otherwise, each case has a grace period of 48 hours, a half-life of 24 hours, early labels held, no minimum, and a smoothing of 10.

### Bug 1: examples that have faded to nothing still move a smoothed map
**Input.** Refit at hour 2448, with:
- 500 negatives that score 0.1, and 100 orders that score 0.5, of which 30 are positive. All are dated hour 2400.
- Ten orders at each of the scores 0.66, 0.70, 0.74, 0.78, 0.82, 0.86 and 0.90, of which 4, 5, 6, 7, 8, 9 and 10 are positive. These are dated hour 0, so all 70 together are worth under 1e-28.

**The right answer** for 0.5 is (30 + 10 × 0.05) / 110 = **27.7%**, by the ticket's formula. SPEC.md weights old examples down, so ones that are 100 half-lives old shouldn't show in the answer for a score that has current data. README.md also says that a step worth ten times the smoothing moves about a tenth of the way to the overall rate.

**The program** gives **18.9%**, which is 44% of the way. It gives 27.7% without the old orders, and with a smoothing of 0 it gives 30% with or without them. Their effect doesn't fade: it's 18.9% when they're 10 half-lives old, still 18.9% at 1,000, and then 27.7% an hour later.

It needs no drift or odd data. I simulated 40 two-year logs of 100 orders a day, with uniform scores, a steady risk from 0.2% to 30%, and a half-life of 7 days. The lowest score got 1.08% on average, against 0.73% without the orders that were over 15 half-lives old, which hold 0.003% of the worth. At worst, those orders raised the lowest score's probability 2.2 times, and cut the highest's by 29%.

The program does follow the pooling rule in the open question of NOTES.md, and some rule is needed, since the bare formula would fall here. But neither that question nor README.md tells the owner of this effect, and README.md's table is for orders of one age.

### Bug 2: neighbors with exactly the same rate can be smoothed as two steps
**Input.** Refit at hour 49, with:
- 20 negatives that score 0.1, dated hour 1.
- One positive and then two negatives that score 0.5, and three positives and then six negatives that score 0.8, all dated hour 0.

**The right answer** is **23.6%** for both 0.5 and 0.8. Each has a rate of exactly 1/3, and the ticket says that "neighbors with the same rate are one step", as in its case 3, and that fractions are right to within rounding.

**The program** gives **17.0%** for 0.5 and **22.1%** for 0.8. With a smoothing of 0 they get 0.3333333333333333 and 0.33333333333333337. The step was split in 7 of the 50 such ties that I tried. NOTES.md names this case, but the error is over 6 points, and not a rounding error. It takes an exact tie, so it's likeliest with a few distinct scores, and batches that share a time.

### For the owner to decide
These are all in README.md or NOTES.md, and behave as they say. Each can give a wrong probability with no warning.
- **A log that loses its last newline loses a confirmed batch.** With that one byte cut, the refit succeeded without the batch, and the next `record` erased it from the file.
- **A running calibrator can miss entries if a backup is restored under it.** After a restore and a new label on a line as long as the one that was lost, it still gave 0% for that score. A new calibrator gave 100% from the same file.
- **A new label source that accepts the old cursor has labels skipped.** Of three positives, two became presumed negatives, which gave 33% for 100%. README.md's way to pull from the start again mended it.
- **A range of scores whose examples are all over 1,000 half-lives old takes its neighbor's probability.** With a smoothing of 0, one more hour of age took a score from 0% to 100%.

And two smaller points about README.md's advice:
- It says to choose a smoothing by refitting at a past time. Labels have no time, so that refit uses every label in the log, even those that arrived after that time. With `:count`, that can overstate the rates more than the live service did.
- It says to allow 300 MB for a million predictions. With UUIDs as ids I measured 193 MB with no names, 309 MB in 50 segments, and 395 MB if those are all labeled too. With a segment or a model for every prediction it's up to 689 MB.

### What I tried, and found right
I used a caller outside the project, which added the package by `stet add`, with `FolderLog` on a real disk and `HttpLabels` on a local server.
- 2,304 maps from 400 random logs, against exact fractions, with ages in whole half-lives. They had models, segments, ties, repeated and conflicting labels, both `early_labels`, minimums and smoothings.
- The first and last possible times, years before 0 and after 9999, the largest and smallest scores, -0, and the largest smoothing.
- Ids and names that are empty, or hold newlines, NULs, quotes, emoji or the text of a log line.
- Cursors with `..`, `&`, `%`, spaces and 1,900 bytes. A 500 and a cut-off reply each failed the retrain, and after a restart it carried on from the right page.
- Eight processes that logged and refitted at once, of which three were killed. The other five lost nothing, and the log stayed readable.
- A log that's doubled, and a folder reached through a link. A log file that links outside its folder is refused with an error.
- A million predictions in one batch, with one score, in 50 segments, and each in its own segment or model. Reading and refitting took at most 1.5 s.
- README.md's three samples build, and its two tests pass.

### What's called proved
I made four slips in a copy. Each passed `stet prove`, and each was caught by the tests. README.md now calls these jobs only tested.
- `fit_segment` has no claim, and the claims on a segment's map are stated through it. It could fit just a segment's first five examples, or age its evidence from the refit's time.
- `FolderLog.read` could pass over a damaged line and report success, since only its helper `page_of` has that claim.
- `FolderLog` could confirm its first entry without syncing the new file's name.
