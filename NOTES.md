# Notes

## Open questions about the spec
None.

## Rules that must always hold
1. For any one model and segment, a higher score never gets a lower probability.
2. Every probability is between 0 and 1.
3. An unlabeled prediction never counts as a negative until its grace period, which runs from its own time, has fully passed at the time of the refit.
4. A label that arrives late replaces that negative, for every model that scored its id.
5. A label that's delivered twice counts once.
6. Each map comes from its own examples alone, so one model's predictions never change another model's probabilities. A model's examples come from all its predictions, and a segment's from that model's predictions in that segment.
7. With a smoothing of 0, a map is exactly the best rising fit of its examples, each of which loses half its weight in a half-life. With more, each step is then pulled toward that map's overall rate, as if it held `smoothing` more examples at that rate. Neighbors that count as equal, or would fall, become one step, which holds those added examples only once.
8. Smoothing never changes the counts, the evidence, or which models and segments have a map.
9. Examples that have faded to nothing never move the smoothed probability of a score that has current examples.
10. No probability comes from a map with less than the minimum of evidence, in its positives or in its negatives.
11. One refit replaces all the maps together, and a failure keeps them all.
12. No logged prediction or delivered label is lost, even if a call fails or the service restarts.
13. A call that shares a busy log isn't left waiting while later calls keep getting through.

## Other rules that a user would notice

### Refits
- A grace period has fully passed at the very moment that it ends.
- A prediction that's dated after the refit is left out of it, even if it has a label.
- A label also serves a prediction that's logged after it. It's unmatched only while no model has its id.
- A refit lists each model and segment that has a prediction, even if all of those are pending. They're in order of their names' UTF-8 bytes, so the unnamed model comes first.
- An example that's over 1,000 half-lives older than the newest in its map has no weight there, but is still in the counts. If a range of scores has only such examples, it takes its neighbor's probability, which can turn 0% into 100%. One that's that much older than its model's newest gives no evidence.
- Evidence is added up in floats, so a total that's within rounding of the minimum can fall on either side of it. The total that the refit reports is the one that decides.
- A difference that's within rounding of smoothing's limit of a millionth can also fall on either side. With a smoothing of 0 there's no such limit, and neighbors whose rates differ only by rounding can stay two steps.
- Retraining is due at once after a restart, and if the clock has been set back to before the last retrain.

### Logging and pulling
- A `record` that fails may still have logged its batch, whole.
- A call to the log or the label source fails after 30 seconds. HttpLabels also has the web client's limits, so its reply has only 10 seconds, and can be at most 16 MiB.
- `grants.allow` refuses a cursor of over 1,985 bytes once it's escaped, or one with a NUL, and every pull by HttpLabels then fails.
- A pull fails if the source says that it has more, and gives a cursor that this pull has already asked for.
- A source whose last page has an empty cursor has its whole feed logged again at every pull. Nothing counts twice, but the log grows each time.

### FolderLog
- A damaged line makes every read fail with its byte offset, until someone mends or deletes that line. Writers carry on after it.
- One batch of 1 GiB or more is refused, since it couldn't be read back.
- The log's last line is synced before a reader is given it, so a refit can fail while the disk can't be written. Only that last page waits for a turn, and it has all that was logged meanwhile, however large.
- Calls wait for their turns in two cohorts, and within a cohort their order is open. Another process can take up to 2 ms to notice its turn.
- A waiter whose core is busy, or whose process is suspended, can hold up the calls behind it, as the one that has the lock does. Or it can miss its cohort's turn, and then waits for the next.
- A FolderLog that can't use the two files for taking turns, or an older version, still shares the log safely. But it has no place in a cohort, so it can be passed over, or pass others.
