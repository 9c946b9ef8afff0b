# Notes

## Open questions about the spec
None.

## Rules that must always hold
1. For any one model and segment, a higher score never gets a lower probability.
2. Every probability is between 0 and 1.
3. An unlabeled prediction never counts as a negative until its grace period, which runs from its own time, has fully passed at the time of the refit.
4. A label that arrives late replaces that negative, for every model that scored its id.
5. A label that's delivered twice counts once.
6. Each map comes from its own examples alone, each of which loses half its weight in a half-life. It's their best rising fit, with each step then pulled toward that map's overall rate, as if it held `smoothing` more examples at that rate. Neighbors that count as equal, or would fall, become one step, which holds those added examples only once. A model's examples come from all its predictions, and a segment's from that model's predictions in that segment.
7. No logged prediction or delivered label is lost, even if a call fails or the service restarts.
8. One model's predictions never change another model's probabilities.
9. No probability comes from a map with less than the minimum of evidence, in its positives or in its negatives.
10. One refit replaces all the maps together, and a failure keeps them all.
11. With a smoothing of 0, every map is exactly the best rising fit.
12. Smoothing never changes the counts, the evidence, or which models and segments have a map.
13. Examples that have faded to nothing never move the smoothed probability of a score that has current examples.
14. A call that shares a busy log isn't left waiting while later calls keep getting through.

## Other rules that a user would notice
- A missing or empty name means the unnamed model, or no segment. Names are compared, and listed, by their UTF-8 bytes, so the unnamed model comes first.
- The first prediction that's logged with a model and an id stands. A later one with both is ignored, even if its segment, score or time differs.
- An example's evidence is 1 if it's as new as its model's newest example, and halves for each half-life that it's older. A model or segment has a map only if it has an example, and its positives and its negatives each reach the minimum. Every refit decides that afresh.
- Evidence is added up in floats, so a total that's within rounding of the minimum can fall on either side of it. The total that the refit reports is the one that decides.
- For smoothing, an example is worth 1 if it's as new as the newest in that same map, so a quiet segment's examples are worth more there than as evidence.
- Differences are worked out in floats, so one that's within rounding of smoothing's limit of a millionth can fall on either side of it. With a smoothing of 0 there's no such limit, and neighbors whose rates differ only by rounding can stay two steps.
- A program whose pattern lists every field of a record, such as `Policy`, needs `..` there once a field is added.
- A lookup uses the segment's map if there is one, or else the model's. If the model has no map, there's no probability.
- An older version of the package ignores the names in a log, so it takes every model's predictions for the unnamed model's.
- A refit lists a model or a segment even if all its predictions are pending.
- Whether a label counts before its prediction's grace period ends is each service's choice, in `early_labels`, which has no default.
- A label can give either outcome. If two labels for one id disagree then the positive one wins, so a source can't take a positive back.
- No prediction is ever forgotten, in the log or in memory, since a label can come at any time.
- An example that's over 1,000 half-lives older than the newest in its map has no weight there, but is still in the counts. If a range of scores has only such examples, it takes its neighbor's probability, which can turn 0% into 100%. One that's that much older than its model's newest gives no evidence.
- The log holds one cursor, and doesn't say whose it is. A new label source that accepts the old cursor skips its earlier labels, unless you pull from the start again.
- FolderLog doesn't notice that the end of its file is gone. If the file is cut short, or its last newline is lost, the confirmed entries there go without warning.
- A grace period has fully passed at the very moment that it ends.
- A prediction that's dated after the refit is left out of it, even if it has a label.
- A label serves every model's prediction of its id, even one that's logged later. It's unmatched only while no model has that id.
- FolderLog ignores a last line that has no newline, since a crash can leave one, and the next writer removes it. Any other bad line makes every read fail with its byte offset, until someone mends or deletes that line. Writers carry on after it.
- FolderLog syncs the log's last line before it gives that to a reader, so a refit can fail while the disk can't be written. Only that last page waits for a turn, and it has all that was logged meanwhile, however large.
- Calls that share a log's folder take turns, on any core and in any process. They wait in two groups, and within a group their order is open. Another process can take up to 2 ms to notice its turn.
- A waiter whose core is busy, or whose process is suspended, can hold up the calls behind it, as the one that has the lock does. Or it can miss its group's turn, and then waits for the next.
- A FolderLog that can't use the two files for taking turns, or an older version, still shares the log safely. But it has no place in a group, so it can be passed over, or pass others.
- A `record` that fails may still have logged its batch, whole.
- FolderLog refuses one batch of 1 GiB or more, since it couldn't read that back.
- A call to the log or the label source fails after 30 seconds. HttpLabels also has the web client's limits, so its reply has only 10 seconds, and can be at most 16 MiB. `grants.allow` refuses a cursor of over 1,985 bytes once it's escaped, or one with a NUL, and every pull then fails.
- A pull fails if the source says that it has more, and gives a cursor that this pull has already asked for.
- A source whose last page has an empty cursor has its whole feed logged again at every pull. Nothing counts twice, but the log grows each time.
- Retraining is due at once after a restart, and if the clock has been set back to before the last retrain.
