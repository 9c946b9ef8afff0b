# Notes

## Open questions about the spec
- **Does a label count before its prediction's grace period ends?** The spec doesn't say. If the source reports positives sooner than negatives, or only positives, counting them at once overstates the rates, since the young negatives are still left out. Waiting makes the map slower to follow drift. So each service has to choose, in `early_labels`, which has no default.
- **Can a label say "negative"?** Read literally, "counts as a negative only if it has no label" rules that out. We take the sentence to be about unlabeled predictions, as the spec's first line does, so a label can give either outcome.
- **What if two labels for one prediction disagree?** The positive one wins, so that neither a repeat nor the order of delivery matters. A source can't take a positive back.
- **May old predictions be forgotten?** The spec puts no limit on how late a label comes, so all are kept, in the log and in memory.
- **May a very old example be left out?** One that's over 1,000 half-lives older than the newest has no weight, since a float can't hold it. If a range of scores has only such examples, it takes its neighbor's probability, which can turn 0% into 100%. The other choice is to give them all the smallest weight. With a half-life of an hour, that age is six weeks.
- **Must FolderLog notice that the end of its file is gone?** A file that's cut short, or whose last newline is lost, looks like a torn write, so confirmed entries there go without warning. Noticing would take a second file with the confirmed length, and a third sync for each `record`.
- **Can a service change its label source?** The log holds one cursor, and doesn't say whose it is. A new source that accepts the old cursor skips its earlier labels, so README.md says how to start again. The other choice is to save a source's name with each cursor.

## Rules that must always hold
1. A higher score never gets a lower probability.
2. Every probability is between 0 and 1.
3. An unlabeled prediction never counts as a negative until its grace period has fully passed at the time of the refit.
4. A label that arrives late replaces that negative.
5. A label that's delivered twice counts once.
6. The map is the best rising fit to the examples, each of which loses half its weight in a half-life.
7. No logged prediction or delivered label is lost, even if a call fails or the service restarts.

## Other rules that a user would notice
- The first prediction that's logged with an id stands. A later one with that id is ignored, even if its score or time differs.
- A grace period has fully passed at the very moment that it ends.
- A prediction that's dated after the refit is left out of it, even if it has a label.
- A label for an unknown id is kept, and counts if that prediction is logged later.
- An example that's too old to have a weight is still in the counts.
- FolderLog ignores a last line that has no newline, since a crash can leave one, and the next writer removes it. Any other bad line makes every read fail with its byte offset, until someone mends or deletes that line. Writers carry on after it.
- FolderLog syncs the log's last line before it gives that to a reader, so a refit can fail while the disk can't be written.
- Calls that share a FolderLog take turns. Separate FolderLogs, as in other processes, try for the file's lock every 2 ms, in no order.
- A `record` that fails may still have logged its batch, whole.
- FolderLog refuses one batch of 1 GiB or more, since it couldn't read that back.
- A call to the log or the label source fails after 30 seconds. HttpLabels also has the web client's limits, so a page can be at most 16 MiB. `grants.allow` refuses a cursor of over 1,985 bytes once it's escaped, or one with a NUL, and every pull then fails.
- A pull fails if the source says that it has more, and gives a cursor that this pull has already asked for.
- Retraining is due at once after a restart, and if the clock has been set back to before the last retrain.
