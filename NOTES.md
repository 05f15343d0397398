# Notes

## Open questions about the spec
- **What is a comparable period?** The spec doesn't say, so the caller labels each batch with its period, and batches with the same label are comparable. A daily batch is labeled with its day of the week.
- **What is a frozen field?** Here it's one that usually varies, and has a single value throughout a batch. A field that only repeats an earlier batch's values, as in a file that's sent twice, isn't flagged.
- **Can a rejection be undone?** Here it can't, since rejected batches "never" enter a baseline. A corrected delivery needs a new id.

## Rules that must always hold
1. A batch is never part of the baseline that judges it.
2. A batch that I rejected never enters a baseline, even if I had accepted it before.
3. Counts in findings are exact.
4. With too little history, the answer is undecided.
5. The order of the rows never affects a verdict.
6. A feed that has lost its regular categories isn't called normal.
7. A change in the mix of groups isn't blamed on the values, and a real shift isn't excused as a change of mix.
