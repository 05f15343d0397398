# Notes

## Rules that must always hold
1. A batch is never part of the baseline that judges it.
2. A batch that I rejected never enters a baseline, even if I had accepted it before.
3. Counts in findings are exact.
4. With too little history, the answer is undecided.
5. The order of the rows never affects a verdict.
6. A feed that has lost many of its regular categories, as README.md counts them, is never normal, even with a blank night in its baseline. Each one is named, if the field has enough history.
7. A change in the mix of groups isn't blamed on the values, and a real shift isn't excused as a change of mix. I'm never told that a shift is only apparent when its part within groups and its unexplained part together come to more than a quarter of its part from the mix, ignoring signs.
8. Healthy nights raise false alarms no more often than README.md says. Its present figures are the limit, and about 1% is fine for a feed of small stores. A repeated key is no false alarm if the baseline had none.
9. A batch, a category or a field that has fallen under its floor is never normal. Nor is a batch, even an empty one, that lacks a category which every night with values had in 40 rows or more, while blank nights are fewer than half of the field's batches.
10. With a key and enough history, a batch is never normal if it, or a group of ten rows or more, is a copy that isn't excused. How a number is spelled doesn't hide a copy, unless it's in the key or the original was profiled before numbers were compared by value. A file that's sent again just as it was is a copy even of such a batch.
11. A batch is never called a copy of itself or of a rejected batch, nor of rows whose numbers differ in value, beyond the chance match that README.md allows.
12. With enough history, a batch is never normal if it has more than 10 repeats, at over four times the greatest share among the batches that they're compared with.
13. A profile keeps no rows, and no keys beyond the three that a finding shows, unless I also watch the key as a category.
14. A schema without a key gets no finding about repeats or copies.
15. Every saved history still opens.

## Other rules
- The caller labels each batch with its period, and batches with the same label are comparable. A daily batch is labeled with its day of the week.
- A frozen field is one that usually varies, and has a single value throughout a batch. It takes `min_history` batches with a value in the field to say that it usually varies. With fewer, a text or a category is unjudged if it has three or more values that are all alike, and it varied in one of them. A field that only repeats an earlier batch's values isn't frozen, so it takes a key to catch a file that's sent twice.
- A rejection is final, so a corrected delivery needs a new id.
- A cell is blank if it's empty or only Unicode white space, which includes no-break and zero-width spaces. Categories are compared exactly as they're spelled, and rows with a blank group form a group of their own.
- A row is refused, and leaves the profiler as it was, if it has the wrong number of cells or a number that can't be read, such as one with a no-break space beside it. So is a number beyond ±1e100, whose sums could overflow. Numbers are kept to about 16 digits, so longer ones that differ may count as the same.
- Accepting the same batch twice changes nothing, even if an earlier release first profiled it. But a different batch can't take an accepted id, and with a key, one whose numbers are spelled another way is different.
- A batch with the same time isn't earlier, so a copy under another id isn't in its original's baseline. With a key, each is still a copy of the other, once the other is accepted. A baseline has no age limit.
- A field is compared with the baseline batches that had rows, and had it under the same name and as the same kind. A number that has values is only compared with the batches in which it had some. A field that's dropped from the schema is no longer checked.
- An empty batch is judged only by its volume, and by rules 6 and 9. It's unusual if no baseline batch was empty. The categories of rule 9 are only named if its volume isn't odd. If it breaks either rule by a field's history, but that history is too short, the field is unjudged.
- Counts are compared by their square roots. A change of 10 rows or fewer is put down to chance, unless the count has been all but constant at 10 or more. Even then, the whole numbers on either side of the usual count are no surprise, unless they're under a floor.
- A finding's usual range leaves out the count that it reports. It ends at the floor if only the floor finds the count too few, or is 0 to 0 if most baseline batches were empty. A category that's under its floor with no rows at all has vanished.
- Blanks and categories are judged as shares of the batch. A category whose share only changed because others did isn't reported. Its own count has to account for half of the surprise, or have fallen by half and by more than 10 rows, unless it's under its floor.
- However small a batch is, it's unusual if a field that was never blank is wholly blank, or if a field that never repeated a value has three or more that are all alike.
- However erratic its blanks are, a field can't be wholly blank if every baseline batch had a value in it, and a batch of this size would typically have 10.
- A category has vanished if having no rows is a surprise by the usual rule. So has one of many lost regular categories. So has any regular one, if it typically had 10 rows, if such absentees together had surprisingly many, or if its count never varied in a field where no batch lacked a category that all of the others had. Unless it's one of many or has a floor, README.md's rule for chance absences excuses it.
- The threshold rises a little with the number of categories or groups, and each is taken to vary at least as much as others of its size.
- A group needs 10 values to be named in a shift. Smaller ones are judged together. The part of a shift that's from a group with too little history is reported as unexplained, whether or not it leaves the number unjudged. That's how far its values are from what it had before, or from the usual mean if it's new.
- A group's history is the batches that were grouped by the same fields, and in which it had a value. A number with no groups is never unjudged for them, even if it had some until last night.
- If a batch or a group has more values than it had in the whole baseline, its mean may stray as far as chance would take the mean of so few.
- A finding's sentence says why its cause is unknown. `Cause.explanation` can't, so it only says that the reason isn't clear.
- A group is named for its typical size only if it has 10 values that aren't 0. A shift that only the whole number's typical size shows has an unknown cause if the number has no groups.
- A few wild values aren't a shifted mean. They're an odd range if they're over three times as far from the usual mean as any value in the baseline, and the batch's extreme is a surprise by the usual rule.
- Blank nights still count toward a category's usual range. If only two nights had values, the absence of any category that both had is taken as a loss that they show.
- Profiles from before numbers were compared by value don't make a batch undecided.
- A number has "just one value" if one row has a value. Many rows that are all alike are judged by the usual rule.
- Two keys are the same if they have the same columns, in any order. A key's cells are shown and sorted in the order of its columns' names, as a group's are, and a blank one is empty.
- Repeats are a share of all of a batch's rows, including those with no key. Their usual range may start above 0, though too few are never a finding.
- Rows with no key still count toward a copy. An empty batch is never a copy, and its key is never unjudged.
- A group is only excused by its batch if tonight's whole batch is an excused copy. Otherwise it has to have been a copy in two baseline batches itself.
- Whether a baseline batch was a copy goes by its own schema, and by the batches that are accepted now. So rejecting or forgetting an original can end an excuse. A group's excuse only counts the batches that were grouped by the same fields, and in which it had ten rows or more.
