# Notes

## Rules that must always hold
1. A batch is never part of the baseline that judges it.
2. A batch that I rejected never enters a baseline, even if I had accepted it before.
3. Counts in findings are exact.
4. With too little history, the answer is undecided.
5. The order of the rows never affects a verdict.
6. A feed that has lost many of its regular categories, as README.md counts them, is never normal, even with a blank night in its baseline. Each one is named, if the field has enough history.
7. A change in the mix of groups isn't blamed on the values, and a real shift isn't excused as a change of mix. I'm never told that a shift is only apparent when its part within groups and its unexplained part together come to more than a quarter of its part from the mix, ignoring signs.
8. Healthy nights raise false alarms no more often than README.md says. Its present figures are the limit, and about 1% is fine for a feed of small stores. A repeated key is no false alarm if the baseline had none.
9. A batch, a category or a field that has fallen under its floor is never normal. Nor is a batch, even an empty one, that lacks a category which every night with values had in 40 rows or more, while blank nights are fewer than half of the field's batches.
10. With a key and enough history, a batch is never normal if it, or a group of ten rows or more, is a copy that isn't excused. How a number is spelled doesn't hide a copy, unless it's in the key or the original was profiled before numbers were compared by value. A file that's sent again just as it was is a copy even of such a batch.
11. A batch is never called a copy of itself or of a rejected batch, nor of rows whose numbers differ in value, beyond the chance match that README.md allows.
12. With enough history, a batch is never normal if it has more than 10 repeats, at over four times the greatest share among the batches that they're compared with.
13. A profile keeps no rows, and no keys beyond the three that a finding shows, unless I also watch the key as a category.
14. A schema without a key gets no finding about repeats or copies.
15. Every saved history still opens.

## Other rules
**Cells and batches**
- A cell is blank if it's empty or only Unicode white space, which includes no-break and zero-width spaces. Categories are compared exactly as they're spelled, and rows with a blank group form a group of their own.
- A number can't be read if it has a no-break space beside it, or is beyond ±1e100, where its sums could overflow.
- With a key, a batch whose numbers are spelled another way is a different batch, and can't take the accepted one's id.
- A batch with the same time isn't earlier, so a copy under another id isn't in its original's baseline. With a key, each is still a copy of the other, once the other is accepted. A baseline has no age limit.
- A field is compared with the baseline batches that had rows, and had it under the same name and as the same kind. A number that has values is only compared with the batches in which it had some. A field that's dropped from the schema is no longer checked.

**Counts**
- Counts are compared by their square roots. A change of 10 rows or fewer is put down to chance, unless the count has been all but constant at 10 or more. Even then, the whole numbers on either side of the usual count are no surprise, unless they're under a floor.
- A finding's usual range leaves out the count that it reports. It ends at the floor if only the floor finds the count too few, or is 0 to 0 if most baseline batches were empty. Blank nights count toward a category's usual range.
- Blanks and categories are judged as shares of the batch. A category whose share only changed because others did isn't reported. Its own count has to account for half of the surprise, or have fallen by half and by more than 10 rows, unless it's under its floor.
- A field can't be wholly blank if it was never blank, however small the batch is. Nor can it if every baseline batch had a value in it and a batch of this size would typically have 10, however erratic its blanks are.
- It takes `min_history` batches with a value in a field to call it frozen. If it never repeated a value, three that are all alike are then enough. A field that only repeats an earlier batch's values isn't frozen.
- A category's absence is a surprise if having no rows is one by the usual rule. So is that of a regular one, if it typically had 10 rows, if such absentees together had surprisingly many, or if its count never varied in a field where no batch lacked a category that all of the others had. With only two deciding batches, so is that of any category that both had.
- The threshold rises a little with the number of categories or groups, and each is taken to vary at least as much as others of its size.

**Shifts**
- Groups of under ten values are judged together. A group's unexplained part is how far its values are from what it had before, or from the usual mean if it's new. It's reported whether or not it leaves the number unjudged.
- A group's history is the batches that were grouped by the same fields, and in which it had a value. A number with no groups is never unjudged for them, even if it had some until last night.
- If a batch or a group has more values than it had in the whole baseline, its mean may stray as far as chance would take the mean of so few.
- A finding's sentence says why its cause is unknown. `Cause.explanation` can't, so it only says that the reason isn't clear.
- A few wild values aren't a shifted mean. They're an odd range if they're over three times as far from the usual mean as any value in the baseline, and the batch's extreme is a surprise by the usual rule.

**Repeats and copies**
- Two keys are the same if they have the same columns, in any order. A key's cells are shown and sorted in the order of its columns' names, as a group's are, and a blank one is empty.
- Rows with no key still count toward a copy, and toward the rows that repeats are a share of. The usual range of repeats may start above 0.
- Whether a baseline batch was a copy goes by its own schema, and by the batches that are accepted now. So rejecting or forgetting an original can end an excuse. An empty batch is never a copy, and a group's excuse only counts the batches that were grouped by the same fields, and in which it had ten rows or more.
