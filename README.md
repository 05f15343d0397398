# oddbatch
A Stet package that compares a batch of records with earlier batches. A nightly feed can pass every field check while half of its regions are missing, and this says so:

    the batch has 1062 rows, where 1684 to 2450 is usual
    region "south" has vanished: it was in 6 of 6 earlier batches, typically in 522.5 of their rows
    region "west" has vanished: it was in 6 of 6 earlier batches, typically in 501 of their rows
    amount averages 30.23 in 1062 rows, where 44.79 to 54.65 is usual: it only appears to have shifted, because the mix of groups changed

## Using it
Add it to your program with `stet add PATH/TO/THIS/FOLDER local/oddbatch`. It reads no files and no clock, so you pass it the rows and keep its history.

```stet
import json
import time
import local/oddbatch { Batch, History, Schema, judge, profile_of }

const schema = Schema { groups: ["region"], numbers: ["amount"], texts: ["order"] }

fn check_night(edit history: History, date: time.Date, rows: [List<Text>]) {
  profile = profile_of(schema, ["order", "region", "amount"], rows)
  batch = Batch.daily("sales-{date}", date, profile)
  report = judge(history, batch)
  Console.print("{date} is {report.verdict.name}")
  for finding in report.findings { Console.print("  {finding}") }

  match report.verdict {
    :normal => history.accept(batch)
    :undecided => history.accept(batch)  // Only if you know that it's good.
    :unusual => {}  // Have someone look, and then accept or reject it.
  }
}

fn main() {
  var history = History()
  for week in 0..7 {
    date = time.Date.of(2026, 1, 5)?.plus_days(7 * week) else panic("that's a date")
    var rows: List<List<Text>> = [["1", "north", "20"], ["2", "south", "60"]]
    if week == 6 { rows.truncate(1) }
    check_night(edit history, date, rows)
  }

  saved = json.encode(history)  // Keep this between runs.
  history = json.decode<History>(saved)
}
```

demo/main.stet is a longer example, which reads CSV a row at a time with a `Profiler`. Build it with `stet build demo/main.stet -o tmp/demo`, and run tmp/demo.

| Call | What it does |
|-|-|
| `Schema { groups, categories, numbers, texts, key }` | Names the columns to watch. `groups` are categories that also divide the rows, for explaining a shift. Ids, timestamps and anything else that always moves on belong in `texts`. A `key` is optional, and catches records that arrive twice. |
| `profile_of(schema, header, rows)` | Reduces a batch to a profile. So does `Profiler(schema, header)`, with `add(row)` and `profile()`. |
| `Batch { id, time, period, profile }` | Batches with the same `period` are comparable. It's any label, such as "month end". `Batch.daily` uses the day of the week. |
| `judge(history, batch, options)` | Returns a `Report`, with a `verdict`, its `findings`, the fields left `unjudged` and the ids of the `baseline`. A report can be written as JSON. |
| `history.accept(batch)` | Lets a batch into later baselines. Accept only good ones, since they define what's usual. |
| `history.reject(id)` | Keeps a batch out for good, even if it had been accepted. |
| `history.forget_before(moment)` | Drops old profiles. |

A row that's refused leaves the profiler as it was, so an error's row number doesn't count refused rows. If you skip bad rows and go on, a bad second row and a bad third are both called row 2.

A verdict is `unusual` if there's any finding. Otherwise it's `undecided` if the batch, its key or one of its fields has too little history, and `normal` if not. An empty batch only needs the history of a field that seems to have lost many categories, or one that always had 40 rows. Such a loss is never normal, so give nights that are rightly empty a period of their own.

| Finding | Meaning |
|-|-|
| `odd_volume` | The batch has too many rows or too few. |
| `odd_blanks` | A field is blank too often or too seldom. |
| `vanished_category` | A dependable category has no rows. |
| `odd_category` | A category, perhaps a new one, has too many rows or too few. |
| `frozen_field` | A field that usually varies has one value throughout. |
| `shifted_values` | A number's mean or its typical size has moved, overall or within groups. Its `cause` is `within_groups`, `mix`, `both`, or `unknown` if the groups have too little history to tell, or if the mix changed and the values may have shifted too. It also says how much of the change is due to each. |
| `odd_range` | A number has a value far beyond any in the baseline. |
| `repeated_keys` | Too many rows repeat a key within the batch. This and the next two need a `key`. |
| `copied_batch` | The batch has the same rows as an accepted one. |
| `copied_group` | A group of ten rows or more has the same rows as in an accepted batch. |

## Records that arrive twice
Give the schema a `key`, which is one or more columns that together identify a record. They may also be watched as fields.

```stet
const schema = Schema { groups: ["region"], numbers: ["amount"], key: ["order"] }
```

The calls are the same, and there are three more findings:

    order has 5 repeats in 200 rows, where 0 is usual: 4 keys recur; "k2" is in 3 rows; "k1" is in 2 rows; "k3" is in 2 rows
    the batch is a copy of b3, with the same 200 rows
    "north" is a copy from b7, with the same 100 rows

Cells are compared column by column. All blanks are alike, and a row whose key is wholly blank has no key.

When looking for copies, the columns in `numbers` are compared by value. So 19, 19.00, +19, 019 and 1.9e1 are all alike, with or without spaces around them, and so are 0 and -0. There's no tolerance, so 19.5 isn't 19.51, and a blank isn't 0. Groups, categories and texts are compared as they're spelled. So is every column of the key, even one that's also in `numbers`, since order 007 isn't order 7.

- **Repeats** are the rows that have a key, less the distinct keys. They're compared with the baseline batches that had rows and the same key. If none of those had a repeat, one is too many. Otherwise they're judged as a share of the batch by the usual rule, and only too many is a finding. Whatever `threshold` and `min_change` are, more than 10 are too many if their share is over four times the greatest in those batches, and the usual range ends there.
- **A copy** has the same schema as another batch and the same rows, each as many times, in the key's columns and the watched ones. The order of rows, columns and the schema's lists doesn't matter. The original may be any other accepted batch that isn't later, whatever its period and the window. The latest is named, and of those the last by id. Groups are only named if the whole batch isn't a copy.
- **A feed that stands still** is excused, once two baseline batches were each a copy of an accepted batch from a strictly earlier time. A group is excused if the whole batch is an excused copy, or if that group was such a copy in two baseline batches.
- **A new key** needs `min_history` baseline batches that had rows and that key. Until then these checks aren't made, and its columns are unjudged. Batches that were profiled without it don't count. An empty batch is judged as it would be without a key.

A profile keeps no rows, and at most three keys, unless you also watch the key as a category. It has a fingerprint of the batch and of each group of ten rows or more, which is the sum of 64 bits of each row's SHA-256, taken once as spelled and once by value. So there are limits:
- A partial overlap with an earlier batch passes, unless a whole group is a copy. One changed row is enough, and so is a change to the schema.
- A file passes if a spreadsheet has rounded one of its numbers, or respelled a cell that isn't compared by value, such as a date or an order's leading zeros.
- Numbers are read to about 16 digits, so longer ones that differ may count as the same, and one as small as 1e-400 is 0. Put long ids in `texts` or the key.
- A batch that was saved before numbers were compared by value only has its sums as spelled, as does one that such a release has saved again. A file that's spelled the same is still a copy of it. A respelled one is only a copy if the original had all its numbers in their shortest form, as JavaScript prints them, such as 19.5 and 21. So 19.5 isn't matched to an old 19.50, either as a copy or as an excuse. Accepting that batch again changes nothing, so to close the gap at once, profile the old files into a new history and repeat your rejections.
- A copy of a batch that was forgotten, rejected or never accepted passes.
- Once a baseline batch has had a repeat, 10 more than usual are normally put down to chance. If their repeats were erratic, up to four times the greatest share may pass, which is a doubled file once that share is an eighth.
- Different rows match by chance in at most 1 of 2^64 comparisons, or about 1 in 10^19. A batch that only has sums as spelled takes two comparisons. Someone who set out to forge a match could do so.

## What's surprising
The baseline is the latest 12 accepted batches that came earlier and have the same period, and it needs at least 6. A measure is surprising if it's more than 5 typical deviations from the baseline's median, and has moved by more than a tenth of the usual count, or for a mean, a tenth of the values' standard deviation. Those four numbers are the `Options`: `window`, `min_history`, `threshold` and `min_change`. The typical deviation is the scaled median absolute deviation, and is raised where a short or quiet baseline would understate chance. NOTES.md has the finer rules.

However erratic a feed is, and whatever `threshold` and `min_change` are, a count has a floor. Take its least among the baseline batches that had rows. If that's at least 40, anything under a quarter of it is too few.
- For a batch's rows, that's an odd volume. An empty batch has no floor, so it can be normal once an empty one is in the baseline, unless it lacks a category that always had 40 rows.
- For a category's rows it's an odd category, or a vanished one if none are left, and for a field's values it's odd blanks. The field needs `min_history` batches, and the count's share of the batch has to be under a quarter of its least share too.

So an erratic feed can still fall to a quarter of its least unnoticed. One accepted batch with a count under 40 takes that count's floor away while it's in the baseline, and a night on which a field was wholly blank does so for the field's values.

Blank nights don't hide the loss of a category, while they're fewer than half of the field's batches. A category's floor goes by the other nights, and it has vanished if it would have without the blank ones. If fewer than `min_history` others remain, a loss that only those show leaves the field unjudged. A finding's `seen_in`, `batches` and `median_rows` still count the blank nights.

A field's regular categories are those that were in every baseline batch that it's compared with. If more than half of those batches had a value in the field, the others are left out, both here and in the list below. However few rows they usually have, each regular category that a batch lacks has vanished if it lacks many. That means all of these:
- at least five;
- at least a quarter of the regular categories;
- more than twice as many as any one of those batches lacked, of the categories that all of the others had.

If many are lost and fewer than `min_history` batches remain, the field is unjudged. A smaller loss of rare categories may pass as chance, and so may any loss if the field was wholly blank in half of its batches or more.

An absence is put down to chance where categories of about that size often go missing, as small stores do if an order has several rows. Floors and the loss of many outrank this.
- A category goes missing when a batch lacks it, and the one before had it. It's of about this one's size if its median rows are more than half of this one's, and less than double.
- That's often if it happened, while this one had rows, in a quarter of the field's batches, rounded down but at least one. So it takes 3 of 12, or 1 of 6.
- It isn't chance if more of them go missing tonight than twice the most in any of those batches, plus one.

So a few real losses of small categories can pass if just one like them comes and goes, or closed once in a baseline of under eight batches.

A mean can hide a change of unit, so a number and each of its groups also have a typical size. That's the range of the middle half of their values, ignoring zeros and signs. It has shifted if both of its ends are more than ten times those of every baseline batch, or under a tenth of them, and it overlaps none of those ranges. This takes ten values that aren't 0, and `min_history` batches that had any, whatever `threshold` and `min_change` are. Where the mean doesn't show the shift, the finding or its group has a `rescaling`, which the sentence gives:

    amount has a typical size of 0.25 to 0.27 in 2000 rows, where 19 to 27 is usual: its values shifted within groups; …

A change of mix can move a whole number's typical size too. So that's ignored if half of its values are in groups that haven't moved that far from their own median night. It's put down to the values if more than half are in groups that have, with enough history, and otherwise it doesn't say why. The rule has limits:
- A change of tenfold or less, such as pounds for kilograms, is left to the mean and the range. So is a change of sign, one to 0, or one in under three quarters of the values.
- It misses a change that's smaller than the middle half is wide, as with two currencies in equal parts of one group.
- One accepted batch at about the new size hides a change while it's in the baseline, even if it had a single value.
- Profiles that were saved before this rule have no typical size. They don't count for it, and don't make a batch undecided, so it starts once `min_history` newer ones are in the baseline. Accepting an old batch again changes nothing, so to start at once, profile the old files into a new history and repeat your rejections.

A noisy or short history can hide a real shift within groups. So the cause of a shift is the mix alone only if the part within groups, together with the unexplained part from groups with too little history, is at most a quarter of the part from the mix, ignoring signs. If it's more than that, but the part within groups is neither a surprise nor the larger part, the cause is unknown.

A group that's in fewer than `min_history` baseline batches has too little history to be checked, as every group has after a change to `groups`. A number is unjudged if more than a quarter of its values are in such groups that each have ten or more values. Its findings still stand. Up to a quarter, or in smaller groups, only the overall mean and range watch those values, so a real shift there can pass. A feed whose large groups are always new is never normal, so put such a field in `texts`.

A number that's filled in just one row of a batch hasn't shifted if that was also its one value in some baseline batch. So a wild value that you accept may come again unnoticed while it's in the baseline. Any other value is judged by the usual rule, so if most baseline batches had the same single value, it's a shift however close it is.

On simulated noisy feeds, up to 3% of healthy nights raised an alarm with 6 batches of history, and under 1% with 12. Those are long-run rates, and the worst feed's 2.8% was from 2.2% to 3.7% in runs of 3,000 nights. A feed of 200 rows scattered over 50 stores had under 1% with either, and up to 3% if its volume also swung by 30% from night to night. With 200 orders of three rows, or of one to five, it had under 3%. A feed with about 3% of its keys repeated had about 1% with 6 batches, and 0.3% with 12. These rates are for feeds of a few fields, whose larger categories come every night. A repeat where the baseline had none isn't counted as a false alarm. Small or very skewed batches only show large shifts: a 30% rise in prices was found every time in 2,000 rows, half the time if the prices were very skewed, and seldom in 60 rows.

A million rows of four fields take about 2 seconds to profile. A profiler holds each number and each distinct text in memory, while a profile only keeps an entry for each category and group. With a key they take 2 to 3 seconds, and the profiler also holds each distinct key. Looking for copies compares each group with every accepted batch, so 10,000 groups against 365 batches take about 2 seconds, or 6 if they're all copies.

## Known bugs
These limits remain from the reviews. REVIEWS.md has their inputs, and some gaps that may be deliberate.

Damage that can pass:
- Fewer than five erratic categories can be missing, once a baseline night that had values lacked them too.
- A steady category can lose over nine tenths of its rows, if another is erratic.
- Wild or very large rows can hide a shift of tenfold or less, such as a rise of 50%. An uneven history of prices can hide that every amount but one is 0.
- In groups of under ten values, rises and falls cancel. So every price can change, and be called normal or a change of mix.

False alarms:
- A change of mix can be blamed on the values, if small groups with just two prices get busy.
- Each field adds its own. With 20 numbers, 5% of healthy nights were unusual, or 18% with 6 batches of history.
- A large category that only comes on most nights can be said to have vanished on the others.

## What's proved
These hold of the public calls, for every call that returns. That a call never panics is only tested. The claims are in oddbatch.stet, proved.stet, history.stet and on `Profiler`, and their terms are in rules.stet and recount.stet.

What counts as surprising is only tested. So it isn't proved that a healthy batch is normal, that a real shift is found, or that a change of mix isn't blamed on the values. REVIEWS.md has feeds on which each of those fails.

**History**
- A batch is never in its own baseline. The baseline is the latest `window` accepted batches that are earlier and have the same period. Each is there once, just as it was accepted.
- A rejected batch is in no baseline, and can't be accepted afterward. A rejection is never forgotten.
- `accept` and `reject` leave every other batch alone, and `forget_before` keeps exactly the batches from its moment on.
- `accept` only refuses a rejected id, or one that a different batch has. A batch that was first profiled without sums by value or typical sizes still counts as the same batch.

**Profiles,** from `profile_of` or a `Profiler`
- A profile has just the schema's fields, each of its own kind.
- Its counts of rows, blanks and categories are exact, and so is a number's count of values, in all and by group. So are the count of a field's commonest value, its value if it has just one, and a number's least and greatest. Reading a cell as a number, and working out means, deviations and typical sizes, are only tested.
- It has repeats and fingerprints just if its schema has a key. Its repeats, its count of keys that recur and the three commonest keys are exact.
- A header is refused just when one of the schema's columns is missing from it or doubled, or the schema lists a name twice among its fields or twice in its key. A row is refused just when it has the wrong width or a number that can't be read, and it leaves the profiler as it was.
- The same rows in any order give the same profile and the same report. If they're refused in one order they aren't accepted in another, though the error may be about a different row.

**Verdicts**
- With fewer comparable batches than `min_history`, the answer is undecided. Otherwise it's unusual if there's a finding, undecided if a field or a key's column is unjudged, and normal if neither.
- A key's columns are unjudged if the batch has rows, and fewer than `min_history` baseline batches had rows and the same key.
- Apart from that, a field is unjudged just when one of these holds:
  - It's compared with fewer than `min_history` batches.
  - Fewer than that many had a value in it, and tonight it's a number with values, or has lost many categories, or has three or more values that are all alike though it has varied before.
  - Fewer than that many had a value in it, and they show a category's loss that isn't reported. Which losses they show is only tested, apart from floors.
  - It's a number, and more than a quarter of its values are in groups of ten or more that have too little history.
- An empty batch needs less. Once there are `min_history` comparable batches, its field is only unjudged if it has also lost many categories, or one that always had 40 rows.
- A batch is only normal if its volume was checked and, unless it's empty, every check for each field's kind was made and found nothing. That doesn't cover each group: one with too little history, or with fewer than ten values, isn't checked for a shift by itself.
- A batch is never normal if its rows, a category's rows or a field's values are under their floor. Which finding says so, and its usual range, are only tested.
- A batch is never normal, even if it's empty, if it lacks a category that every night with values had in 40 rows or more, while fewer than half of the field's batches were blank. Nor do those blank nights take away a category's floor.
- A batch that has lost many of a field's regular categories is never normal, even if some of the field's batches, fewer than half, were wholly blank. Each one is named, if the field has enough history.

**Repeats and copies**
- With a key and enough history, a batch is unusual if it, or a group of ten rows or more, is a copy that isn't excused. That each such copy gets its own finding is only tested.
- The same rows under the same schema always count as a copy, in any order of rows, columns or lists, and however they spell the same numbers outside the key. If the original was saved before numbers were compared by value, that's only proved for rows that are spelled the same.
- It's only tested which spellings are read as the same number, and that different rows aren't a copy, beyond the chance match above.
- A copy is only reported if it isn't excused, and a group only if the whole batch isn't a copy. The original is the latest accepted one that isn't later, and is never the batch itself or a rejected one.
- With enough history, a batch with a repeat is unusual if no baseline batch with rows and the same key had one. So is one with more than 10, at over four times the greatest share of those batches. When fewer are too many is only tested, and so is their usual range.
- A batch with no key, no rows or too little history of its key gets none of these three findings.

**Findings**
- A finding's counts of the batch's rows are exact. So are the repeats and the keys shown, a frozen field's value and an odd range's `low` and `high`. That's for a profile that this package made. For one that you build or edit, the counts are the profile's own. Means, typical sizes and usual ranges are only tested.
- A vanished category's `seen_in` and `batches` are counted from the baseline batches that its field is compared with. Its `median_rows` is only tested.
- A shift's cause is never `mix` if its `within` and `unexplained` parts come to more than a quarter of its part from the mix, and is always `within_groups` or `both` if it names a group. Working out those parts is only tested. Rises in some groups cancel falls in others, so a real shift that names no group can still be put down to the mix.

## What's checked as it runs
Reading a saved history checks that no batch is both accepted and rejected, and that each is under its own id. Every profile that's made or read is checked for fields whose counts add up. Its counts of repeats and its fingerprints' rows are checked against each other, but not against its own `rows`. A number's count of values that aren't 0 isn't checked against the others.

## What's only tested
- Everything statistical: medians and deviations, what counts as surprising, and which cause a shift has, apart from the limits above. These are tested on examples, generated batches and simulated feeds.
- That a key leaves the other findings as they were. That and the rules for repeats and copies are tried against a model that keeps every row.
- That a single value which repeats a baseline batch's isn't a shift.
- The rates of false alarms. slow/false_alarms.stet holds 36,000 nights of each simulated feed to them. It takes minutes, so run it by hand after a change to the statistics. The ordinary tests try fewer nights, with looser limits.
- The sentences for findings, a report's JSON, that a saved history reads back the same, and that one from before there were keys, sums by value or typical sizes still opens.
- That `Batch.daily` gives a batch its day of the week.
