# oddbatch
oddbatch is a Stet package that tells you when a batch of records is unlike the batches before it. A nightly feed can pass every field check while half of its regions are missing, or its prices are in the wrong unit. You give the package each night's rows, and it compares them with the nights that you've accepted. It answers normal, unusual or undecided, with a sentence for each thing that it found.

## Checking a feed
Make a program, and add the package to it:

    stet new nightly tool empty
    cd nightly
    stet add PATH/TO/THIS/FOLDER local/oddbatch

Put this in src/main.stet. It checks eight Mondays of sales, and two regions are missing from the last.

```stet
import json
import time
import local/oddbatch { Batch, History, Schema, judge, profile_of }

const schema = Schema { groups: ["region"], numbers: ["amount"] }

fn check_night(edit history: History, date: time.Date, rows: [List<Text>]) {
  profile = profile_of(schema, ["region", "amount"], rows)
  batch = Batch.daily("sales-{date}", date, profile)
  report = judge(history, batch)
  Console.print("{date} is {report.verdict.name}")
  for finding in report.findings { Console.print("  {finding}") }

  match report.verdict {
    :normal => history.accept(batch)
    :undecided => history.accept(batch)  // Only if you know that it's good.
    :unusual => {}  // Have someone look, and then accept or reject it.
  }
}

fn main() {
  var history = History()
  for week in 0..8 {
    date = time.Date.of(2026, 1, 5)?.plus_days(7 * week) else panic("that's a date")
    var rows = List<List<Text>>()
    for (region, price) in [("north", 20), ("east", 40), ("south", 60), ("west", 80)] {
      if week == 7 and price >= 60 { continue }
      for sale in 0..100 { rows.push([region, "{price + sale % 5}"]) }
    }

    check_night(edit history, date, rows)
  }

  saved = json.encode(history)  // Keep this between runs.
  history = json.decode<History>(saved)
}
```

Then `stet run` prints this. The first six nights are undecided, since it takes six to judge another.

    2026-01-05 is undecided
    2026-01-12 is undecided
    2026-01-19 is undecided
    2026-01-26 is undecided
    2026-02-02 is undecided
    2026-02-09 is undecided
    2026-02-16 is normal
    2026-02-23 is unusual
      the batch has 200 rows, where 360 to 440 is usual
      region "south" has vanished: it was in 7 of 7 earlier batches, typically in 100 of their rows
      region "west" has vanished: it was in 7 of 7 earlier batches, typically in 100 of their rows
      amount averages 32 in 200 rows, where 44.1 to 59.9 is usual: it only appears to have shifted, because the mix of groups changed

The package reads no files and no clock, so you pass it the rows and keep its history. demo/main.stet is a longer example, which reads CSV a row at a time. Run it from this folder with `stet run demo/main.stet`.

| Call | What it does |
|-|-|
| `Schema { groups, categories, numbers, texts, key }` | Names the columns to watch. `groups` are categories that also divide the rows, for explaining a shift. Ids, timestamps and anything else that always moves on belong in `texts`. A `key` is optional, and catches records that arrive twice. It's one or more columns that together identify a record, and they may also be watched. |
| `profile_of(schema, header, rows)` | Reduces a batch to a profile. So does `Profiler(schema, header)`, with `add(row)` and `profile()`. |
| `Batch { id, time, period, profile }` | Batches with the same `period` are comparable. It's any label, such as "month end". `Batch.daily` uses the day of the week. |
| `judge(history, batch, options)` | Returns a `Report`, with a `verdict`, its `findings`, the fields left `unjudged` and the ids of the `baseline`. A report can be written as JSON. |
| `history.accept(batch)` | Lets a batch into later baselines. Accept only good ones, since they define what's usual. Accepting one again changes nothing. |
| `history.reject(id)` | Keeps a batch out for good, even if it had been accepted. A corrected one needs a new id. |
| `history.forget_before(moment)` | Drops old profiles. |

A verdict is `unusual` if there's any finding. Otherwise it's `undecided` if the batch, its key or one of its fields has too little history, and `normal` if not.

| Finding | Meaning |
|-|-|
| `odd_volume` | The batch has too many rows or too few. |
| `odd_blanks` | A field is blank too often or too seldom. |
| `vanished_category` | A dependable category has no rows. |
| `odd_category` | A category, perhaps a new one, has too many rows or too few. |
| `frozen_field` | A field that usually varies has one value throughout. |
| `shifted_values` | A number's mean or its typical size has moved, overall or within groups. Its `cause` is `within_groups`, `mix`, `both` or `unknown`, and it says how much of the change is due to each. |
| `odd_range` | A number has a value far beyond any in the baseline. |
| `repeated_keys` | Too many rows repeat a key within the batch. This and the next two need a `key`. |
| `copied_batch` | The batch has the same rows as an accepted one. |
| `copied_group` | A group of ten rows or more has the same rows as in an accepted batch. |

## What's proved, and what's only tested
The counting and the bookkeeping are proved, and so are some losses that can never pass. The statistics are only tested. So it isn't proved that a healthy batch is normal, that a real shift is found, or that a change of mix isn't blamed on the values, and [Known bugs](#known-bugs) has feeds on which each of those fails.

**Proved,** for every public call that returns, in the terms of [The fine rules](#the-fine-rules):
- **History.** The baseline is just the batches that its rule gives, each once and as it was accepted. It never has the batch itself or a rejected one, and a rejection is never undone. `accept` only refuses a rejected id, or one that a different batch has, and a batch that an earlier release first profiled isn't different. `accept` and `reject` leave every other batch alone, and `forget_before` keeps exactly those from its moment on.
- **Profiles.** A profile has just the schema's fields, and has repeats and fingerprints just if there's a key. Its counts of rows, blanks, categories, repeats and recurring keys are exact, and so is a number's count of values, in all and by group. So are the count of a field's commonest value, its value if it has just one, a number's least and greatest, and the three commonest keys. Headers and rows are refused just as their rule says.
- **Row order.** The same rows in any order give the same profile and the same report. If they're refused in one order they aren't accepted in another, though the error may be about a different row.
- **Verdicts.** A verdict follows from the findings and the unjudged fields, and those are just the ones that the rules on too little history give. A batch is only normal if its volume was checked and, unless it's empty, every check for each field's kind was made and found nothing.
- **Losses.** A batch is never normal if a count is under its floor, if it lacks a large category, or if it has lost many regular ones. Each of those many is named, if the field has enough history.
- **Repeats and copies.** With enough history of its key, a batch is unusual if it or a group is a copy that isn't excused, if it has a repeat where the baseline had none, or if its repeats are over their ceiling. Only such a copy is reported, with its latest original, and a group only if the whole batch isn't one. A batch with no key, no rows or too little history of its key gets none of these findings.
- **The same rows count as a copy,** in any order of rows, columns or lists, and however they spell the same numbers outside the key. If the original is from before numbers were compared by value, that's only proved for rows that are spelled the same.
- **Findings.** Their counts of rows, repeats and earlier batches are exact, and so are the keys shown, a frozen field's value and an odd range's `low` and `high`. For a profile that you build or edit, they're the profile's own. A shift's cause is never `mix` beyond the limit of a quarter, and is `within_groups` or `both` if it names a group.

The claims are in oddbatch.stet, proved.stet, history.stet and on `Profiler`, and their terms are in rules.stet and recount.stet.

**Checked as it runs.** Reading a saved history checks that no batch is both accepted and rejected, and that each is under its own id. Every profile that's made or read is checked for fields whose counts add up. Its counts of repeats and its fingerprints' rows are checked against each other, but not against its own `rows`. A number's count of values that aren't 0 isn't checked against the others.

**Only tested,** on examples, generated batches and simulated feeds:
- Everything statistical: means, medians, deviations, typical sizes, usual ranges, what counts as surprising or as chance, a shift's parts and the rest of its cause. So is the rule for a single value.
- Which finding reports a count under its floor, and which losses the deciding batches show, apart from floors, large categories and the loss of many.
- Reading a cell as a number, which spellings are the same number, and that different rows aren't a copy.
- That each copy gets its own finding, and that a key leaves the other findings as they were. These are tried against a model that keeps every row.
- That a call never panics, the sentences, a report's JSON, the period from `Batch.daily`, and that saved histories read back the same and older ones still open.
- The rates of false alarms. slow/false_alarms.stet holds 36,000 nights of each simulated feed to them. It takes minutes, so run it by hand after a change to the statistics. The ordinary tests try fewer nights, with looser limits.

## The fine rules
NOTES.md has those that are finer still.

### Headers and rows
A header is refused if one of the schema's columns is missing from it or doubled, or the schema lists a name twice among its fields or twice in its key. A row is refused if it has the wrong width or a number that can't be read. That leaves the profiler as it was, so if you skip bad rows and go on, a bad second row and a bad third are both called row 2.

### What's surprising
The baseline is the latest 12 accepted batches that came earlier and have the same period, and it needs at least 6. A measure is surprising if it's more than 5 typical deviations from the baseline's median, and has moved by more than a tenth of the usual count, or for a mean, a tenth of the values' standard deviation. Those four numbers are the `Options`: `window`, `min_history`, `threshold` and `min_change`. The typical deviation is the scaled median absolute deviation, and is raised where a short or quiet baseline would understate chance.

A blank night is one on which a field had no values. While those are fewer than half of the field's batches, the others are its *deciding batches*. Otherwise all of them are.

### Floors
However erratic a feed is, and whatever `threshold` and `min_change` are, a count has a floor. Take its least among the baseline batches that had rows, or for a category, among the deciding batches. If that's at least 40, anything under a quarter of it is too few.
- For a batch's rows, that's an odd volume.
- For a category's rows it's an odd category, or a vanished one if none are left, and for a field's values it's odd blanks. The count's share of the batch has to be under a quarter of its least share too.

### Absent categories
A category is *regular* if it was in every deciding batch, and *large* if it had 40 rows or more in each. However few rows they usually have, the regular categories that a batch lacks have all vanished if it has *lost many*. That means all of these:
- at least five;
- at least a quarter of the regular categories;
- more than twice as many as any one deciding batch lacked, of the categories that all of the others had.

Apart from that and floors, a category has vanished if its absence is a surprise, by all of the field's batches or by the deciding ones. Its finding's `seen_in`, `batches` and `median_rows` count them all. But such an absence is put down to chance where categories of about that size often go missing, as small stores do if an order has several rows.
- A category goes missing when a batch lacks it, and the one before had it. It's of about this one's size if its median rows are more than half of this one's, and less than double.
- That's often if it happened, while this one had rows, in a quarter of the batches, rounded down but at least one. So it takes 3 of 12, or 1 of 6.
- It isn't chance if more of them go missing tonight than twice the most in any of those batches, plus one.

### Empty batches
An empty batch has no floor, and its volume is odd if no baseline batch was empty. Besides its volume, it's only judged by the categories that it lacks. It's never normal if it has lost many or lacks a large one, so give nights that are rightly empty a period of their own. The large ones are only named if its volume isn't odd.

### Shifts
A shift has a part within groups, a part from the mix of groups, and an unexplained part from groups with too little history. Its cause is the mix alone only if the first and the last together are at most a quarter of the part from the mix, ignoring signs. If they're more, but the part within groups is neither a surprise nor the larger part, the cause is unknown, since a noisy or short history can hide a real shift. It's also unknown if the groups have too little history to tell.

A number that's filled in just one row of a batch hasn't shifted if that was also its one value in some baseline batch. Any other value is judged by the usual rule, so if most baseline batches had the same single value, it's a shift however close it is.

A mean can hide a change of unit, so a number and each of its groups also have a *typical size*, which a profile keeps as `magnitudes`. That's the range of the middle half of their values, ignoring zeros and signs. It has shifted if both of its ends are more than ten times those of every baseline batch, or under a tenth of them, and it overlaps none of those ranges. This takes ten values that aren't 0, and `min_history` batches that had any, whatever `threshold` and `min_change` are. Where the mean doesn't show the shift, the finding or its group has a `rescaling`, and its sentence gives the typical size.

A change of mix can move a whole number's typical size too. So that's ignored if half of its values are in groups that haven't moved that far from their own median night. It's put down to the values if more than half are in groups that have, with enough history, and otherwise it doesn't say why.

### Repeats and copies
Cells are compared column by column. All blanks are alike, and a row whose key is wholly blank has no key.
- **Repeats** are the rows that have a key, less the distinct keys. They're compared with the baseline batches that had rows and the same key. If none of those had a repeat, one is too many. Otherwise they're judged as a share of the batch by the usual rule, and only too many is a finding. They have a ceiling whatever `threshold` and `min_change` are: more than 10 are too many if their share is over four times the greatest in those batches, and the usual range ends there.
- **A copy** has the same schema as another batch and the same rows, each as many times, in the key's columns and the watched ones. The order of rows, columns and the schema's lists doesn't matter. The original may be any other accepted batch that isn't later, whatever its period and the window. The latest is named, and of those the last by id. Groups are only named if the whole batch isn't a copy.
- **Numbers are compared by value** in a copy. So 19, 19.00, +19, 019 and 1.9e1 are all alike, with or without spaces around them, and so are 0 and -0. There's no tolerance, so 19.5 isn't 19.51, and a blank isn't 0. Everything else is compared as it's spelled, and so is a number in the key, since order 007 isn't order 7.
- **A feed that stands still** is excused, once two baseline batches were each a copy of an accepted batch from a strictly earlier time. A group is excused if the whole batch is an excused copy, or if that group was such a copy in two baseline batches.

A profile keeps no rows, and at most three keys, unless you also watch the key as a category. It has a fingerprint of the batch and of each group of ten rows or more, which is the sum of 64 bits of each row's SHA-256, taken once as spelled and once by value.

### Too little history
Here "too few" means fewer than `min_history`. With too few comparable batches, the verdict is undecided and there are no findings. Otherwise a field is unjudged, though its findings still stand, when one of these holds:
- It's compared with too few batches.
- Too few had a value in it, and tonight it's a number with values, or has three or more values that are all alike though it has varied before.
- It has too few deciding batches, and they show the loss of many categories, or a loss of one that isn't reported anyway.
- It's a number, and more than a quarter of its values are in groups that each have ten values or more, and were in too few batches. That's true of every such group after a change to `groups`.

A key's columns are unjudged, and its checks aren't made, if too few baseline batches had rows and that key. An empty batch needs less: its key is never unjudged, and a field only if too few deciding batches show that it has lost many categories or a large one.

### Older histories
Histories that earlier releases saved still open, but their profiles lack what came later. Accepting an old batch again doesn't add that, so to close these gaps at once, profile the old files into a new history and repeat your rejections.
- A profile without a key doesn't count toward a key's history.
- One from before numbers were compared by value only has its sums as spelled, as does one that such a release has saved again. A file that's spelled the same is still a copy of it. A respelled one is only a copy if the original had all its numbers in their shortest form, as JavaScript prints them, such as 19.5 and 21. So 19.5 isn't matched to an old 19.50, either as a copy or as an excuse.
- One from before typical sizes doesn't count toward them, so that rule starts once `min_history` newer ones are in the baseline. Until then a wrong unit can pass.

Only the first of those can leave a batch undecided.

## False alarms
On simulated noisy feeds, up to 3% of healthy nights raised an alarm with 6 batches of history, and under 1% with 12. Those are long-run rates, and the worst feed's 2.8% was from 2.2% to 3.7% in runs of 3,000 nights. A feed of 200 rows scattered over 50 stores had under 1% with either, and up to 3% if its volume also swung by 30% from night to night. With 200 orders of three rows, or of one to five, it had under 3%. A feed with about 3% of its keys repeated had about 1% with 6 batches, and 0.3% with 12. These rates are for feeds of a few fields, whose larger categories come every night. A repeat where the baseline had none isn't counted as a false alarm.

## Limits
**Time and memory.** A million rows of four fields take about 2 seconds to profile, or 2 to 3 with a key. A profiler holds each number, distinct text and distinct key in memory, while a profile only keeps an entry for each category and group. Looking for copies compares each group with every accepted batch, so 10,000 groups against 365 batches take about 2 seconds, or 6 if they're all copies. That grows with the window, to about 27 seconds with one of 90, and 60 with one of 365.

**Counts and categories**
- An erratic feed can fall to a quarter of its least unnoticed. One accepted batch with a count under 40 takes that count's floor away while it's in the baseline, and a blank night does so for the field's values.
- A loss of rare categories that aren't many may pass as chance. That can be half of the stores, if each sends one row and is shut on a tenth of the nights. So may any loss if half of the field's batches or more were blank.
- A few real losses of small categories can pass if just one like them comes and goes, or closed once in a baseline of under eight batches.
- Where the volume is erratic, a category's share can nearly treble unnoticed, as from a steady 5% to 14%, if its own count is within the usual swing.
- Thousands of new categories pass, if each has only a row or so.
- With two fields in `groups`, half of their combinations can be missing, if each field's own counts are as usual.
- Only a number's values are compared within groups. So two regions can swap currencies, a text can be frozen in one, or a small one's amounts can all be blank. A category that only follows a busy region is called odd, with no word that the mix explains it.
- A field isn't frozen if even one row differs, as with "N/A" in 1,999 of 2,000.

**Numbers**
- Small or very skewed batches only show large shifts. A 30% rise in prices was found every time in 2,000 rows, half the time if the prices were very skewed, and seldom in 60 rows.
- A group with too little history, or under ten values, isn't checked by itself, so a real shift there can pass. A feed whose groups are always new, and have ten values or more, is never normal, so put such a field in `texts`.
- A number's spread isn't checked. Amounts that ran evenly from 1 to 99 can all be from 49 to 51, or 2% of them negative, or 4% of them 0.
- A wild single value that you accept may come again unnoticed while it's in the baseline.
- A typical size misses a change of tenfold or less, such as pounds for kilograms, which is left to the mean and the range. So is a change of sign, one to 0, one in under three quarters of the values, or one that's smaller than the middle half is wide, as with two currencies in equal parts of one group.
- One accepted batch at about the new size hides a change of typical size while it's in the baseline, even if it had a single value.
- With no `groups`, a shift's sentence says that there's too little history of its groups, though no history would help.
- Numbers are read to about 16 digits, so longer ones that differ may count as the same, and one as small as 1e-400 is 0. Put long ids in `texts` or the key.

**Repeats and copies**
- A partial overlap with an earlier batch passes, unless a whole group is a copy. One changed row is enough, and so is a change to the schema.
- A file passes if a spreadsheet has rounded one of its numbers, or respelled a cell that isn't compared by value, such as a date or an order's leading zeros. So does one with every key blanked, unless the key is also watched.
- A copy passes if its original was forgotten, rejected or never accepted, or is dated later. So does a second delivery under the same id, so don't load a batch twice just because it's normal. Once a feed stands still, a copy of any batch passes.
- Once a baseline batch has had a repeat, 10 more than usual are normally put down to chance. If their repeats were erratic, up to four times the greatest share may pass, which is a doubled file once that share is an eighth.
- Different rows match by chance in at most 1 of 2^64 comparisons, or about 1 in 10^19. A batch that only has sums as spelled takes two comparisons. Someone who set out to forge a match could do so.

## Known bugs
Damage that can pass:
- Fewer than five erratic categories can be missing, once a baseline night that had values lacked them too.
- A steady category can lose over nine tenths of its rows, if another is erratic.
- Wild or very large rows can hide a shift of tenfold or less, such as a rise of 50%. An uneven history of prices can hide that every amount but one is 0.
- In groups of under ten values, rises and falls cancel. So every price can change, and be called normal or a change of mix.

False alarms:
- A change of mix can be blamed on the values, if small groups with just two prices get busy.
- Each field adds its own. With 20 numbers, 5% of healthy nights were unusual, or 18% with 6 batches of history.
- A category with many rows that only comes on most nights can be said to have vanished on the others. One that comes on fewer than half can be called odd when it does.
