# oddbatch
A Stet package that compares a batch of records with earlier batches. A nightly feed can pass every field check while half of its regions are missing, and this says so:

    the batch has 1062 rows, where 1684 to 2450 is usual
    region "south" has vanished: it was in 6 of 6 earlier batches, typically in 522.5 of their rows
    region "west" has vanished: it was in 6 of 6 earlier batches, typically in 501 of their rows
    amount averages 30.23 in 1062 rows, where 44.79 to 54.65 is usual: it only appears to have shifted, because the mix of groups changed

## Using it
Add it to your program with `stet add PATH/TO/THIS/FOLDER local/oddbatch`. It reads no files and no clock, so you pass it the rows and keep its history.

```stet
import json
import time
import local/oddbatch { Batch, History, Schema, judge, profile_of }

const schema = Schema { groups: ["region"], numbers: ["amount"], texts: ["order"] }

fn check_night(edit history: History, date: time.Date, rows: [List<Text>]) {
  profile = profile_of(schema, ["order", "region", "amount"], rows)
  batch = Batch.daily("sales-{date}", date, profile)
  report = judge(history, batch)
  Console.print("{date} is {report.verdict.name}")
  for finding in report.findings { Console.print("  {finding}") }

  match report.verdict {
    :normal => history.accept(batch)
    :undecided => history.accept(batch)  // Only if you know that it's good.
    :unusual => {}  // Have someone look, and then accept or reject it.
  }
}

fn main() {
  var history = History()
  for week in 0..7 {
    date = time.Date.of(2026, 1, 5)?.plus_days(7 * week) else panic("that's a date")
    var rows: List<List<Text>> = [["1", "north", "20"], ["2", "south", "60"]]
    if week == 6 { rows.truncate(1) }
    check_night(edit history, date, rows)
  }

  saved = json.encode(history)  // Keep this between runs.
  history = json.decode<History>(saved)
}
```

demo/main.stet is a longer example, which reads CSV a row at a time with a `Profiler`. Build it with `stet build demo/main.stet -o tmp/demo`, and run tmp/demo.

| Call | What it does |
|-|-|
| `Schema { groups, categories, numbers, texts }` | Names the columns to watch. `groups` are categories that also divide the rows, for explaining a shift. Ids, timestamps and anything else that always moves on belong in `texts`. |
| `profile_of(schema, header, rows)` | Reduces a batch to a profile. So does `Profiler(schema, header)`, with `add(row)` and `profile()`. |
| `Batch { id, time, period, profile }` | Batches with the same `period` are comparable. It's any label, such as "month end". `Batch.daily` uses the day of the week. |
| `judge(history, batch, options)` | Returns a `Report`, with a `verdict`, its `findings`, the fields left `unjudged` and the ids of the `baseline`. A report can be written as JSON. |
| `history.accept(batch)` | Lets a batch into later baselines. Accept only good ones, since they define what's usual. |
| `history.reject(id)` | Keeps a batch out for good, even if it had been accepted. |
| `history.forget_before(moment)` | Drops old profiles. |

A verdict is `unusual` if there's any finding. Otherwise it's `undecided` if the batch or one of its fields has too little history, and `normal` if not.

| Finding | Meaning |
|-|-|
| `odd_volume` | The batch has too many rows or too few. |
| `odd_blanks` | A field is blank too often or too seldom. |
| `vanished_category` | A dependable category has no rows. |
| `odd_category` | A category, perhaps a new one, has too many rows or too few. |
| `frozen_field` | A field that usually varies has one value throughout. |
| `shifted_values` | A number's mean has moved, overall or within groups. Its `cause` is `within_groups`, `mix`, `both`, or `unknown` if the groups have too little history to tell, or if the mix changed and the values may have shifted too. It also says how much of the change is due to each. |
| `odd_range` | A number has a value far beyond any in the baseline. |

## What's surprising
The baseline is the latest 12 accepted batches that came earlier and have the same period, and it needs at least 6. A measure is surprising if it's more than 5 typical deviations from the baseline's median, and has moved by more than a tenth of the usual count, or for a mean, a tenth of the values' standard deviation. Those four numbers are the `Options`: `window`, `min_history`, `threshold` and `min_change`. The typical deviation is the scaled median absolute deviation, and is raised where a short or quiet baseline would understate chance. NOTES.md has the finer rules.

A field's regular categories are those that were in every baseline batch that it's compared with. However few rows they usually have, each one that a batch lacks has vanished if it lacks many. That means all of these:
- at least five;
- at least a quarter of the regular categories;
- more than twice as many as any one of those batches lacked, of the categories that all of the others had.

A smaller loss of rare categories may pass as chance.

A noisy history can hide a real shift within groups. So the cause of a shift is the mix alone only if the part within groups is at most a quarter of the part from the mix, ignoring signs. If it's more than that, but is neither a surprise nor the larger part, the cause is unknown.

On simulated noisy feeds, up to 3% of healthy nights raised an alarm with 6 batches of history, and under 1% with 12. A feed of 200 rows scattered over 50 stores had about 1% with either, and 5 to 6% if its volume also swung by 30% from night to night. Small or very skewed batches only show large shifts: a 30% rise in prices was found every time in 2,000 rows, half the time if the prices were very skewed, and seldom in 60 rows.

A million rows of four fields take about 2 seconds to profile. A profiler holds each number and each distinct text in memory, while a profile only keeps an entry for each category and group.

## What's proved
- A batch is never in its own baseline, which has only earlier, accepted batches of the same period.
- A rejected batch is in no baseline, can't be accepted afterward, and is never forgotten.
- With fewer comparable batches than `min_history`, the answer is undecided. A batch isn't normal if a field was left unjudged. Which fields those are is only tested.
- The counts of rows, blanks and categories from `profile_of` are those of the rows that it was given, and each count that a finding gives of the batch's rows is taken exactly from its profile.
- A shift's cause is never `mix` if its finding's part within groups is more than a quarter of its part from the mix. Working out those parts, and the wording of the sentence, are only tested.

Reading a saved history checks that no batch is both accepted and rejected, and that each profile's counts add up.

## What's only tested
- That row order never changes a profile or a report, by shuffling generated batches.
- That a profile has every field of the schema, how many numbers it counts in all and by group, that a frozen field has just one value, and how many earlier batches had a vanished category. Findings are compared with recounts of generated rows.
- That a batch that has lost many regular categories is unusual and names each one, against a plain model on generated feeds.
- That the baseline is the latest of the comparable batches, against a plain list.
- Everything statistical: what counts as surprising, and which cause a shift has, apart from that limit. These are tested on examples, generated batches and simulated feeds.
