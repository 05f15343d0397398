// Helpers that make batches for the other tests.

import json
import oddbatch { Batch, History, Options, Profile, Report, Schema, judge, profile_of }

pub type Rows = List<List<Text>>

pub fn batch_on(day: Int, take profile: Profile) -> Batch {
  Batch { id: "day {day}", time: Moment.epoch() + 24h * day, period: "any", profile }
}

pub fn history_of(past: [Profile]) -> History {
  var history = History()
  for day, profile in past { history.accept(batch_on(day, profile)) }
  history
}

pub fn judged(today: Profile, past: [Profile], options: Options = Options {}) -> Report {
  judge(history_of(past), batch_on(past.size, today), options)
}

pub fn sentences(report: Report) -> List<Text> { report.findings.map(finding => "{finding}") }

// Profiles a batch that has a single column, given each of its values and how many rows have it.
pub fn column(schema: Schema, name: Text, counts: [(Text, Int)]) -> Profile {
  var rows = Rows()
  for (value, count) in counts { rows.grow_by(count, [value]) }
  profile_of(schema, [name], rows)
}

// What a release that didn't keep magnitudes would have saved.
pub fn saved_without_magnitudes(history: History) -> Text {
  pieces = json.encode(history).split_text(`,"magnitudes":`).list()
  pieces[0]
    + pieces[1..].map(piece => piece.cut('}').1 else panic("they end with a brace")).join("")
}
