// Helpers that make batches and read reports, for the other tests.

import oddbatch { Batch, History, Options, Profile, Report, Schema, Shift, judge, profile_of }

pub type Rows = List<List<Text>>

pub fn batch_on(day: Int, take profile: Profile) -> Batch {
  Batch { id: "day {day}", time: Moment.epoch() + 24h * day, period: "any", profile }
}

pub fn history_of(past: [Profile]) -> History {
  var history = History()
  for day, profile in past { history.accept(batch_on(day, profile)) }
  history
}

pub fn judged(today: Profile, past: [Profile], options: Options = Options {}) -> Report {
  judge(history_of(past), batch_on(past.size, today), options)
}

// Judges each night after the first twelve against the `window` before it.
pub fn nightly_reports(nights: [Profile], window: Int) -> List<Report> {
  var reports = List<Report>()
  for day in 12..nights.size { reports.push(judged(nights[day], nights[day - window..day])) }
  reports
}

pub fn count_alarms(nights: [Profile], window: Int) -> Int {
  nightly_reports(nights, window).count(report => report.verdict != :normal)
}

pub fn sentences(report: Report) -> List<Text> { report.findings.map(finding => "{finding}") }

pub fn vanished(report: Report) -> List<Text> {
  report.findings.filter_map(finding => if finding is :vanished_category(found) {
    found.category
  } else {
    none
  })
}

pub fn shift_in(report: Report) -> Shift? {
  report.findings
    .filter_map(finding => if finding is :shifted_values(shift) { shift } else { none })
    .first()
}

// Profiles a batch that has a single column, given each of its values and how many rows have it.
pub fn column(schema: Schema, name: Text, counts: [(Text, Int)]) -> Profile {
  var rows = Rows()
  for (value, count) in counts { rows.grow_by(count, [value]) }
  profile_of(schema, [name], rows)
}
