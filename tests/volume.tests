import oddbatch { Options, Profile, Report, judge }
import ./feeds { batch_on, history_of, judged, sentences }

fn sized(rows: Size) -> Profile { Profile { rows, fields: Map() } }

fn volume(rows: Size, past: [Size]) -> Report { judged(sized(rows), past.map(sized)) }

const about_1000: List<Size> = [980, 1010, 1000, 1030, 990, 1000]

test "a halved or a doubled batch is unusual, and an ordinary one isn't" {
  expect volume(1040, about_1000).verdict == :normal
  expect volume(each(500, 2000), about_1000).verdict == :unusual
  expect sentences(volume(501, about_1000))
    == ["the batch has 501 rows, where 849 to 1164 is usual"]
}

test "one wild batch in the baseline doesn't hide another" {
  expect volume(500, about_1000 + [each(0, 500, 90_000)]).verdict == :unusual
}

test "an erratic feed can't lose nearly everything unnoticed" {
  erratic: List<Size> = [800, 1200, 1000, 850, 1150, 1000]
  expect volume(600, erratic).verdict == :normal
  expect volume(10, erratic).verdict == :unusual
}

test "an empty batch is unusual, unless that's how the feed is" {
  expect volume(0, [1, 3, 2, 1, 900, 2]).verdict == :unusual
  expect volume(0, [0, 3, 0, 1, 0, 2]).verdict == :normal
}

test "with too little history the answer is undecided, however odd the batch is" {
  report = volume(each(0, 1000, 1_000_000), about_1000[..each(0..6)])
  expect report.verdict == :undecided and report.findings.is_empty()
}

test "neither the batch itself nor a rejected one makes up the numbers" {
  var history = history_of(about_1000.map(sized))
  expect judge(history, batch_on(5, sized(1000))).verdict == :undecided
  expect judge(history, batch_on(6, sized(1000))).verdict == :normal
  history.reject("day 2")
  expect judge(history, batch_on(6, sized(1000))).verdict == :undecided
}

test "the baseline follows a change that's been accepted" {
  past = (about_1000 + [2000, 2020, 1990]).map(sized)
  report = judged(sized(2010), past, Options { window: 4, min_history: 3 })
  expect report.verdict == :normal and report.baseline == ["day 5", "day 6", "day 7", "day 8"]
  expect judged(sized(2010), past).verdict == :unusual
}

test "a baseline has the latest twelve batches" {
  expect volume(1000, [1000; 14]).baseline == List.filled_by(12, at => "day {at + 2}")
}
