import oddbatch { Batch, History, Profile }
import time

fn at(hour: Int) -> Moment { Moment.epoch() + 1h * hour }

fn batch(id: Str, hour: Int, period: Str = "any", rows: Size = 1) -> Batch {
  Batch { id, time: at(hour), period, profile: Profile { rows, fields: Map() } }
}

fn history_of(batches: [Batch]) -> History {
  var history = History()
  for each_batch in batches { history.accept(each_batch) }
  history
}

fn ids(history: History, judged: Batch, window: Size = 9) -> List<Text> {
  history.baseline(judged, window).map(past => past.id)
}

test "a baseline is the latest earlier batches of the same period" {
  history = history_of([
    batch("c", 3),
    batch("later", 9),
    batch("a", 1),
    batch("other period", 4, "holiday"),
    batch("b", 3),
  ])

  expect ids(history, batch("new", 5)) == ["a", "b", "c"]
  expect ids(history, batch("new", 5), window: 2) == ["b", "c"]
}

test "a batch isn't in its own baseline, even with another id or a later time" {
  history = history_of([batch("a", 1), batch("b", 2)])
  expect ids(history, each(batch("b", 2), batch("b again", 2), batch("b", 3))) == ["a"]
}

test "a rejection is final, and removes a batch that had been accepted" {
  var history = history_of([batch("a", 1), batch("b", 2)])
  history.reject("b")
  expect ids(history, batch("new", 5)) == ["a"]
  history.forget_before(at(4))
  expect ids(history, batch("new", 5)) == []
  expect history.accept(batch("b", 2)) fails :was_rejected("b")
}

test "a batch can be accepted twice, but its id can't be reused" {
  var history = history_of([batch("a", 1), batch("a", 1)])
  expect ids(history, batch("new", 5)) == ["a"]
  expect history.accept(batch("a", 1, rows: 2)) fails :id_in_use("a")
}

test "a daily batch's period is its day of the week" {
  date = time.Date.of(2027, 1, 8) else panic("that's a date")
  expect Batch.daily("a", date, Profile { rows: 0, fields: Map() }).period == "Friday"
}

test "daily batches are comparable just when they're whole weeks apart" {
  first = time.Date.of(2027, 1, 8) else panic("that's a date")
  days = List.filled_by(
    15,
    day => Batch.daily("{day}", first.plus_days(day) else panic("that's a date"), Profile {
      rows: 0,
      fields: Map(),
    }),
  )
  (earlier, later) = (each(0..7), each(7..15))
  expect ids(history_of([days[earlier]]), days[later]).is_empty() == ((later - earlier) % 7 != 0)
}

type Few = Int where 0 <= it <= 4
type Step = accept(id: Few, hour: Few, is_holiday: Bool) | reject(Few) | forget_before(Few)

test "baselines agree with a plain list" (steps: List<Step>, window: Few) {
  var history = History(), kept = List<Batch>(), rejected = List<Text>()
  for step in steps {
    match step {
      :accept(id, hour, is_holiday) => {
        new = batch("{id}", hour, if is_holiday { "holiday" } else { "any" })
        if rejected.has(new.id) or kept.any(past => past.id == new.id and past != new) {
          expect history.accept(new) fails _
        } else {
          history.accept(new)
          kept.push_unique(new)
        }
      }
      :reject(id) => {
        history.reject("{id}")
        rejected.push("{id}")
      }
      :forget_before(hour) => {
        history.forget_before(at(hour))
        kept.retain(past => past.time >= at(hour))
      }
    }

    var expected = List<Text>()
    for hour in 0..3 {
      for id in ["0", "1", "3", "4"] {
        if kept.has(batch(id, hour)) and not rejected.has(id) { expected.push(id) }
      }
    }

    expect ids(history, batch("2", 3), window) == expected.last_items(window)
  }
}
