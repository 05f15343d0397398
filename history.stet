// Remembers which batches were accepted and rejected, and chooses the baseline for another.

import json { Json }
import time
import ./old_profiles { is_form_of }
import ./profile { Profile }
import ./rules

// `id` names one delivery, and `time` is the moment that it covers. Batches are comparable if they
// have the same `period`, which can be any label, such as "weekday", "month end" or "14:00".
pub data Batch { id: Text, time: Moment, period: Text, profile: Profile }

const weekdays: List<Text> = [
  "Monday", "Tuesday", "Wednesday", "Thursday", "Friday", "Saturday", "Sunday",
]

// Makes a batch that's comparable with those from the same day of the week.
pub fn Batch.daily(id: Str, date: time.Date, take profile: Profile) -> Batch {
  Batch { id, time: date.start_of_day(), period: weekdays[date.weekday() - 1], profile }
}

pub type History { accepted: Map<Text, Batch>, rejected: Set<Text> }
  claim every id, batch in @accepted { batch.id == id }, "must list each batch under its own id"
  claim every id, _ in @accepted { not @rejected.has(id) }, "can't accept a rejected batch"
  // A rejection is final, whatever methods are added later.
  claim every method {
    every id in (old self).rejected { @rejected.has(id) }
  }

pub History is Json { is_saved = true }

pub type AcceptError = was_rejected(Text) | id_in_use(Text)

pub AcceptError is Shown {
  fn text(self) -> Text {
    match self {
      :was_rejected(id) => "batch {id} was rejected, so a corrected one needs a new id"
      :id_in_use(id) => "a different batch has already been accepted as {id}"
    }
  }
}

pub fn History.new() -> History {
  claim every id: Text { not result.is_accepted(id) and not result.is_rejected(id) }

  History { accepted: Map(), rejected: Set() }
}

pub fn History.is_accepted(self, id: Str) -> Bool { @accepted.has(id) }
pub fn History.is_rejected(self, id: Str) -> Bool { @rejected.has(id) }

// Lets a batch into the baselines of later ones. Accepting the same batch again changes nothing, so
// a job can be run twice.
pub fn History.accept(edit self, take batch: Batch) fails AcceptError {
  claim if (old self).is_rejected(old batch.id) {
    fails
  } else if not (old self).is_accepted(old batch.id) {
    succeeds
  }

  claim if succeeds { @is_accepted(old batch.id) } else { identical(self, old self) }
  claim identical(@rejected, old @rejected)

  // The batch is kept as it was given, and no batch that was already there changes.
  claim if (old @accepted).get(old batch.id) is some(earlier) {
    succeeds == rules.is_same_batch(earlier, old batch) and identical(self, old self)
  } else if succeeds {
    identical(@accepted.get(old batch.id), some(old batch))
  }

  claim every other: Text {
    other == old batch.id or identical(@accepted.get(other), (old @accepted).get(other))
  }

  if @rejected.has(batch.id) { fail :was_rejected(batch.id) }
  if @accepted.get(batch.id) is some(earlier) {
    if not is_same_batch(earlier, batch) { fail :id_in_use(batch.id) }
    return
  }

  id = copy batch.id
  @accepted[id] = batch
}

// An earlier release may have profiled either one.
fn is_same_batch(first: Batch, second: Batch) -> Bool {
  claim result == rules.is_same_batch(first, second)

  first.id == second.id
    and first.time == second.time
    and first.period == second.period
    and (is_form_of(first.profile, second.profile) or is_form_of(second.profile, first.profile))
}

// Keeps a batch out of every baseline from now on, even if it had been accepted.
pub fn History.reject(edit self, id: Str) {
  claim @is_rejected(id) and not @is_accepted(id)
  claim every other: Text {
    other == id
      or (@is_rejected(other) == (old self).is_rejected(other)
        and identical(@accepted.get(other), (old @accepted).get(other)))
  }

  @accepted.retain((other, _) => other != id)
  @rejected.add(id)
}

// Drops the accepted batches from before a moment, to save space. Rejections are never forgotten.
pub fn History.forget_before(edit self, moment: Moment) {
  claim identical(@rejected, old @rejected)
  claim every id: Text {
    if (old @accepted).get(id) is some(batch) and batch.time >= moment {
      identical(@accepted.get(id), some(batch))
    } else {
      not @is_accepted(id)
    }
  }

  @accepted.retain((_, batch) => batch.time >= moment)
}

// Returns the latest accepted batches from the same period that came before this one, oldest
// first. There are at most `window` of them.
pub fn History.baseline(self, batch: Batch, window: Size) -> List<read Batch> {
  from self
  claim every past in result { past.id != batch.id and past.time < batch.time }
  claim every past in result { @is_accepted(past.id) and not @is_rejected(past.id) }
  claim every past in result { past.period == batch.period }
  claim result.size == min(window, @count_comparable(batch))
  claim every past in result {
    @accepted.get(past.id) is some(kept) and identical(kept, past)
  }

  // No batch is counted twice, and any comparable one that's left out is older than all of these.
  claim every at in 1..result.size { precedes(result[at - 1], result[at]) }
  claim every id, other in @accepted {
    if id != batch.id and other.period == batch.period and other.time < batch.time {
      (any past in result { past.id == id }) or every past in result { precedes(other, past) }
    }
  }

  var comparable = List<read Batch>()
  for _, past in @accepted {
    invariant comparable.all_distinct(each => each.id)
    invariant every each in comparable { not _rest.has(each.id) }
    invariant every id, other in @accepted {
      if can_judge(other, batch) and not _rest.has(id) {
        any each in comparable { each.id == id }
      }
    }

    if can_judge(past, batch) { comparable.push(past) }
  }

  // The id settles ties, so the order in which batches were accepted makes no difference.
  comparable.sort_by(past => (past.time, past.id[..]))

  copy comparable.last_items(window)
}

// Returns every accepted batch, latest first. Of those at one time, the last by id comes first.
internal fn History.latest_first(self) -> List<read Batch> {
  from self
  claim every batch in result { @is_accepted(batch.id) and not @is_rejected(batch.id) }
  claim every batch in result {
    @accepted.get(batch.id) is some(kept) and identical(kept, batch)
  }

  claim every id, _ in @accepted {
    any batch in result { batch.id == id }
  }

  claim result.sorted((first, second) => precedes(second, first))

  var batches = List<read Batch>()
  for _, batch in @accepted { batches.push(batch) }
  batches.sort_by(batch => (batch.time, batch.id[..]))
  batches.reverse()
  batches
}

fn can_judge(past: Batch, batch: Batch) -> Bool {
  past.id != batch.id and past.time < batch.time and past.period == batch.period
}

pub spec fn History.count_comparable(self, batch: Batch) -> Int {
  @accepted.count(
    (id, past) => id != batch.id and past.period == batch.period and past.time < batch.time
  )
}

internal spec fn precedes(first: Batch, second: Batch) -> Bool {
  first.time < second.time or (first.time == second.time and first.id < second.id)
}
