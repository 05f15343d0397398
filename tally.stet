// Counts how often each label occurs.

pub type Tally { counts: Map<Text, Size> }
  claim every _, count in @counts { count > 0 }

pub fn Tally.new() -> Tally {
  claim every label: Text { result.count_of(label) == 0 }

  Tally { counts: Map() }
}

pub fn Tally.count_of(self, label: Str) -> Size { @counts.get(label) else 0 }

pub fn Tally.add(edit self, label: Str) {
  claim @count_of(label) == (old self).count_of(label) + 1
  claim every other: Text {
    other == label or @count_of(other) == (old self).count_of(other)
  }

  @counts.get_or_insert(label, 0) += 1
}

// Returns the counts in the order of their labels, which leaves no trace of the order of the rows.
pub fn Tally.sorted(self) -> Map<Text, Size> {
  claim every label: Text { (result.get(label) else 0) == @count_of(label) }
  claim every _, count in result { count > 0 }
  claim result.keys().strictly_sorted((first, second) => first < second)

  var sorted = Map<Text, Size>()
  labels = @counts.keys().sorted()
  for at, label in labels {
    invariant sorted.keys() == labels[..at]
    invariant every done, count in sorted { @counts.get(done) == count }

    sorted[label] = @counts[label]
  }

  sorted
}

// Returns the highest count, or 0 if there are no labels.
pub fn Tally.commonest(self) -> Size {
  claim every label: Text { @count_of(label) <= result }
  claim result == 0 or any label: Text { @count_of(label) == result }

  @counts.values().max() else 0
}

pub fn Tally.sole_label(self) -> Text? {
  claim every label: Text {
    (result == label)
      == (@count_of(label) > 0 and every other: Text { other == label or @count_of(other) == 0 })
  }

  if @counts.size == 1 { @counts.key_at(0) } else { none }
}
