// Compares what's said of repeats and copies with a slow model, which keeps every row.

import oddbatch { Batch, Finding, History, Options, Schema, judge, profile_of }
import random
import ./feeds { Rows }

const header: List<Text> = ["order", "region", "note", "amount"]
const options = Options { window: 5, min_history: 3 }

const schemas: List<Schema> = [
  Schema { groups: ["region"], numbers: ["amount"], texts: ["note"], key: ["order"] },
  Schema { groups: ["region"], numbers: ["amount"], key: ["amount", "order"] },
  Schema { groups: ["region"], texts: ["amount", "note"], key: ["order"] },
  Schema { groups: ["region"], texts: ["note"], key: ["order"] },
  Schema { groups: ["region"], categories: ["note"], key: ["order"] },
  Schema { groups: ["region"], texts: ["note"], key: ["note", "order"] },
  Schema { groups: ["region"], texts: ["note"] },
]

// Each list has the spellings of one value.
const amounts: List<List<Text>> = [
  ["19.5", "19.50", " +1.95e1"],
  ["19.51", "019.510", "1951e-2 "],
  ["0", "-0", "0.00"],
  ["", "", ""],
]

data Night { id: Text, day: Int, period: Text, schema: Schema, rows: Rows }

// A region's rows come in a few editions, so that nights often share them.
fn region_rows(region: Str, edition: Int, has_repeats: Bool) -> Rows {
  var rng = random.new(edition)
  List.filled_by([10, 12, 9, 0, 11, 10][edition % 6], at => {
    order = if has_repeats { rng.below(9) } else { at }
    name: Text = if order == 0 { "" } else { "{region}{edition} {order}" }
    [name, region, ["", "x"][rng.below(2)], amounts[rng.below(amounts.size)][0]]
  })
}

fn spellings_of(amount: Text) -> List<Text> {
  amounts.first_where(spellings => spellings.has(amount)) else panic("that's an amount")
}

fn any_night(
  edit rng: random.Rng,
  id: Text,
  day: Int,
  editions: Int,
  repeat_rate: F64,
  usual_schema: Int,
) -> Night {
  has_repeats = rng.chance(repeat_rate)
  var rows = region_rows("a", rng.below(editions), has_repeats)
    + region_rows("b", rng.below(editions), has_repeats)
  rng.shuffle(edit rows)
  if rng.chance(0.5) {
    for edit row in rows { row[3] = spellings_of(row[3])[rng.below(3)] }
  }

  if not rows.is_empty() and rng.chance(0.1) { rows[0][3] = amounts[rng.below(amounts.size)][1] }
  schema = schemas[if rng.chance(0.8) { usual_schema } else { rng.below(schemas.size) }]
  Night { id, day, period: if rng.chance(0.8) { "usual" } else { "other" }, schema, rows }
}

// The columns are in either order, and blanks are spelled in either way.
fn batch_of(night: Night, is_flipped: Bool) -> Batch {
  profile = if is_flipped {
    rows: Rows =
      night.rows.map(row => row.reversed().map(cell => if cell == "" { " " } else { cell }))
    profile_of(night.schema, header.reversed(), rows)
  } else {
    profile_of(night.schema, header, night.rows)
  }

  Batch { id: night.id, time: Moment.epoch() + 24h * night.day, period: night.period, profile }
}

fn keys_of(night: Night) -> Rows {
  night.rows
    .map(row => night.schema.key.map(name => row[header.find(name) else panic("that's a column")]))
    .filter(key => key.any(cell => cell != ""))
}

fn count_repeats(night: Night) -> Int { keys_of(night).size - Set.of(keys_of(night)).size }

// With no region, that's all of the night's rows.
fn rows_in(night: Night, region: Text?) -> Rows {
  night.rows
    .filter(row => region is none or region == row[1])
    .map(row => List.filled_by(header.size, at => compared_cell(row[at], header[at], night.schema)))
    .sorted()
}

fn compared_cell(cell: Text, name: Text, schema: Schema) -> Text {
  if (schema.key + schema.groups + schema.categories + schema.texts).has(name) { return cell }
  if schema.numbers.has(name) { spellings_of(cell)[0] } else { "unwatched" }
}

fn is_copy(night: Night, other: Night, region: Text?) -> Bool {
  not night.schema.key.is_empty()
    and night.schema == other.schema
    and rows_in(night, region).size >= (if region is none { 1 } else { 10 })
    and rows_in(night, region) == rows_in(other, region)
}

fn copies_in(tonight: Night, accepted: [Night], baseline: [Night]) -> List<Text> {
  var found = List<Text>()
  regions: List<Text?> = [none, "a", "b"]
  for region in regions {
    original = accepted
        .filter(other => other.id != tonight.id and other.day <= tonight.day)
        .filter(other => is_copy(tonight, other, region))
        .sorted_by(other => (other.day, other.id[..]))
        .pop()
      else continue
    stood_still = baseline.count(then => {
      accepted.any(other => other.day < then.day and is_copy(then, other, region))
    })

    if stood_still < 2 {
      found.push("{region else "all"} {rows_in(tonight, region).size} {original.id}")
    }

    if region is none { break }
  }

  found
}

fn copy_text(finding: Finding) -> Text? {
  match finding {
    :copied_batch(found) => "all {found.rows} {found.original}"
    :copied_group(found) => "{found.group[0]} {found.rows} {found.original}"
    else => none
  }
}

fn check_repeats(findings: [Finding], tonight: Night, compared: [Night]) {
  keys = keys_of(tonight)
  recurring = Set.of(keys)
    .keys()
    .map(key => (-keys.count(other => other == key), key))
    .filter(((negated_rows, _)) => negated_rows < -1)
    .sorted()
  found_all =
    findings.filter_map(finding => if finding is :repeated_keys(found) { found } else { none })
  if compared.all(then => count_repeats(then) == 0) {
    expect found_all.size == min(count_repeats(tonight), 1)
  }

  for found in found_all {
    expect (found.repeats, found.rows) == (count_repeats(tonight), tonight.rows.size)
    expect found.recurring == recurring.size and F64(found.repeats) > found.usual.high
    expect found.commonest.map(each => (-each.rows, each.key)) == recurring.first_items(3)
  }
}

test "repeats and copies are what comparing the rows gives, and a key changes nothing else" (
  seed: Int,
) {
  set_time_limit(120s)
  var rng = random.new(seed), history = History(), accepted = List<Night>()
  (editions, repeat_rate) = (rng.between(2, 12), [0.0, 0.2][rng.below(2)])
  usual_schema = rng.below(4)
  for at in 0..14 {
    night = any_night(edit rng, "n{at}", rng.below(12), editions, repeat_rate, usual_schema)
    history.accept(batch_of(night, rng.chance(0.5)))
    if rng.chance(0.1) { history.reject(night.id) } else { accepted.push(night) }
  }

  for _ in 0..4 {
    tonight =
      any_night(edit rng, "n{rng.below(28)}", rng.between(6, 12), editions, 0.3, usual_schema)
    is_flipped = rng.chance(0.5)
    report = judge(history, batch_of(tonight, is_flipped), options)
    keyless = Night { ..tonight, schema: Schema { ..tonight.schema, key: [] } }
    before = judge(history, batch_of(keyless, is_flipped), options)
    expect report.findings.first_items(before.findings.size) == before.findings
    added = report.findings[before.findings.size..]

    baseline = accepted.filter(then => before.baseline.has(then.id))
    compared =
      baseline.filter(then => not then.rows.is_empty() and then.schema.key == tonight.schema.key)
    if tonight.rows.is_empty() or tonight.schema.key.is_empty() {
      expect report == before
    } else if compared.size < options.min_history {
      expect added.is_empty() and report.verdict != :normal
      expect Set.of(report.unjudged) == Set.of(before.unjudged + tonight.schema.key)
    } else {
      expect report.unjudged == before.unjudged
      expect added.filter_map(copy_text) == copies_in(tonight, accepted, baseline)
      check_repeats(added, tonight, compared)
    }
  }
}
