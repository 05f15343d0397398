import oddbatch { Profiler, Schema, profile_of }

const schema = Schema { categories: ["region"], texts: ["note"] }
const header: List<Text> = ["note", "unwatched", "region"]

test "rows, blanks and categories are counted" {
  profile = profile_of(schema, header, [
    ["late", "x", "north"],
    ["", "x", "south"],
    [" \t", "x", "north"],
    ["late", "x", ""],
    ["", "x", "North"],
  ])

  expect profile.rows == 5 and profile.fields.keys() == ["note", "region"]
  expect profile.fields["note"].blanks == 3 and profile.fields["note"].values == :texts
  expect profile.fields["region"].blanks == 1
  expect profile.fields["region"].values
    == :categories(Map.of_pairs([("North", 1), ("north", 2), ("south", 1)]))
}

test "a cell of any white space is blank, whatever its field's kind" {
  kind = each(Schema { groups: ["x"] }, Schema { numbers: ["x"] }, Schema { texts: ["x"] })
  cell: Text = each("", " \t\r\n", "\u{a0}", "\u{3000}", "\u{200b}", "\u{feff}")
  field = profile_of(kind, ["x"], [[cell], ["1"]]).fields["x"]
  expect field.blanks == 1 and field.sole_value == "1"
}

test "a header has to have each watched column once" {
  expect Profiler(schema, ["note"]) fails :missing_column("region")
  expect Profiler(schema, ["note", "region", "note"]) fails :repeated_column("note")
  expect Profiler(Schema { ..schema, texts: ["region"] }, header) fails :listed_twice("region")
  expect Profiler(schema, ["x", "note", "x", "region"]).profile().rows == 0
}

test "a row of the wrong width is refused, and isn't counted" {
  var profiler = Profiler(schema, header)
  expect profiler.add(["late", "north"]) fails :wrong_width(3, 2)
  expect profiler.profile() == profile_of(schema, header, [])
}

const priced = Schema { groups: ["region", "channel"], numbers: ["price"] }
const priced_header: List<Text> = ["region", "channel", "price"]

test "numbers are summarized as a whole, and for each combination of groups" {
  profile = profile_of(priced, priced_header, [
    ["north", "web", "10"],
    ["north", "shop", "1"],
    ["north", "web", "30"],
    ["south", "web", ""],
    [" ", "web", "-1"],
  ])

  :numbers(prices) = profile.fields["price"].values else panic("a price is a number")
  expect profile.fields["price"].blanks == 1
  expect prices.all is some(all)
    and (all.count, all.low, all.mean, all.high) == (4, -1.0, 10.0, 30.0)
  expect prices.grouped_by == ["channel", "region"]
  expect prices.groups.map((group, summary) => "{group.join("/")} {summary.count} {summary.mean}")
    == ["shop/north 1 1", "web/ 1 -1", "web/north 2 20"]
}

test "a row with a bad number is refused, and none of its cells is counted" {
  var profiler = Profiler(priced, priced_header)
  profiler.add(["north", "web", "10"])
  before = profiler.profile()
  expect profiler.add(["south", "web", "ten"]) fails :bad_number(2, "price")
  expect profiler.profile() == before
}

test "an error's row number doesn't count the rows that were refused" {
  var profiler = Profiler(priced, priced_header)
  profiler.add(["north", "web", "10"])
  expect profiler.add(["south", "web", "ten"]) fails :bad_number(2, "price")
  expect profiler.add(["south", "web", "\u{a0}10"]) fails :bad_number(2, "price")
}
