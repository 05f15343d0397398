import oddbatch { Profiler, Schema, profile_of }

const schema = Schema { categories: ["region"], texts: ["note"] }
const header: List<Text> = ["note", "unwatched", "region"]

test "rows, blanks and categories are counted" {
  profile = profile_of(schema, header, [
    ["late", "x", "north"],
    ["", "x", "south"],
    [" \t", "x", "north"],
    ["late", "x", ""],
    ["", "x", "North"],
  ])

  expect profile.rows == 5 and profile.fields.keys() == ["note", "region"]
  expect profile.fields["note"].blanks == 3 and profile.fields["note"].values == :texts
  expect profile.fields["region"].blanks == 1
  expect profile.fields["region"].values
    == :categories(Map.of_pairs([("North", 1), ("north", 2), ("south", 1)]))
}

test "a header has to have each watched column once" {
  expect Profiler(schema, ["note"]) fails :missing_column("region")
  expect Profiler(schema, ["note", "region", "note"]) fails :repeated_column("note")
  expect Profiler(Schema { ..schema, texts: ["region"] }, header) fails :listed_twice("region")
  expect Profiler(schema, ["x", "note", "x", "region"]).profile().rows == 0
}

test "a row of the wrong width is refused, and isn't counted" {
  var profiler = Profiler(schema, header)
  expect profiler.add(["late", "north"]) fails :wrong_width(3, 2)
  expect profiler.profile() == profile_of(schema, header, [])
}
