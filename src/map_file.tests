const sample = `
  {
    "map": {"width": 800, "height": 600}, "widths": [320, 800],
    "places": [{"name": "Port Ellen", "x": 10.5, "y": 600, "width": 61.2, "height": 14,
      "short_forms": [{"text": "Pt. Ellen", "width": 48, "height": 14}], "priority": 3}],
    "keep_clear": [{"name": "Spill", "x": -5, "y": 20, "width": 30, "height": 40}]
  }
  `

// What's wrong with the sample after this change to it.
fn mistake_with(before: Str, after: Str) -> Text {
  _ = read(sample.replace(before, after)) catch e { return e.message }
  "no mistake"
}

test "a file is read, with defaults for what it leaves out" {
  file = read(sample)
  expect file.widths == [320, 800] and file.gap == 2
  expect file.places[0].short_forms[0].text == "Pt. Ellen"
  expect file.places[0].marker_radius == 3 and not file.places[0].essential
}

test "a misspelled field is refused, since it may be what makes a place essential" {
  expect mistake_with(`"priority": 3`, `"esential": true`)
    == `"places[0]": line 4: esential isn't allowed here. Did you mean essential?`
}

test "a mistake says where it is" {
  expect mistake_with("61.2", "0") == `"places[0].width": must be above 0, and at most 1000000`
  expect mistake_with("Port Ellen", " ") == `"places[0].name": can't be blank`
  expect mistake_with("[320, 800]", "[]") == `"widths": needs at least one width`
  expect mistake_with("[320, 800]", "[0]") == `"widths[0]": must be 1 to 1000000`
  expect mistake_with("[320, 800]", "[320 800]")
    == "must be JSON, but has a syntax error at line 2, column 56"
  expect mistake_with("[320, 800]", "[320, 320]") == "the width 320 is listed twice"
  expect mistake_with("10.5", "800.5") == "places[0] (Port Ellen) is outside the map"
  expect mistake_with("-5", `-5, "corner": "top_left"`)
    == "keep_clear[0] (Spill) is outside the map"
  expect mistake_with("-5", "-30") == "keep_clear[0] (Spill) is outside the map"
  expect mistake_with(`"height": 600`, `"height": 1`)
    == "at width 320, the map isn't 1 to 1000000 pixels tall"
}

fn mistake_in(overrides: Str) -> Text { mistake_with(`"priority": 3`, `"overrides": ` + overrides) }

test "an override's widths are the map's, and each is given once" {
  (overrides, mistake) = each(
    (`[{"widths": []}]`, "has an override whose widths are empty"),
    (`[{"widths": [320, 321]}]`, "overrides the width 321, which the map doesn't list"),
    (`[{"widths": [0]}]`, "overrides the width 0, which the map doesn't list"),
    (`[{"widths": [320, 320]}]`, "overrides the width 320 twice"),
    (`[{"widths": [320, 800]}, {}, {"widths": [800]}]`, "overrides the width 800 twice"),
    (`[{}, {"widths": [800]}, {"hide": true}]`, "has more than one override without widths"),
  )
  expect mistake_in(overrides) == "places[0] (Port Ellen) {mistake}"
}

test "an essential place can't be hidden, even by an entry that applies nowhere" {
  fields = `"essential": true, "overrides": [{"widths": [320, 800]}, {"hide": true}]`
  expect mistake_with(`"priority": 3`, fields)
    == "places[0] (Port Ellen) is essential, so it can't be hidden"
  expect mistake_with(`"priority": 3`, fields.replace("true}", "false}")) == "no mistake"
}

test "an override's form is one of the place's" {
  expect mistake_in(each(`[{"form": 0}]`, `[{"form": 1, "hide": false}]`)) == "no mistake"
  expect mistake_in(`[{"form": 2}]`) == "places[0] (Port Ellen) has no form 2, since its last is 1"
  expect mistake_in(`[{"form": -1}]`) == `"places[0].overrides[0].form": can't be negative`
}

test "an entry that hides a place can't also say how to show it" {
  expect mistake_in(
    `[{"hide": true, ` + each(`"form": 0`, `"side": "left"`, `"pin": {"x": 5, "y": 0}`) + "}]"
  ) == "places[0] (Port Ellen) can't be hidden and also given a form, a side or a pin"
}

test "a pin has no side, and is within 1,000,000 pixels" {
  expect mistake_in(`[{"pin": {"x": 1000000, "y": -1000000}, "form": 1}]`) == "no mistake"
  expect mistake_in(`[{"pin": {"y": 0, "x": ` + each("1000001", "-1000001") + "}}]")
    == `"places[0].overrides[0].pin.x": must be -1000000 to 1000000`
  expect mistake_in(`[{"pin": {"x": 5, "y": 0}, "side": "right"}]`)
    == "places[0] (Port Ellen) can't have both a pin and a side"
}

test "a malformed override is refused, and says where it is" {
  entry = each(
    `{"pin": {"x": 1.5, "y": 0}}`,
    `{"pin": {"x": 1}}`,
    `{"pin": {"x": 1, "y": 0, "z": 0}}`,
    `{"side": "top"}`,
    `{"form": "1"}`,
    `{"hide": 1}`,
    `{"widths": 320}`,
    `{"width": [320]}`,
  )
  expect mistake_in("[{entry}]").starts_with(`"places[0].overrides[0]`)
}

test "an entry without widths applies wherever no other does, and isn't merged with them" {
  overrides = each(`[{"hide": true}, {"widths": [800]}]`, `[{"widths": [800]}, {"hide": true}]`)
  file = read(sample.replace(`"priority": 3`, `"overrides": ` + overrides))
  expect file.places[0].override_at(320).hide and not file.places[0].override_at(800).hide
}

fn mistake_in_hide_below(value: Str) -> Text {
  mistake_with(`"places"`, `"hide_below": ` + value + `, "places"`)
}

test "a width in hide_below is one of the map's" {
  width = each(321, 0, -320, 1_000_001)
  expect mistake_in_hide_below(`[{"priority": 1, "width": ` + "{width}}]")
    == "hide_below has the width {width}, which the map doesn't list"
}

test "a width in hide_below is given once" {
  entries = `{"width": 800, "priority": 1}, {"width": 320, "priority": 1}`
  expect mistake_in_hide_below("[{entries}]") == "no mistake"
  expect mistake_in_hide_below("[{entries}, " + `{"width": 800, "priority": 2}]`)
    == "hide_below has the width 800 twice"
}

test "hide_below takes any priority that a place may have" {
  priority = each(Int.min_value(), -1, 0, Int.max_value())
  expect mistake_in_hide_below(`[{"width": 320, "priority": ` + "{priority}}]") == "no mistake"
}

test "a malformed hide_below is refused, and says where it is" {
  value = each(
    `[{"width": 320}]`,
    `[{"priority": 1}]`,
    `[{"width": 320, "priority": 1, "hide": true}]`,
    `[{"width": 320, "priority": 1.5}]`,
    `[{"width": 320, "priority": "1"}]`,
    `[{"width": 320, "priority": null}]`,
    `[{"width": 320, "priority": 9223372036854775808}]`,
    `[{"width": 320.5, "priority": 1}]`,
    `[{"width": [320], "priority": 1}]`,
    `{"width": 320, "priority": 1}`,
    `[320]`,
  )
  expect mistake_in_hide_below(value).starts_with(`"hide_below`)
}

test "a damaged file is read or refused, and nothing else" (position: u16, new_byte: u8?) {
  var source = copy sample.bytes
  index = Int(position) % source.size
  if new_byte is some(byte) { source[index] = byte } else { source.truncate(index) }
  _ = read(source) catch Mistake { .. } { return }
}
