import ./fixtures { small_plan }

// Returns why the small plan is refused once some of its text is replaced.
fn mistake(text: Str, replacement: Str) -> Text {
  expect small_plan.contains(text)
  _ = parse(small_plan.replace(text, replacement)) catch e { return e.reason }
  "accepted"
}

test "stations are read in order" {
  stations = parse(small_plan).stations
  expect stations.map(station => station.name) == ["Wiring", "Glass", "Trim"]
  expect stations[1] == Station { name: "Glass", worker: "Raúl", length: 7.5, fixed_tools: [] }
}

test "a mistake in a station is named" {
  expect mistake("Glass", "Trim") == `two stations are named "Trim"`
  expect mistake(`"length_m": 6`, `"length_m": 0`)
    == `line 6: "stations[2].length_m": must be 0.01 to 10000`
  expect mistake("fixed_tools", "fixed_tool").contains("line 4: fixed_tool isn't allowed here")
  expect mistake("Raúl", `Ra\fl`).ends_with("can't be blank, or have a control character")
  expect mistake(`"Ana",`, `"Ana"`).contains("line 4")
}
