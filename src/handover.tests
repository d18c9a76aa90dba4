// Hands work over by its keys, and reads the result off the screen.
import ./fixtures {
  down, example, example_with_pins, layout, left, one_model_plan, right, single_spaced,
}
import ./plan
import ./typing { after_typing, words_after }

test "> puts Wiring's tasks before Roof's own, as one change" {
  typed = after_typing(">", example)
  expect typed.words().ends_with("Handed 5 tasks from Wiring (Lupita) to Roof (Raúl).")
  expect layout(typed.app.board).starts_with(
    " | Body plugs Main harness Ground straps Antenna cable Camera cable"
      + " Sunroof Curtain airbags Headliner Sun visors Dome light | "
  )
  expect typed.app.station == 1 and typed.words().contains("Body plugs: Base 8 s")
  expect after_typing(">w", example, (80, 40)).words().contains("Total 86 98 130")
  expect after_typing(">u", example).app.board == plan.parse(example)
  expect words_after(">uu", example).ends_with("There's nothing to undo.")
}

test "the speed stays as it is, until she slows the line" {
  expect words_after(">", example).contains("every 60 s, 60.0 an hour ✗ Overruns at 2 of 6")
  expect words_after(">{"-".repeat(62)}", example)
    .contains("every 122 s, 29.5 an hour ✗ Overruns at 1 of 6")
  expect words_after(">{"-".repeat(63)}", example)
    .contains("every 123 s, 29.3 an hour ✓ Every station passes")
}

test "a handover puts down a held task" {
  typed = after_typing(" >{right}", example)
  expect typed.app.station == 2 and typed.app.board == after_typing(">", example).app.board
}

test "work can be handed on to the end of the line, but no further, and not from an empty lane" {
  line = one_model_plan([
    `{"name": "One", "length_m": 6, "tasks": [{"name": "A", "seconds": {"Base": 1}}]}`,
    `{"name": "Two", "length_m": 6, "tasks": [`
      + `{"name": "B", "seconds": {"Base": 2}, "after": ["A"]},`
      + `{"name": "C", "seconds": {"Base": 3}}]}`,
    `{"name": "Three", "length_m": 6, "tasks": [{"name": "D", "seconds": {"Base": 4}}]}`,
  ])

  for (keys, lanes, notice) in [
    (">", " | A B C | D", "Handed 1 task from One to Two."),
    (">>", " |  | A B C D", "Handed 3 tasks from Two to Three."),
    (">>>", " |  | A B C D", "There's no station after Three."),
    (">>>{left}<", " |  | A B C D", "Two has no tasks."),
    (">{left}<", " | A B C | D", "One has no tasks."),
  ] {
    typed = after_typing(keys, line)
    expect layout(typed.app.board) == lanes and typed.words().ends_with(notice)
  }

  expect after_typing(">>>{left}<uu", line).app.board == plan.parse(line)
}

test "a fixed tool or a pin stops a handover, which says why and changes nothing else" {
  (earlier_keys, key, reason) = each(
    ("{right}{down} ", ">", `"Sunroof" needs "Roof lift", which "Cockpit" lacks`),
    ("{right}{right}", "<", `"Dashboard" needs "Cockpit arm", which "Roof" lacks`),
    ("{down}k{down}", ">", `"Main harness" is pinned to "Wiring"`),
  )

  var expected = after_typing(earlier_keys, example).app
  expected.notice = :refusal("Nothing was handed over: {reason}.")
  typed = after_typing("{earlier_keys}{key}", example)
  expect typed.app == expected and typed.words().ends_with("{reason}.")
}

test "a refused handover names the first task that's in the way" {
  for (pinned, keys, reason) in [
    ("Sun visors", "{right}>", `"Sunroof" needs "Roof lift", which "Cockpit" lacks`),
    ("Sunroof", "{right}>", `"Sunroof" is pinned to "Roof"`),
    ("Pedal box", "{right}{right}<", `"Pedal box" is pinned to "Cockpit"`),
  ] {
    expect words_after(keys, example_with_pins([pinned]))
      .ends_with("Nothing was handed over: {reason}.")
  }
}

test "both keys are ignored on the other pages, and during a search" {
  page = "{right.repeat(3)}{each("d", "w", "?", "b", "f")}"
  expect after_typing("{page}{each("<", ">")}", example, searches: :never_end)
    == after_typing(page, example, searches: :never_end)
}
