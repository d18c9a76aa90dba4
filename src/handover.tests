// Hands work over by its keys, and reads the result off the screen.
import extra/term_ui as ui
import ./app { App }
import ./fixtures { down, example, layout, left, one_model_plan, right, single_spaced }
import ./plan
import ./view

fn after_typing(plan_text: Str, keys: Str) -> (App, Text) {
  var app = App.new(plan.parse(plan_text)), session = ui.Session.new((80, 40))
  session.send_keys(keys, uses_alt: false)
  frame = session.render((edit provider) => with ui.View = edit provider { view.show(edit app) })
  (app, single_spaced(frame.text()))
}

fn screen_after(plan_text: Str, keys: Str) -> Text { after_typing(plan_text, keys).1 }

test "> puts Wiring's tasks before Roof's own, as one change" {
  (app, screen) = after_typing(example, ">")
  expect screen.ends_with("Handed 5 tasks from Wiring (Lupita) to Roof (Raúl).")
  expect layout(app.board).starts_with(
    " | Body plugs Main harness Ground straps Antenna cable Camera cable"
      + " Sunroof Curtain airbags Headliner Sun visors Dome light | "
  )
  expect app.station == 1 and screen.contains("Body plugs: Base 8 s")
  expect screen_after(example, ">w").contains("Total 86 98 130")
  expect after_typing(example, ">u").0.board == plan.parse(example)
  expect screen_after(example, ">uu").ends_with("There's nothing to undo.")
}

test "the speed stays as it is, until she slows the line" {
  expect screen_after(example, ">").contains("every 60 s, 60.0 an hour ✗ Overruns at 2 of 6")
  expect screen_after(example, ">{"-".repeat(62)}")
    .contains("every 122 s, 29.5 an hour ✗ Overruns at 1 of 6")
  expect screen_after(example, ">{"-".repeat(63)}")
    .contains("every 123 s, 29.3 an hour ✓ Every station passes")
}

test "a handover puts down a held task" {
  (app, _) = after_typing(example, " >{right}")
  expect app.station == 2 and app.board == after_typing(example, ">").0.board
}

test "work can be handed on to the end of the line, but no further, and not from an empty lane" {
  line = one_model_plan([
    `{"name": "One", "length_m": 6, "tasks": [{"name": "A", "seconds": {"Base": 1}}]}`,
    `{"name": "Two", "length_m": 6, "tasks": [`
      + `{"name": "B", "seconds": {"Base": 2}, "after": ["A"]},`
      + `{"name": "C", "seconds": {"Base": 3}}]}`,
    `{"name": "Three", "length_m": 6, "tasks": [{"name": "D", "seconds": {"Base": 4}}]}`,
  ])

  for (keys, lanes, notice) in [
    (">", " | A B C | D", "Handed 1 task from One to Two."),
    (">>", " |  | A B C D", "Handed 3 tasks from Two to Three."),
    (">>>", " |  | A B C D", "There's no station after Three."),
    (">>>{left}<", " |  | A B C D", "Two has no tasks."),
    (">{left}<", " | A B C | D", "One has no tasks."),
  ] {
    (app, screen) = after_typing(line, keys)
    expect layout(app.board) == lanes and screen.ends_with(notice)
  }

  expect after_typing(line, ">>>{left}<uu").0.board == plan.parse(line)
}

test "a fixed tool or a pin stops a handover, which says why and changes nothing else" {
  (earlier_keys, key, reason) = each(
    ("{right}{down} ", ">", `"Sunroof" needs "Roof lift", which "Cockpit" lacks`),
    ("{right}{right}", "<", `"Dashboard" needs "Cockpit arm", which "Roof" lacks`),
    ("{down}k{down}", ">", `"Main harness" is pinned to "Wiring"`),
  )

  var expected = after_typing(example, earlier_keys).0
  expected.notice = :refusal("Nothing was handed over: {reason}.")
  (app, screen) = after_typing(example, "{earlier_keys}{key}")
  expect app == expected and screen.ends_with("{reason}.")
}

test "both keys are ignored on the other pages, and during a search" {
  page = "{right.repeat(3)}{each("d", "w", "?", "b", "f")}"
  expect after_typing(example, "{page}{each("<", ">")}") == after_typing(example, page)
}
