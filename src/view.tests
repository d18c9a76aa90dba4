import ./fixtures {
  down, escape, example, layout, left, one_model_plan, right, single_spaced, small_board,
  small_plan, station_with, up,
}
import ./typing { Window, after_typing, layout_after, screen_after, words_after }

test "each station has a lane" {
  screen = screen_after("")
  expect ["1 Wiring", "2 Glass", "3 Trim", "Raúl", "Harness"].all(text => screen.contains(text))
}

test "the selected task shows its times, its tools, its neighbors and where it can go" {
  screen = screen_after(down)
  expect screen.contains("Speaker: Base 10 s, Lux 40 s")
  expect screen.contains("Can go to: 2, 3   Tools: Driver")
  expect screen.contains("After: Harness (1)") and screen.contains("‹ Harness")
  expect screen_after("").contains("Can go to: no other station")
  expect screen_after("").contains("› Speaker")
}

test "the arrows move a task only while it's held" {
  expect layout_after("{down}{right}") == layout(small_board())
  expect layout_after("{down} {right}{down} {right}")
    == "Harness Hinge | Window Speaker | Panel Badge"
}

test "Esc puts a task down where it is, and closes a page" {
  typed = after_typing("{down} {right}{escape}{right}")
  expect layout(typed.app.board) == "Harness Hinge | Speaker Window | Panel Badge"
    and typed.app.station == 2
  expect screen_after("{each("w", "?")}{escape}.") == screen_after(".")
}

test "a task skips stations that lack its fixed tool" {
  expect layout_after("{down}{down} {right}") == "Harness Speaker | Window | Hinge Panel Badge"
  expect layout_after("{down}{down} {up}{right}{left}") == layout(small_board())
}

test "a task can't be carried off either end of the line" {
  expect layout_after("{down}{down} {left}") == layout(small_board())
  expect layout_after("{right}{right} {right}") == layout(small_board())
}

test "a refused move says why" {
  expect screen_after(" {right}").contains(`"Speaker" has to come after "Harness".`)
  expect screen_after("{down} {up}").contains(`"Speaker" has to come after "Harness".`)
  expect screen_after("{right}{right}{down} {left}")
    .contains(`"Badge" needs "Press", which "Glass" lacks.`)
}

test "k pins a task, which is marked and can't be carried away, and k or u unpins it" {
  expect screen_after("{down}k").contains("  ◆ Speaker") and screen_after("{down}k").count("◆") == 1
  expect screen_after("{down}{down}k").contains(" *◆ Hinge")
  expect screen_after("{down}k {right}").contains(`"Speaker" is pinned to "Wiring".`)
  expect screen_after("{down}k{each("k", "u")}") == screen_after(down)
}

// Returns the words on the chart's row that begins with this text.
fn chart_row(screen: Str, start: Str) -> Text {
  row = screen.split_text("│").first_where(part => part.starts_with(start))
    else return "no such row"
  row.words().list().join(" ")
}

test "the chart shows who falls behind on which car" {
  screen = screen_after("")
  expect chart_row(screen, "Model") == "Model Base Lux Lux Lux Base"
  expect chart_row(screen, "✗ 1") == "✗ 1 Wiring · 10 20! 30! 10"
  expect chart_row(screen, "✓ 2") == "✓ 2 Glass · 2 4 6 ·"
  expect screen.contains("✗ 2 overruns") and screen.contains("Overruns at 1 of 3")
}

test "a move that mends the overruns shows at once" {
  screen = screen_after("{down}{down} {right}")
  expect chart_row(screen, "✓ 1") == "✓ 1 Wiring · 5 10 15 ·"
  expect screen.contains("Every station passes") and not screen.contains("✗")
  expect screen_after("{down}{down} {right}n").contains("Nobody overruns.")
}

test "n goes around the overruns, and each is explained" {
  expect screen_after("n")
    .contains("Car 3, Lux: 10 s late + 70 s of work in 75 s of space. Overruns by 5 s.")
  expect screen_after("nn").contains("Car 4, Lux: 20 s late")
    and screen_after("nn").contains("90/75 s")
  expect screen_after("nnn") == screen_after("n") and screen_after("{right}n") == screen_after("n")
}

test "the lanes show the times for the selected car" {
  expect screen_after(",,").contains(" 50│") and screen_after(".").contains(" 62│")
  expect screen_after(".......").contains("Car 5, Base")
  expect screen_after("..,") == screen_after(".")
}

test "a gauge draws the late start, the work and the overrun to scale" {
  screen = screen_after("nn")
  expect screen.contains("│░░░██████████▓▓▓ 90/75 s│")
  expect screen.contains("│████████████····· 45/60 s│")
}

test "a station that passes says if it ends even a second behind" {
  expect screen_after("").contains("Raúl             ✓ passes")
  screen = screen_after("", small_plan.replace(`"Base": 50`, `"Base": 55`))
  expect chart_row(screen, "✓ 2") == "✓ 2 Glass · 2 4 6 1"
  expect screen.contains("Raúl        ✓ ends behind")
}

// Returns the verdict at the end of the header, and its color.
fn verdict_of(plan_text: Str, keys: Str = "") -> (Text, tui.Color) {
  rows = after_typing(keys, plan_text).runs
  last = rows[0].last() else panic("there's no header")
  (last.text.trim(), last.style.color)
}

// The last few stations lose a second on each car.
fn twelve_stations(losing: Int, cars: Size) -> Text {
  stations =
    List.filled_by(12, at => station_with("S{at + 1}", if at < 12 - losing { 50 } else { 61 }))
  one_model_plan(stations, cars)
}

test "the header counts the stations that end behind, even if they're off the screen" {
  expect verdict_of(twelve_stations(losing: 1, cars: 15)) == ("✓ All pass, 1 ends behind", :yellow)
  expect verdict_of(twelve_stations(losing: 1, cars: 15), "-") == ("✓ Every station passes", :green)
  expect verdict_of(twelve_stations(losing: 2, cars: 15)) == ("✓ All pass, 2 end behind", :yellow)
  expect verdict_of(twelve_stations(losing: 2, cars: 16)) == ("✗ Overruns at 2 of 12", :red)
}

test "a lane counts the tasks that it has no room for" {
  expect after_typing("", size: (80, 20)).screen.contains("0 above, 2 below")
  expect after_typing("{down}{down}", size: (80, 20)).screen.contains("2 above, 0 below")
}

test "a faster line leaves less space, and a slower one more" {
  expect screen_after("").contains("a car every 60 s, 60.0 an hour")
  expect screen_after("+++").contains("a car every 57 s, 63.2 an hour")
  expect screen_after("+++").contains("in 71 s of space")
    and screen_after("+++").contains("Overruns at 2 of 3")
  expect screen_after("-----").contains("Every station passes")
}

test "the cycle can't go below a second" {
  typed = after_typing("+".repeat(60))
  expect typed.app.board.cycle == 1 and typed.screen.contains("can't run at a car every 0 s")
}

test "u takes back one change at a time, and skips keys that changed nothing" {
  changes = "{down} {right}{down}+{down}."
  expect after_typing("{changes}u").app.board.cycle == 60
  expect layout_after("{changes}uu") == "Harness Hinge | Speaker Window | Panel Badge"
  expect screen_after("{changes}uuu") == screen_after("{down}.")
  expect screen_after("{changes}uuuu").contains("nothing to undo")
}

test "w shows the work sheets, where the arrows turn pages and don't move a task" {
  expect screen_after("w").contains("work sheet for station 1, Wiring")
  expect screen_after("w{down.repeat(9)}").contains("5  Base")
  expect screen_after("{down} w{right}").contains("work sheet for station 2, Glass")
  expect layout_after("{down} w{right}") == layout(small_board())
  expect screen_after("ww") == screen_after("")
}

// Returns the screen for the small plan, with its two models renamed.
fn screen_with_models(base: Str, lux: Str, keys: Str) -> Text {
  screen_after(keys, small_plan.replace("Base", base).replace("Lux", lux))
}

test "a sheet's table doesn't wrap when the models are too wide for the page" {
  screen = screen_with_models("Silverado 1500 Work Truck", "Silverado 1500 High Country Max", "w")
  expect screen.contains("Task, in seconds  Silverado 1500 Work Truck")
  expect screen.contains("Task, in seconds  Silverado 1500 High Country Max")
}

test "a long model name doesn't cut off the size of an overrun" {
  expect single_spaced(screen_with_models("Base", "Jetta GLI 2.0T", "nn")).contains("by 15 s.")
}

test "the chart tells apart models whose names begin alike" {
  expect chart_row(screen_with_models("Silverado WT", "Silverado LTZ", ""), "Model")
    == "Model Silverado WT Silverado L… Silverado L… Silverado L…"
}

test "d shows all of a task's details" {
  screen = screen_after("{right}{down}{down}d", example)
  expect screen.lines()[2..23].map(row => row.trim()).filter(row => row != "") == [
    "Headliner",
    "Times: Base 18 s, Mid 18 s, Lux 18 s",
    "Tools: Roof lift",
    "Can go to: no other station",
    "After: Antenna cable (1), Sunroof (2), Curtain airbags (2)",
    "Before: Sun visors (2), Dome light (2), Windshield (5), Rear window (5)",
  ]
}

test "d puts a task down, and Esc or d goes back to the same board and selection" {
  headliner = "{right}{down}{down}"
  keys = "{headliner}{each("", " ")}d{up}{down}{down}{right}+{each("\x1b", "d")}."
  expect after_typing(keys, example).runs == after_typing("{headliner}.", example).runs
}

test "on a long line, d shows the tools and every station, or that no task is selected" {
  tools = `["Torque wrench", "Screw gun"]`
  bracket = station_with("S1", 50).replace(`"Task at S1"`, "\"Bracket\", \"tools\": {tools}")
  empty = List.filled_by(24, at => "\{\"name\": \"S{at + 2}\", \"length_m\": 7.5}")
  long_line =
    one_model_plan([bracket] + empty).replace(`"models"`, "\"hand_tools\": {tools}, \"models\"")

  stations = List.filled_by(24, at => "{at + 2}").join(", ")
  expect words_after("d", long_line)
    .contains("Tools: Torque wrench, Screw gun Can go to: {stations} After: none Before: none")
  expect screen_after("dd{right}d", long_line).contains("No task is selected.")
}

test "the key hints and the help list d, and the hints still fit in 80 columns" {
  hints = copy screen_after("").lines()[23]
  expect hints.contains("d details") and hints.ends_with("q quit")
  expect words_after("?").contains("d Show all of the task's details.")
}

test "the hints keep b, ? and q at 80 columns, and the help and a wide screen have f and k too" {
  hints = copy screen_after("").lines()[23]
  expect hints.contains("b balance") and hints.ends_with("? help q quit")
  expect after_typing("", size: (120, 24)).screen.contains("n overrun  f fastest  k pin  ? help")

  help_page = words_after("?")
  expect help_page.contains("b f Propose a balance") and help_page.contains("k Pin it")
}

test "on a narrow screen, hints are left out from the right, except for the last two" {
  for (columns, hints) in [(40, "Space pick up  ,. car  ? help  q quit"), (20, "? help  q quit")] {
    expect after_typing("", example, (columns, 24)).screen.lines()[23].trim() == hints
  }
}

test "the help lists < and >, and the hints don't" {
  expect words_after("?").contains("< > Hand the station's tasks")
  hints = copy after_typing("", size: (200, 24)).screen.lines()[23]
  expect not hints.has('<') and not hints.has('>')
}

test "? explains the keys and the marks" {
  expect screen_after("?").contains("Go to the next overrun") and screen_after("?").contains("21!")
  expect screen_after("??") == screen_after("")
}

test "an empty lane can be selected, and has nothing to pick up" {
  typed = after_typing("{right} {right} {left} ")
  expect typed.screen.contains("(no tasks)") and typed.app.station == 1 and not typed.app.is_holding
}

test "a small screen scrolls to the selected task" {
  screen = after_typing("{right}{right}{down}", size: (30, 20)).screen
  expect screen.contains("*Badge") and screen.contains("✓ passes") and screen.contains("30/60 s")
}

test "the chart says when it has no room for every station" {
  expect after_typing("{right}{right}", size: (80, 13)).screen.contains("at stations 2 to 3 of 3")
  expect not screen_after("").contains("at stations")
}

test "a chart that has scrolled keeps each station's numbers beside its name, however large" {
  all_day = small_plan.replace(`"Lux": 62`, `"Lux": 86400`)
  screen = after_typing("{right}{right}", all_day, (80, 13)).screen
  expect chart_row(screen, "✗ 2 Glass") == "✗ 2 Glass · 86340! 172680! 259020! 259010!"
  expect chart_row(screen, "✓ 3 Trim") == "✓ 3 Trim · · · · ·"
}

test "any keys on a screen of any size keep a task selected, and can be undone" (
  choices: List<u8>,
  columns: u8,
  rows: u8,
) {
  var window = Window.new(App.new(small_board()), (Int(columns), Int(rows)))
  _ = window.render()
  for choice in choices {
    events = window.session.active_events()
    window.session.send_event(events[choice % events.size])
    _ = window.render()
    app = window.app
    expect app.selected() is not none
      or (app.board.lane(app.station).is_empty() and not app.is_holding)
  }

  for _ in choices { window.app.apply(:undo) }
  expect window.app.board == small_board()
}
