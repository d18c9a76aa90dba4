// Types keys into the view with no terminal, for tests to read the screen. Nothing is saved.
import extra/term_ui as ui
import extra/tui
import ./app { App }
import ./balancing
import ./fixtures { layout, single_spaced, small_plan }
import ./plan
import ./view

// A search either ends before the next key, after at most this many steps, or never ends.
pub type SearchEnding = end_within(steps: Int) | never_end

const usual_size = (80, 24)
const usual_searches = SearchEnding.end_within(balancing.usual_steps)

// An app on a screen, for a test that looks between one key and the next.
pub type Window { pub app: App, pub session: ui.Session, searches: SearchEnding }

pub fn Window.new(
  take app: App,
  size: (Int, Int) = usual_size,
  searches: SearchEnding = usual_searches,
) -> Window {
  Window { app, session: ui.Session.new(size), searches }
}

pub fn Window.render(edit self) -> tui.Frame {
  @session.render((edit provider) => with ui.View = edit provider {
    if @searches is :end_within(steps) { end_search(edit @app, steps) }
    view.show(edit @app, :saved)
  })
}

fn end_search(edit app: App, steps: Int) {
  match app.screen {
    :searching(:balance) => app.receive(:balance, balancing.balance(app.board, steps))
    :searching(:fastest) => app.receive(:fastest, balancing.fastest(app.board, steps))
    else => {}
  }
}

pub fn Window.press(edit self, keys: Str) -> tui.Frame {
  @session.send_keys(keys, uses_alt: false)
  @render()
}

// `runs` has the same rows as `screen`, with their styles.
pub data Typed { app: App, screen: Text, runs: List<List<tui.Run>> }

// The screen as one line with no scroll bar, so that text can be found wherever it wraps.
pub fn Typed.words(self) -> Text { single_spaced(@screen.replace("┃", "")) }

pub fn after_typing(
  keys: Str,
  plan_text: Str = small_plan,
  size: (Int, Int) = usual_size,
  searches: SearchEnding = usual_searches,
) -> Typed {
  var window = Window.new(App.new(plan.parse(plan_text)), size, searches)
  frame = window.press(keys)
  Typed { app: window.app, screen: frame.text(), runs: frame.runs() }
}

pub fn screen_after(keys: Str, plan_text: Str = small_plan) -> Text {
  after_typing(keys, plan_text).screen
}

pub fn words_after(keys: Str, plan_text: Str = small_plan) -> Text {
  after_typing(keys, plan_text).words()
}

pub fn layout_after(keys: Str, plan_text: Str = small_plan) -> Text {
  layout(after_typing(keys, plan_text).app.board)
}
