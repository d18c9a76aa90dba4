import sim
import ./app { Action }
import ./fixtures { small_board }

test "only the latest search is answered, however soon it follows others that were dropped"
    with Searches = Searcher.new() {
  shown = simulate(
    only: [],
    () => tasks.cancel_when(() => {
      var app = App.new(small_board())
      for action in [
        Action.open(:searching(:fastest)),
        :open(:searching(:balance)),
        :open(:board),
        :slow_down,
        :open(:searching(:balance)),
      ] {
        app.apply(action)
        follow(edit app)
        if Sim.below(2) == 0 { _ = tasks.sleep(1ms) }
      }

      while app.screen is :searching(_) and tasks.sleep(1ms) is :woke { follow(edit app) }
      app.screen
    }, serve),
  )

  expect shown is :proposal(found) and found.before.cycle == 61 and found.after.cycle == 61
}
