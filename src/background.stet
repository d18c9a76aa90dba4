// Runs a search on another thread, so that keys, saves and signals needn't wait for it.
import cores
import tasks
import ./app { App }
import ./balancing { Answer, Question }
import ./board { Board }

// Woken when there's a new request or an answer.
pub const changed = tasks.Notify.new()

pub data Request { board: Board, question: Question }

pub shared port Searches = Searcher { ask, unanswered, reply }

pub type Searcher { request: Request? = none, answer: Answer? = none }

pub fn Searcher.new() -> Searcher { Searcher {} }

// Returns the answer if it's ready. Any other request is dropped.
fn Searcher.ask(edit self, take request: Request?) -> Answer? {
  if request != @request {
    (@request, @answer) = (request, none)
    changed.wake_all()
  }

  @answer
}

fn Searcher.unanswered(self) -> Request? {
  if @answer is none { @request } else { none }
}

fn Searcher.reply(edit self, request: Request, take answer: Answer) {
  if @request != request { return }

  @answer = answer
  changed.wake_all()
}

// Starts or drops a search to suit the screen, and delivers its answer. A view may call this in
// every pass.
pub fn follow(edit app: App) {
  :searching(question) = app.screen else {
    _ = Searches.ask(none)
    return
  }

  if Searches.ask(Request { board: app.board, question }) is some(answer) {
    app.receive(question, answer)
  }
}

// Answers requests until it's canceled.
pub fn serve() {
  while changed.wait_for_item(() => Searches.unanswered()) is :ok(request) {
    found = tasks.cancel_when(
      () => search(request),
      () => {
        _ = changed.wait_until(() => Searches.unanswered() != request)
      },
    )

    if found is some(answer) { Searches.reply(request, answer) }
  }
}

// Returns none if it's canceled. A panic ends just the search, since the board may not be saved
// yet.
fn search(request: Request) -> Answer? {
  tasks.isolated(() => cores.compute(() => match request.question {
    :balance => balancing.balance(request.board)
    :fastest => balancing.fastest(request.board)
  })) catch stop {
    Log.line("balancer: a search failed: {stop}")
    :gave_up
  }
}
