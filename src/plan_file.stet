// Loads a plan and saves it again, without overwriting what someone else has put there meanwhile.
import file_details
import io
import ./board { Board }
import ./plan

pub data Problem { message: Text, is_conflict: Bool = false }

pub type PlanFile {
  pub readonly path: Path,
  // The board that was last loaded or saved.
  pub readonly board: Board,
  // What this program last found in the file, or put there.
  contents: Text,
  // The text of a save that failed, which may have reached the file all the same.
  unconfirmed: Text? = none,
}

pub fn PlanFile.open(path: Path) -> PlanFile {
  contents = io.read_text(path) catch e { fail Problem { message: "can't read the plan: {e}" } }
  board = plan.parse(contents) catch e {
    fail Problem { message: "the plan has a mistake: {e.reason}" }
  }

  PlanFile { path, board, contents }
}

// Returns the file's board if someone else has changed the file, and otherwise none.
pub fn PlanFile.reload(edit self) -> Board? {
  latest = PlanFile.open(@path)
  if @is_ours(latest.contents) { return none }
  self = latest
  @board
}

// Returns false if someone else has changed the file, or if it can't be read to find out.
pub fn PlanFile.is_up_to_date(self) -> Bool {
  @is_ours(io.read(@path) catch _ { return false })
}

// `is_same_file` alone would miss a plan that has been deleted, and has yet to be saved again.
// `is_within` sees that, but doesn't follow a link whose file is missing.
pub fn PlanFile.is_at(self, path: Path) -> Bool {
  io.is_same_file(path, @path)
    or io.is_within(file_details.resolve_link(path), file_details.resolve_link(@path))
}

pub fn PlanFile.holds(self, board: Board) -> Bool { @unconfirmed is none and @board == board }

pub fn PlanFile.save(edit self, board: Board) {
  claim never uses files except [io.update]
  claim if succeeds {
    @holds(board) and ((old self).holds(board) or io.update returned _)
  }

  claim if succeeds and not (old self).holds(board) { @contents == plan.format(board) }

  // A board that wasn't saved never passes for saved, so it's tried again.
  claim if fails { not @holds(board) }

  if @holds(board) { return }

  text = plan.format(board)
  path = @path
  io.update(path, found => {
    claim if succeeds { result == text.bytes }

    // What someone else has put there is never replaced.
    claim if succeeds and found is some(bytes) {
      bytes == (old @contents).bytes or (old @unconfirmed is some(sent) and bytes == sent.bytes)
    }

    if found is some(bytes) {
      if not @is_ours(bytes) {
        fail Problem { message: "someone else has changed the plan", is_conflict: true }
      }

      @contents = bytes.utf8() else panic("our own text is UTF-8")
    }

    @unconfirmed = text
    copy text.bytes
  }) catch io.Error(e) {
    fail Problem { message: "{e}" }
  }

  self = PlanFile { path, board, contents: text }
}

fn PlanFile.is_ours(self, found: [u8]) -> Bool {
  found == @contents.bytes or (@unconfirmed is some(text) and found == text.bytes)
}
