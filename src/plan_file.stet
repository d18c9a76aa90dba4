// Loads a plan and saves it again, without overwriting what someone else has put there meanwhile.
import file_details
import io
import ./board { Board }
import ./plan

pub data Problem { message: Text, is_conflict: Bool = false }

// The board still needs a save unless this is `saved`.
pub type SaveStatus = saved | due | failed(Problem)

// A reason to think that the file no longer has the board that was last loaded or saved.
type Doubt =
  // A save found that the file was changed, deleted or unreadable.
  | lost
  // A save of this text failed, but it may have reached the disk all the same.
  | unconfirmed(Text)

pub type PlanFile {
  pub readonly path: Path,
  pub readonly status: SaveStatus = :saved,
  // The board that was last loaded or saved.
  pub readonly board: Board,
  // The board that was opened or last reloaded.
  loaded: Board,
  // What this program last found in the file, or put there.
  contents: Text,
  doubt: Doubt? = none,
}

pub fn PlanFile.open(path: Path) -> PlanFile {
  contents = io.read_text(path) catch e { fail Problem { message: "can't read the plan: {e}" } }
  board = plan.parse(contents) catch e {
    fail Problem { message: "the plan has a mistake: {e.reason}" }
  }

  PlanFile { path, board, loaded: board, contents }
}

pub type Reload = unchanged | reloaded(copy_path: Path?)

// Loads the file again if someone else has changed it. If the board that's shown isn't the one that
// was loaded, it's first kept as a plan of its own.
pub fn PlanFile.reload(edit self, shown: Board) -> Reload {
  claim never uses files except [files.read, keep_copy]
  claim if succeeds and result is :reloaded(_) and shown != old @loaded {
    keep_copy(_, shown) returned _
  }

  claim if succeeds and (result is :unchanged or shown == old @loaded) { keep_copy never called }
  claim if fails or result is :unchanged { identical(self, old self) } else { @loaded == @board }

  latest = PlanFile.open(@path)
  if @is_ours(latest.contents) { return :unchanged }

  copy_path = if shown == @loaded { none } else { keep_copy(@path, shown) }
  self = latest
  :reloaded(copy_path)
}

// Writes the board in the working folder, under the first name that's free.
fn keep_copy(plan_path: Path, board: Board) -> Path {
  // `save_new` refuses a name that's taken, even by a file that appears while it's writing.
  claim never uses files except [io.save_new]
  claim if succeeds {
    any io.save_new(path, data, _) returned _ {
      path == result and data == plan.format(board).bytes
    }
  }

  text = plan.format(board)
  name = plan_path.name() else panic("the plan was read, so its path ends in a file's name")
  var number = 0
  loop {
    number += 1
    path: Path = "./{name}.before-reload-{number}"
    io.save_new(path, text) catch e {
      if e.reason is :exists { continue }
      fail Problem { message: "can't keep a copy of your board: {e}" }
    }

    return path
  }
}

// Returns false if someone else has changed the file, or if it can't be read to find out.
pub fn PlanFile.is_up_to_date(self) -> Bool {
  @is_ours(io.read(@path) catch _ { return false })
}

// `is_same_file` alone would miss a plan that has been deleted, and has yet to be saved again.
// `is_within` sees that, but doesn't follow a link whose file is missing.
pub fn PlanFile.is_at(self, path: Path) -> Bool {
  io.is_same_file(path, @path)
    or io.is_within(file_details.resolve_link(path), file_details.resolve_link(@path))
}

// Whether the file had the board when this program last looked, and nothing has cast doubt on that.
fn PlanFile.is_presumed_saved(self, board: Board) -> Bool { @doubt is none and @board == board }

// Makes a save due if the board has changed. It stays due even if the change is undone, since that
// save is the chance to notice a plan that was replaced or deleted.
pub fn PlanFile.track(edit self, shown: Board) {
  if @status is :saved and shown != @board { @status = :due }
}

// Leaves the outcome in `status`.
pub fn PlanFile.save(edit self, board: Board) {
  claim never uses files except [PlanFile.write_if_needed]
  claim @status is :saved | :failed(_)
  claim (@status is :saved) == (PlanFile.write_if_needed(_, board) returned _)

  // A board that wasn't saved never passes for saved, so it's tried again.
  claim (@status is :saved) == @is_presumed_saved(board)

  @write_if_needed(board) catch problem {
    @status = :failed(problem)
    return
  }

  @status = :saved
}

fn PlanFile.write_if_needed(edit self, board: Board) {
  claim never uses files except [files.read, io.update]
  claim if succeeds {
    @is_presumed_saved(board) and ((old self).is_presumed_saved(board) or io.update returned _)
  }

  // A board that she has changed never passes for saved without a look at the file.
  claim if succeeds and board != @loaded {
    io.update returned _ or PlanFile.is_up_to_date(old self) returned true
  }

  claim if succeeds and not (old self).is_presumed_saved(board) { @contents == plan.format(board) }
  claim @loaded == old @loaded
  claim if fails { not @is_presumed_saved(board) }

  if @is_presumed_saved(board) {
    if board == @loaded or @is_up_to_date() { return }
    @doubt = :lost
  }

  text = plan.format(board)
  path = @path
  io.update(path, found => {
    claim if succeeds { result == text.bytes }

    // What someone else has put there is never replaced.
    claim if succeeds and found is some(bytes) {
      bytes == (old @contents).bytes
        or (old @doubt is some(:unconfirmed(sent)) and bytes == sent.bytes)
    }

    if found is some(bytes) {
      if not @is_ours(bytes) {
        fail Problem { message: "someone else has changed the plan", is_conflict: true }
      }

      @contents = bytes.utf8() else panic("our own text is UTF-8")
    }

    @doubt = :unconfirmed(text)
    copy text.bytes
  }) catch io.Error(e) {
    fail Problem { message: "{e}" }
  }

  (@board, @contents, @doubt) = (board, text, none)
}

fn PlanFile.is_ours(self, found: [u8]) -> Bool {
  found == @contents.bytes or (@doubt is some(:unconfirmed(text)) and found == text.bytes)
}
