// Gives each reader a pipe of its own.
//
// Two readers of one pipe would each get part of the stream. And one may quit in the middle of a
// frame, so that whoever opened that pipe next would read the rest. So as soon as a pipe has been
// opened, a new one takes its name. The old one lives on under a numbered name in the station's
// folder, where a restart can find a reader that's still connected.
import cores
import error
import exec
import file_details
import io
import net
import system
import tasks
import ./folder { Folder, held_pipe_number }

// If the disk takes longer than this to replace or rename a pipe, the stream goes on without that.
const renewal_time = 1s

pub data NotAPipe {}

// Makes the pipe if it isn't there.
pub fn prepare(path: Path) {
  file_details.make_pipe(path, 0o640) catch io.Error { reason: :exists, .. } {
    if io.stat(path)?.kind != :pipe { fail NotAPipe {} }
  }
}

// What became of a pipe that an encoder had opened.
pub type Renewal =
  | held      // It has been replaced, and is in the station's folder.
  | nameless  // It has been replaced, but couldn't go there.
  | failed(reason: Text)

pub fn Renewal.warning(self) -> Text? {
  match self {
    :held => none
    :nameless =>
      "the pipe is on another file system, so no encoder can stay connected through a restart"
    :failed(reason) => "the pipe can't be replaced, so the next encoder may get static: {reason}"
  }
}

// Waits until the pipe's disk answers, and holds up no other task meanwhile.
pub fn wait_for_disk(path: Path) {
  cores.without_blocking(() => { _ = io.stat(path) }) catch _ {}
}

// Returns the numbers of the pipes that have been put aside, in order.
pub fn list_held(folder: Folder) -> List<Int> {
  io.list_names(folder.top).filter_map(name => held_pipe_number(name)).sorted()
}

// Opens a pipe that was put aside, if a reader still has it.
pub fn open_held(path: Path, folder: Folder, number: Int) -> net.Conn? {
  :ok(pipe) = Exec.open_stream(folder.held_pipe(number), :writes) else return none

  // A renewal that stopped halfway leaves one pipe with both names.
  is_replaced = not (io.is_same_file(path, folder.held_pipe(number)) catch _ { return none })
  if is_replaced { pipe } else { none }
}

// Returns false if the pipe keeps its old number.
pub fn renumber(folder: Folder, from: Int, to: Int) -> Bool {
  tasks.uncanceled(renewal_time, () => cores.without_blocking(() => {
    io.rename(folder.held_pipe(from), folder.held_pipe(to), durable: false)
  })) catch _ {
    return false
  }

  true
}

// Puts a new pipe at `path`, with the same permissions, and the old one aside under that number. Of
// those that were put aside before, it only keeps the ones that are `in_use`.
pub fn renew(path: Path, folder: Folder, number: Int, in_use: [Int]) -> Renewal {
  tasks.uncanceled(renewal_time, () => cores.without_blocking(() => {
    for unused in list_held(folder).filter(other => not in_use.has(other)) {
      io.remove(folder.held_pipe(unused), durable: false)
    }

    replace_pipe(path, folder.held_pipe(number), folder.next_pipe())
  })) catch e {
    :failed("{e}")
  }
}

fn replace_pipe(name: Path, held: Path, next: Path) -> Renewal {
  path = file_details.resolve_link(name)
  used = io.open(path)
  io.remove(next, durable: false)
  make_like(used, next)
  var renewal = Renewal.held
  file_details.make_hard_link(path, held) catch io.Error { reason: :cross_device, .. } {
    renewal = :nameless
  }

  io.rename(next, path, durable: false) catch io.Error { reason: :cross_device, .. } {
    // The limits don't let a pipe be moved out of the folder. This one has shown that its like can
    // be made, so that's done in place, though the name is missing for an instant.
    io.remove(next, durable: false)
    io.remove(path, durable: false)
    make_like(used, path)
  }

  renewal
}

// It fails unless the permissions are the very same, since others might lock the encoder out.
fn make_like(model: io.File, path: Path) {
  file_details.make_pipe(path, 0o600)
  made = match Disk.open(:path(path), :manage, :private) {
    :ok(file) => file
    :failed(reason) => fail io.error(path, reason)
  }

  _ = file_details.copy_permissions(model, made)
  (wanted, got) = (file_details.metadata_of(model), file_details.metadata_of(made))
  if (got.user, got.group) != (wanted.user, wanted.group) {
    fail error.other("this user can't give a new pipe the same owner and group")
  }
}
