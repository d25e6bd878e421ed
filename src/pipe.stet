// Gives each encoder a pipe of its own.
//
// An encoder may quit in the middle of a frame, and whoever opened that pipe next would read the
// rest. So before anything is written to a pipe, a new one takes its name. The old one lives on
// under another name in the station's folder, where a restart can find an encoder that's still
// connected.
import cores
import error
import exec
import file_details
import io
import net
import system
import tasks
import ./folder { Folder }

// If the disk takes longer than this to replace the pipe, the stream goes on without that.
const renewal_time = 1s

pub data NotAPipe {}

// Makes the pipe if it isn't there.
pub fn prepare(path: Path) {
  file_details.make_pipe(path, 0o640) catch io.Error { reason: :exists, .. } {
    if io.stat(path)?.kind != :pipe { fail NotAPipe {} }
  }
}

// What became of a pipe that an encoder had opened.
pub type Renewal =
  | held      // It has been replaced, and is in the station's folder.
  | nameless  // It has been replaced, but couldn't go there.
  | failed(reason: Text)

pub fn Renewal.warning(self) -> Text? {
  match self {
    :held => none
    :nameless =>
      "the pipe is on another file system, so no encoder can stay connected through a restart"
    :failed(reason) => "the pipe can't be replaced, so the next encoder may get static: {reason}"
  }
}

// Opens the pipe that was last put aside, if an encoder still has it.
pub fn open_held(path: Path, folder: Folder) -> net.Conn? {
  :ok(pipe) = Exec.open_stream(folder.held_pipe(), :writes) else return none

  // A renewal that stopped halfway leaves one pipe with both names.
  is_replaced = not (io.is_same_file(path, folder.held_pipe()) catch _ { return none })
  if is_replaced { pipe } else { none }
}

// Puts a new pipe at `path`, with the same permissions.
pub fn renew(path: Path, folder: Folder) -> Renewal {
  tasks.uncanceled(
    renewal_time,
    () => cores.without_blocking(() => replace_pipe(path, folder)),
  ) catch e {
    :failed("{e}")
  }
}

fn replace_pipe(name: Path, folder: Folder) -> Renewal {
  path = file_details.resolve_link(name)
  used = io.open(path)
  (held, next) = (folder.held_pipe(), folder.next_pipe())
  io.remove(held, durable: false)
  io.remove(next, durable: false)
  make_like(used, next)
  var renewal = Renewal.held
  file_details.make_hard_link(path, held) catch io.Error { reason: :cross_device, .. } {
    renewal = :nameless
  }

  io.rename(next, path, durable: false) catch io.Error { reason: :cross_device, .. } {
    // The limits don't let a pipe be moved out of the folder. This one has shown that its like can
    // be made, so that's done in place, though the name is missing for an instant.
    io.remove(next, durable: false)
    io.remove(path, durable: false)
    make_like(used, path)
  }

  renewal
}

// It fails unless the permissions are the very same, since others might lock the encoder out.
fn make_like(model: io.File, path: Path) {
  file_details.make_pipe(path, 0o600)
  made = match Disk.open(:path(path), :manage, :private) {
    :ok(file) => file
    :failed(reason) => fail io.error(path, reason)
  }

  _ = file_details.copy_permissions(model, made)
  (wanted, got) = (file_details.metadata_of(model), file_details.metadata_of(made))
  if (got.user, got.group) != (wanted.user, wanted.group) {
    fail error.other("this user can't give a new pipe the same owner and group")
  }
}
