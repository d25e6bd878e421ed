// Runs each player that the station cues, until it ends or the station has no more use for it.
import exec
import net
import system
import tasks
import ./audio { Rate }
import ./deck { Ending }
import ./station { Cue }
import ./studio { Studio, ticked }

// How long a player and its children have to clean up, between SIGTERM and SIGKILL.
const grace = 2s

// How long a player may run on after closing its output, and still count as having finished.
const exit_time = 1s

const read_bytes = 1 << 16

// This much is kept from the end of a player's error stream, to explain its death.
const kept_error_bytes = 300

// A player goes to the folder by itself. If `exec.start` were given it, a disk that had hung would
// hold up the stream, even inside `cores.without_blocking`.
const in_folder = `CDPATH= cd -P -- "$1" && exec /bin/sh -c -- "$2"`

pub fn run(folder: Path, rate: Rate) {
  tasks.workers(
    () => ticked.wait_for_item(() => Studio.next_cue()),
    cue => run_player(cue, folder, rate),
  )
}

fn run_player(cue: Cue, folder: Path, rate: Rate) {
  // A player is started so that it can be stopped with its children, and its task never ends
  // without doing that.
  claim before exec.start(_, how) { how.group is :tree(_) }
  claim after exec.start(_, _) returned :started(_) { exec.stop called }

  // The next try isn't let in until this one has been stopped.
  claim before Studio.player_gone(_) {
    if exec.start returned :started(_) { exec.stop returned _ }
  }

  options = exec.Start {
    output: :pipe,
    error: :pipe,
    env: [exec.Variable { name: "PLAYOUT_RATE", value: "{rate.hertz}" }],
    // A tree takes in every descendant, even one that starts a session of its own.
    group: :tree(0s),
  }

  words: List<Text> = ["-c", in_folder, "sh", exec.path_argument(folder), cue.command]
  match exec.start(exec.any_program("/bin/sh", words), options) {
    :started(child) => {
      tasks.cancel_when(
        () => follow(cue.player, child),
        () => {
          _ = ticked.wait_until(forever, () => Studio.room(cue.player) is none)
        },
      )

      // A process that's stuck in the kernel can outlast SIGKILL.
      if exec.stop(child, :term, grace) is :timed_out { _ = exec.wait_for_end(child) }
    }
    :not_runnable => Studio.player_ended(cue.player, :died("the shell can't be run"))
    :failed(cause) => Studio.player_ended(cue.player, :died("it couldn't be started: {cause}"))
  }

  Studio.player_gone(cue.player)
}

// Feeds the player's deck, and reports how the player ended unless it's canceled first.
fn follow(player: Int, child: exec.Child) {
  output = Exec.stream(child, :output) else panic("the output is a pipe")
  errors = Exec.stream(child, :error) else panic("the error stream is a pipe")
  var complaints = List<u8>()
  (_, status) = tasks.race(
    () => {
      read_errors(errors, edit complaints)
      _ = tasks.sleep(forever)
    },
    () => {
      read_audio(player, output)
      tasks.limit_waits(exit_time, () => exec.wait_for_end(child))
    },
  )
  if tasks.is_canceled() { return }

  // Its last words may have come just as it ended.
  _ = Net.read_some(errors, edit complaints, read_bytes)
  Studio.player_ended(player, ending_of(status, complaints))
}

// Reading stops while the deck is full, so the pipe holds the player back.
fn read_audio(player: Int, output: net.ConnId) {
  var piece = List<u8>()
  while ticked.wait_until(forever, () => Studio.room(player) != 0) {
    room = Studio.room(player) else return
    piece.clear()
    if Net.read(output, edit piece, min(room, read_bytes)) is not :ok(_) { return }
    Studio.feed(player, piece)

    // A quick player that's seeking may never have to be waited for.
    if not tasks.yield_now() { return }
  }
}

// Reads once a tick, so a player that floods its error stream only slows itself.
fn read_errors(errors: net.ConnId, edit tail: List<u8>) {
  while Net.read(errors, edit tail, read_bytes) is :ok(_) {
    tail = copy tail.last_items(kept_error_bytes)
    if ticked.wait() is not :woke { return }
  }
}

fn ending_of(status: exec.StopResult, complaints: [u8]) -> Ending {
  how: Text = match status {
    :exited(code) => "exit code {code}"
    :killed(signal) => "signal {signal}"
    :gone | :timed_out => "it closed its output but didn't exit"
  }

  text = complaints.last_items(kept_error_bytes).utf8_lossy()
  told = if text.trim().lines().last() is some(line) { "{how}, after saying: {line}" } else { how }
  if status is :exited(0) { :finished(told) } else { :died(told) }
}

expect ending_of(:exited(0), "a warning") == :finished("exit code 0, after saying: a warning")
expect ending_of(:killed(9), "") == :died("signal 9")

expect ending_of(:exited(2), "opening\nno such file\n")
  == :died("exit code 2, after saying: no such file")
