// These run the real main on a simulated machine. It has no encoder, so they go by the log.
import exec { Script }
import unix
import server/scenarios {
  CommandResult, DiskFault, HostProcess, main_host, read_file, run_command, start_command, wait,
  write_file, power_loss, set_disk_fault,
}

with scenarios

test "check counts the items, or names the line that's wrong" {
  scenarios.run(main, autostart: false, () => {
    write_file("good", "night 2027-03-01\n23:00 5m news x\nkeep 1h talk x\n")
    write_file("bad", "night 2027-03-01\n23:00 5m news\n")
    expect run_command("check good")
      == CommandResult { stdout: "2 items for the night of 2027-03-01\n" }
    expect run_command("check bad") == CommandResult {
      exit_code: 1,
      stderr: "playout: bad: line 2: expected a start, a length, a name and a command\n",
    }

    expect run_command("check missing").exit_code == 1
  })
}

test "check refuses live before anything but a time" {
  start = each("keep", "expendable", "live 23:00", "soon")
  scenarios.run(main, autostart: false, () => {
    write_file("bad", "night 2027-03-01\nlive 22:00 4s news x\nlive {start} 4s a x\n")
    expect run_command("check bad") == CommandResult {
      exit_code: 1,
      stderr: "playout: bad: line 3: live has to be followed by a time such as 23:00\n",
    }
  })
}

test "check refuses a backup with no item or no command, and an item's second" {
  (lines, message) = each(
    ("backup cat b", "line 2: a backup has to follow the item that it's for"),
    ("keep 1s a x\nbackup", "line 3: backup has to be followed by a command"),
    ("keep 1s a x\nbackup \t", "line 3: backup has to be followed by a command"),
    ("keep 1s a x\nbackup cat b\nbackup cat c", "line 4: the item above already has a backup"),
  )
  scenarios.run(main, autostart: false, () => {
    write_file("bad", "night 2027-03-01\n{lines}\n")
    expect run_command("check bad")
      == CommandResult { exit_code: 1, stderr: "playout: bad: {message}\n" }
  })
}

test "check counts an item and its backup as one" {
  scenarios.run(main, autostart: false, () => {
    write_file("good", "night 2027-03-01\nkeep 1s backup x\n# In case it fails\nbackup cat b\n")
    expect run_command("check good")
      == CommandResult { stdout: "1 item for the night of 2027-03-01\n" }
  })
}

test "a rehearsal player writes its tone, and dies if it's told to" {
  scenarios.run(main, autostart: false, () => {
    for (then, exit_code, size) in [("finish", 0, 19_200), ("die", 1, 19_201)] {
      player = start_command("tone 100ms --then {then}")
      expect player.wait_for_exit(1s) == exit_code and player.stdout_bytes().size == size
    }
  })
}

test "a rehearsal player writes at the rate in PLAYOUT_RATE, and refuses a bad one" {
  (rate, exit_code, size, stderr) = each(
    ("8000", 0, 32_000, ""),
    ("abc", 2, 0, "playout: PLAYOUT_RATE isn't a number\n"),
    ("7999", 2, 0, "playout: PLAYOUT_RATE is out of range\n"),
  )
  scenarios.run(main, autostart: false, settings: ["PLAYOUT_RATE={rate}"], () => {
    player = start_command("tone 1s")
    expect player.wait_for_exit(1s) == exit_code
    expect player.stdout_bytes().size == size and player.stderr() == stderr
  })
}

fn has_folder(name: Str) -> Bool { main_host().edit_disk(disk => disk.is_folder(name)) }

test "run refuses a bad filler, before it makes the station's folder" {
  (name, size, reason) = each(
    ("odd", 5, "it isn't a whole number of 16-bit stereo frames"),
    ("zeros", 400, "it's silent, or has a silence of over two seconds"),
  )
  scenarios.run(main, autostart: false, () => {
    write_file(name, List.filled(size, u8(0)))
    expect run_command("run st --filler {name}")
      == CommandResult { exit_code: 1, stderr: "playout: {name} can't be the filler: {reason}\n" }
    expect not has_folder("st")
  })
}

test "it refuses a rate or a patience that's too low, and only makes the folder once it starts" {
  scenarios.run(main, autostart: false, () => {
    for option in ["--rate 7999", "--patience 2s"] {
      expect run_command("run st {option}").exit_code == 2 and not has_folder("st")
    }

    daemon = start_command("run st --rate 8000 --patience 3s")
    expect daemon.wait_for_exit(100ms) is none and has_folder("st")
  })
}

const night = "night 2027-03-01\nkeep 1s a play-a\nkeep 8s b play-b\nkeep 1s c play-c\n"

fn with_station(story: fn()) {
  scenarios.run(
    main,
    autostart: false,
    files: [("st/schedule.txt", night), ("hum", "AAAA")],
    () => {
      Exec.register("/bin/sh", Script { steps: [:stdout("AABB".repeat(64_000))] })
      story()
    },
  )
}

fn start_daemon() -> HostProcess { start_command("run st --rate 8000 --filler hum") }
fn log() -> Text { read_file("st/aired.log") else "" }
fn starts_of(command: Str) -> Int { Exec.calls.count(words => words.has(command)) }

test "a finished show isn't replayed after a power cut" {
  with_station(() => {
    _ = start_daemon()
    wait(3s)
    power_loss()
    _ = start_daemon()
    wait(9s)
    expect starts_of("play-a") == 1 and starts_of("play-b") == 2
    expect log().count("play    c from 0s") == 1 and log().contains("end     c ")
  })
}

test "wherever a save is cut short, a show that the log says is over isn't started again" {
  set_time_limit(120s)
  (syncs, is_skipped) = (each(0..=4), each(false, true))
  with_station(() => {
    // Its player has only 8s, so the clock alone can't tell a restart that it's over.
    write_file("st/schedule.txt", "night 2027-03-01\nkeep 1h a play-a\n")
    _ = start_daemon()
    wait(7s)
    set_disk_fault(:error_after(syncs), optional: true)
    if is_skipped { _ = start_command("skip st") }
    wait(1500ms)
    power_loss()
    set_disk_fault(:ok)
    is_logged = log().contains(" a aired ")
    _ = start_daemon()
    wait(1s)
    if is_logged { expect starts_of("play-a") == 1 }

    // The faults range from before the save to after it.
    if syncs == 0 { expect not is_logged }
    if syncs == 4 { expect is_logged }
  })
}

test "the log says roughly when a crash came" {
  tens = each(1, 3)
  with_station(() => {
    write_file("st/schedule.txt", "night 2027-03-01")
    _ = start_daemon()
    wait(10s * tens + 5s)
    power_loss()
    _ = start_daemon()
    wait(1s)
    expect log().contains("the last run is known to have aired until 2027-03-01T09:00:{tens}")
  })
}

test "the log says when the clock is behind the last save" {
  (as_of, is_behind) = each(("09:00:30", true), ("08:59:30", false))
  with_station(() => {
    write_file("st/progress.json", "\{\"as_of\":\"2027-03-01T{as_of}Z\"}")
    _ = start_daemon()
    wait(1s)
    expect log().contains("the last run is known to have aired until 2027-03-01T{as_of}")
    expect log().contains("the clock was behind") == is_behind
  })
}

test "a hung player that ignores SIGTERM is killed two seconds later" {
  with_station(() => {
    write_file("st/schedule.txt", "night 2027-03-01\nkeep 1h a play-a\n")
    Exec.register_once("/bin/sh", Script { steps: [:sleep(1h)], ignores_signals: true })
    _ = start_daemon()
    wait(9900ms)
    expect Exec.signals.is_empty()
    wait(2s)
    expect Exec.signals == [:term, :cont]
    wait(300ms)
    expect Exec.signals == [:term, :cont, :kill]
  })
}

test "a command that writes nothing is run again a second later, and the log says what it said" {
  code = each(0, 1)
  with_station(() => {
    write_file("st/schedule.txt", "night 2027-03-01\nkeep 1s a play-a\n")
    Exec.register_once("/bin/sh", Script { code, steps: [:stdout("AAB"), :stderr("no file\n")] })
    _ = start_daemon()
    wait(1s)
    expect starts_of("play-a") == 1
    wait(2s)
    expect starts_of("play-a") == 2 and log().contains("play    a from 0s")
    expect log().count(" retry   a ") == 1
    expect log().contains("exit code {code}, after saying: no file\n")
  })
}

test "the night goes on while the disk is full, and the records catch up" {
  with_station(() => {
    _ = start_daemon()
    wait(2s)
    set_disk_fault(:full)
    expect run_command("skip st") == CommandResult {
      exit_code: 1,
      stderr: "playout: skipped b, but that isn't saved yet, so a restart could undo it\n",
    }

    expect run_command("status st").stdout.ends_with("records: NOT BEING SAVED\n")
    set_disk_fault(:ok)
    wait(2s)
    expect log().count("skip    b ") == 1 and log().count("end     c ") == 1
    expect not run_command("status st").stdout.contains("records")
  })
}

test "a hung disk doesn't hold up the stream" {
  with_station(() => {
    _ = start_daemon()
    wait(500ms)
    set_disk_fault(:stalled("st/aired.log"))
    wait(12s)
    expect run_command("status st").stdout.ends_with("records: NOT BEING SAVED\n")
    set_disk_fault(:ok)
    wait(1s)
    expect log().contains("end     c ") and not log().contains("held up")
  })
}

test "a schedule that's waiting for the disk isn't lost to another volunteer's skip" {
  with_station(() => {
    later = "night 2027-03-01\n22:00 1h c play-c\n23:00 1h d play-d\n"
    write_file("new", later)
    _ = start_daemon()
    wait(500ms)
    set_disk_fault(:stalled("st/aired.log"))
    wait(1s)
    loading = start_command("load st new")
    wait(100ms)
    skipping = start_command("skip st d")
    wait(100ms)
    set_disk_fault(:ok)
    expect loading.wait_for_exit(1s) == 0 and skipping.wait_for_exit(1s) == 0
    power_loss()
    expect read_file("st/schedule.txt") == later
  })
}

test "damaged files don't keep the station off the air" {
  with_station(() => {
    write_file("st/progress.json", "\{")
    write_file("st/schedule.txt", "oops")
    _ = start_daemon()
    wait(1s)
    expect log().contains("progress.json is damaged") and log().contains("no schedule: line 1")
    expect run_command("status st").stdout.starts_with("playing: filler")
  })
}

test "whatever fails, a confirmed skip or load outlasts a power cut" {
  set_time_limit(120s)
  with_station(() => {
    // These are hours away, since a fault may take minutes.
    later = "night 2027-03-01\n22:00 1h c play-c\n"
    write_file("st/schedule.txt", later)
    write_file("new", "{later}23:00 1h d play-d\n")
    _ = start_daemon()
    wait(100ms)
    (skipped, loaded) = simulate(() => (run_command("skip st c"), run_command("load st new")))
    power_loss()
    _ = start_daemon()
    wait(100ms)
    status = run_command("status st")
    expect status.exit_code == 0
      and not log().contains("damaged")
      and not log().contains("no schedule")
    if skipped.exit_code == 0 { expect not status.stdout.contains("  c: ") }
    if loaded.exit_code == 0 { expect status.stdout.contains("  d: ") }
  })
}

test "unskip puts a skipped item back, or says why it can't" {
  with_station(() => {
    _ = start_daemon()
    wait(2s)
    expect run_command("skip st c").exit_code == 0
    expect run_command("unskip st c") == CommandResult { stdout: "put back c\n" }
    for (name, reason) in [
      ("a", "it has ended or been cut"),
      ("b", "it's under way"),
      ("c", "it's still to come"),
      ("d", "it isn't in the schedule"),
    ] {
      expect run_command("unskip st {name}")
        == CommandResult { exit_code: 1, stderr: "playout: {name} can't be put back: {reason}\n" }
    }

    wait(10s)
    expect log().count(" unskip ") == 1 and log().contains("unskip  c a volunteer put it back\n")
    expect log().contains("play    c from 0s") and log().contains("end     c ")
    expect run_command("unskip st").exit_code == 2
      and run_command("--help").stdout.contains("unskip")
  })
}

test "status lists a paused item and a missing encoder, and a missed show can't be put back" {
  with_station(() => {
    lines = "2027-03-01T08:59Z 5s pips x\nkeep 10s a x\n2027-03-01T09:00:05Z 5s news x"
    write_file("st/schedule.txt", "night 2027-03-01\n{lines}\n")
    Exec.register("/bin/sh", Script { steps: [:stdout("AABB".repeat(80_000))] })
    _ = start_daemon()
    wait(7s)
    status = run_command("status st").stdout.lines().map(line => Text(line))
    expect status.size == 4 and status[..2] == ["playing: news", "encoder: NOT READING"]
    expect status[2].starts_with("  news: ") and status[2].ends_with(", on now")
    expect status[3].starts_with("  a: ") and status[3].ends_with(", paused")
    expect run_command("unskip st pips") == CommandResult {
      exit_code: 1,
      stderr: "playout: pips can't be put back: it was missed, and not skipped\n",
    }
  })
}

test "an unskip isn't confirmed while the disk is full, and is saved once it's mended" {
  with_station(() => {
    _ = start_daemon()
    wait(1s)
    expect run_command("skip st c").exit_code == 0
    set_disk_fault(:full)
    expect run_command("unskip st c") == CommandResult {
      exit_code: 1,
      stderr: "playout: put back c, but that isn't saved yet, so a restart could undo it\n",
    }

    set_disk_fault(:ok)
    wait(1500ms)
    power_loss()
    _ = start_daemon()
    wait(100ms)
    expect run_command("status st").stdout.contains("  c: ")
  })
}

test "whatever fails, a confirmed unskip outlasts a power cut" {
  set_time_limit(120s)
  with_station(() => {
    write_file("st/schedule.txt", "night 2027-03-01\n22:00 1h c play-c\n")
    _ = start_daemon()
    wait(100ms)
    expect run_command("skip st c").exit_code == 0
    answer = simulate(() => run_command("unskip st c"))
    power_loss()
    _ = start_daemon()
    wait(100ms)
    status = run_command("status st")
    expect status.exit_code == 0 and not log().contains("damaged")

    // If it was lost, it can be asked for again.
    if answer.exit_code != 0 and not status.stdout.contains("  c: ") {
      expect run_command("unskip st c").exit_code == 0
    } else {
      expect status.stdout.contains("  c: ")
    }
  })
}

test "a progress.json that can't be read doesn't keep the station off the air" {
  with_station(() => {
    main_host().edit_disk(disk => { disk.denied = ["st/progress.json"] })
    _ = start_daemon()
    wait(500ms)
    expect run_command("status st").stdout.starts_with("playing: a\n")
  })
}

type Trouble = garbled | denied | is_folder

// Only the lock and the pipe are left out, since there can't be one stream without them.
test "whatever is wrong with a file or the disk, a restart goes on air" {
  set_time_limit(120s)
  path = each("st/schedule.txt", "st/progress.json", "st/aired.log", "st/control.sock")
  (trouble, fault) = (each(Trouble.all), each(DiskFault.ok, :full, :error))
  with_station(() => {
    write_file("st/lock", "")
    match trouble {
      :garbled => write_file(path, "\{")
      :denied => main_host().edit_disk(disk => { disk.denied = [path] })
      :is_folder => {
        main_host().edit_disk(disk => { _ = disk.files.swap_remove(path) })
        write_file("{path}/file", "")
      }
    }

    set_disk_fault(fault, optional: true)
    daemon = start_daemon()
    expect daemon.wait_for_exit(2s) is none
    expect starts_of("play-c") == if path == "st/schedule.txt" { 0 } else { 1 }
  })
}

test "the log is still kept when a new schedule can't be saved" {
  with_station(() => {
    write_file("new", "{night}# revised")
    _ = start_daemon()
    wait(500ms)
    main_host().edit_disk(disk => { disk.denied = ["st/schedule.txt"] })
    expect run_command("load st new").exit_code == 1
    wait(7s)
    expect log().count("end     c ") == 1 and log().contains("schedule.txt")
    main_host().edit_disk(disk => { disk.denied = [] })
    wait(1500ms)
    expect read_file("st/schedule.txt") == read_file("new")
  })
}

test "a stop says if records were lost" {
  is_sound = each(true, false)
  with_station(() => {
    write_file("st/schedule.txt", "night 2027-03-01\nkeep 1s a play-a\n")
    if not is_sound { write_file("st/progress.json/file", "") }
    daemon = start_daemon()
    wait(2s)
    daemon.signal(:term)
    expect daemon.wait_for_exit(5s) == if is_sound { 0 } else { 1 }
    expect daemon.stderr().contains("records were lost") == not is_sound
  })
}

test "whatever the disk does, a stop gives 0 if all the records are on it, and otherwise 1" {
  set_time_limit(120s)
  fault = each(
    DiskFault.ok,
    :full,
    :error,
    :error_after(1),
    :error_after(3),
    :stalled("st/aired.log"),
    :stalled("st/schedule.txt"),
  )
  (signal, is_mended) = (each(unix.SignalKind.term, :int, :hup), each(false, true))
  with_station(() => {
    write_file("new", "{night}# revised")
    daemon = start_daemon()
    wait(500ms)
    set_disk_fault(fault, optional: true)
    _ = start_command("load st new")
    wait(500ms)
    daemon.signal(signal)
    if is_mended {
      wait(9s)
      set_disk_fault(:ok)
    }

    exit_code = daemon.wait_for_exit(30s)
    power_loss()
    set_disk_fault(:ok)
    is_saved = log().ends_with("stopped\n") and read_file("st/schedule.txt") == read_file("new")
    expect exit_code == if is_saved { 0 } else { 1 }
    expect daemon.stderr().contains("records were lost") == not is_saved

    // A disk that's only slow is waited for.
    if fault is :ok or (fault is :stalled(_) and is_mended) { expect is_saved }
  })
}
