// These run the real main on a simulated machine.
import server/scenarios { CommandResult, run_command, write_file }

with scenarios

test "check counts the items, or names the line that's wrong" {
  scenarios.run(main, autostart: false, () => {
    write_file("good", "night 2027-03-01\n23:00 5m news x\nkeep 1h talk x\n")
    write_file("bad", "night 2027-03-01\n23:00 5m news\n")
    expect run_command("check good")
      == CommandResult { stdout: "2 items for the night of 2027-03-01\n" }
    expect run_command("check bad") == CommandResult {
      exit_code: 1,
      stderr: "playout: bad: line 2: expected a start, a length, a name and a command\n",
    }

    expect run_command("check missing").exit_code == 1
  })
}
