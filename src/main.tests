// These tests run the real main on a simulated machine.
import server/scenarios { CommandResult, run_command }

test "the list is read, or refused" with scenarios {
  list = "serial,old_port,new_port,profile\nX,a,b,gold\n"
  scenarios.run(main, autostart: false, files: [("list.csv", list)], () => {
    expect run_command("list.csv") == CommandResult { stdout: "1 move listed\n" }
    expect run_command("missing.csv").exit_code == 2
  })
}
