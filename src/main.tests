// Runs the real main on a simulated machine. Its tests are in commands/, a file for each subject.
import server/scenarios { start_command, write_file }
import ./commands/economies { update }

pub fn with_tool(scene: fn()) {
  scenarios.run(main, autostart: false, () => {
    write_file("update.txt", update)
    scene()
  })
}

test "a reader that goes away ends the tool with 141" with scenarios {
  with_tool(() => {
    process = start_command("replay update.txt 화살_구매:1")
    process.close_output()
    expect process.wait_for_exit(1m) == 141
  })
}
