// The first run that README.md shows.
import server/scenarios { run_command }
import ../main { with_tool }

const readme: [u8] = embed "../../README.md"

test "each command in README.md's first run prints what's shown" with scenarios {
  text = readme.utf8_lossy()
  sessions = text.split_text("```console\n$ leaks ")[1..].map(rest => rest.cut_text("```").0)
  expect sessions.size == 4
  with_tool(() => {
    for session in sessions {
      (command, some(shown)) = session.cut('\n') else panic("output follows the command")
      stdout = run_command(command).stdout
      match shown.cut_text("…\n") {
        (start, some(end)) => expect stdout.starts_with(start) and stdout.ends_with(end)
        (whole, none) => expect stdout == whole
      }
    }
  })
}
