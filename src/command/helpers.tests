// The tests in this folder run the real main on a simulated machine, and have a file for each
// subject. These are the helpers that they share.
import server/scenarios { CommandResult, run_command }
import ../main

// Runs a test's commands on a machine where the file "game" has this text.
pub fn with_game(text: Str, scene: fn()) {
  scenarios.run(main.main, autostart: false, files: [("game", text)], scene)
}

// Whether the output has this line, however its columns are spaced.
pub fn has_row(output: Str, row: Str) -> Bool {
  output.lines().any(line => line.words().list().join(" ") == row)
}

pub fn expect_poster(game: Str, poster: Str) {
  with_game(game, () => {
    expect run_command(each("game --poster", "--poster game"))
      == CommandResult { exit_code: 0, stdout: "{poster}\n" }
  })
}

// The command prints just this report, and nothing on standard error.
pub fn expect_report(game: Str, arguments: Str, exit_code: Int, report: Str) {
  with_game(game, () => {
    expect run_command(arguments) == CommandResult { exit_code, stdout: "{report}\n" }
  })
}
