// prizecheck GAME --entries N [--fewest M] [--cover POOL=N]... [--effort N]
// prizecheck GAME --poster
//
// Reads the game's file and prints the report or the poster. Only this module does any input or
// output.
import big { Integer }
import cli
import io
import system
import ./budget { EntryCount, Forecast }
import ./cover
import ./effort { Effort, Level }
import ./entry { Entry }
import ./game { Game, RiskLimit }
import ./game_file
import ./odds
import ./prizes { Prizes }
import ./report
import ./reserve { Reserve, Sales }
import ./running_short
import ./shortfall

// Works out the exact odds of each prize tier in a number-drawing game, and checks the prizes
// against a payout budget.
data Options {
  game: cli.File,        // the file that describes the game
  entries: EntryCount?,  // how many random entries are sold (required, except with --poster)
  fewest: EntryCount?,   // find the reserve for any number of entries from M up to --entries
  cover: List<Text>,     // each entry holds N of this pool's numbers, and plays all their lines
  // spend up to about N seconds and 25N MB on each chance, and on the reserve (60 by default)
  effort: Level?,
  poster: Bool,  // print only the odds, for players, in place of the report
}

Options is cli.Cli {
  game as "GAME",
  entries as "-n --entries N",
  fewest as "--fewest M",
  cover as "--cover POOL=N",
  effort as "--effort N"
}

// It isn't the field's default, because --poster has to know whether --effort was given.
fn Options.effort_level(self) -> Level { @effort else 60 }

// The options that were given and that only the report takes.
fn Options.report_only(self) -> List<Text> {
  var given = List<Text>()
  if @entries is not none { given.push("--entries") }
  if @fewest is not none { given.push("--fewest") }
  if not @cover.is_empty() { given.push("--cover") }
  if @effort is not none { given.push("--effort") }
  given
}

// The ways that a run can fail. Each one holds the message for the user.
type Failure = bad_input(Text) | write_failed(Text)

fn print(text: Str) {
  io.write_stdout(text) catch e { fail Failure.write_failed("the output is incomplete: {e}") }
}

fn run() -> u8 {
  // The help goes through `print` too, so that losing it is reported in the same way.
  options = cli.read<Options>("prizecheck", prints_help: false) catch e {
    if e.reason is not :help { return cli.report(e) }
    print(e.help.map(line => "{line}\n").join(""))
    return 0
  }

  if options.poster { print_poster(options) } else { print_report(options) }
}

fn read_game(options: Options) -> Game {
  text = io.read_text(options.game.path()) catch e { fail Failure.bad_input("{e}") }
  game_file.parse(text) catch mistake {
    place: Text = if mistake.line is some(number) { ":{number}" } else { "" }
    fail Failure.bad_input("{options.game.text()}{place}: {mistake.message}")
  }
}

// Returns the exit code.
fn print_poster(options: Options) -> u8 {
  refused = options.report_only()
  if not refused.is_empty() {
    fail Failure.bad_input("--poster can't be used with {refused.join(" or ")}")
  }

  game = read_game(options)
  line = odds.of_line(game)
  print(report.poster(game, line))

  // The warnings are for the charity, so they stay off the poster.
  warnings = report.warnings(game, line)
  if not warnings.is_empty() { io.print_error(warnings.trim_end()) }
  if line.unwinnable.is_empty() { 0 } else { 1 }
}

// Returns the exit code.
fn print_report(options: Options) -> u8 {
  entries = options.entries else fail Failure.bad_input("--entries is needed (see --help)")
  game = read_game(options)
  held = cover.held_numbers(game.pools, options.cover) catch e { fail Failure.bad_input(e.message) }

  if options.fewest is some(fewest) {
    if fewest > entries {
      fail Failure.bad_input("--fewest {fewest}: that's more than --entries")
    }

    if game.risk is none {
      fail Failure.bad_input("--fewest {fewest}: the game needs a line such as 'risk: 1%'")
    }
  }

  print(report.summary(game))
  line = odds.of_line(game)
  print("\n" + report.line_odds(game, line))
  warnings = report.warnings(game, line)
  if not warnings.is_empty() { print("\n" + warnings) }

  entry = Entry.new(game, held)
  if entry.lines.to_int() != 1 {
    print("\n" + report.entry_odds(game, entry))
    print("\n" + report.entry_winnings(game, entry))
  }

  forecast = Forecast.new(game, entry, entries)
  is_within_budget = forecast.is_within_budget()
  print("\n" + report.payouts(game, entry, forecast))
  print("\n" + report.budget_verdict(forecast, is_within_budget))

  // This can take far longer than the rest, which has all been printed by now.
  var effort = Effort.new(options.effort_level())
  print(report.shortfall_chance(shortfall.chance(game, entry, entries, edit effort)))

  has_enough = if game.risk is some(risk) {
    check_reserve(game, entry, entries, risk, options)
  } else {
    true
  }

  if is_within_budget and line.unwinnable.is_empty() and has_enough { 0 } else { 1 }
}

// Prints the lines about the reserve, and returns whether it's known to be enough.
fn check_reserve(
  game: Game,
  entry: Entry,
  entries: EntryCount,
  risk: RiskLimit,
  options: Options,
) -> Bool {
  prizes = Prizes.new(game, entry)
  sum = Integer.from_int(game.reserve.units)
  var chance_effort = Effort.new(options.effort_level())
  chance = running_short.chance(prizes, entries, sum, edit chance_effort)
  print("\n" + report.running_short_chance(chance, game.reserve))

  sales = Sales { fewest: options.fewest else entries, most: entries }
  set_aside = Reserve { sum, short_chance: chance.bounds() }
  var search_effort = Effort.new(options.effort_level())
  needed = reserve.needed(prizes, risk.chance(), sales, set_aside, edit search_effort)
  print(report.reserve_needed(needed, risk, if options.fewest is none { none } else { sales }))

  verdict = needed.verdict(set_aside.sum)
  print(report.reserve_verdict(verdict))
  verdict == :enough
}

// Prints the message on standard error, with any control characters escaped, and returns the code.
fn report_error(exit_code: u8, message: Str) -> u8 {
  io.report(exit_code, "prizecheck: {system.unquoted_line(message)}")
}

fn main() -> u8 {
  run() catch failure {
    match failure {
      :bad_input(message) => report_error(2, message)
      :write_failed(message) => report_error(3, message)
    }
  }
}
