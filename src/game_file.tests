import ./budget { Forecast }
import ./command/printed { table_rows }
import ./entry { Entry }
import ./model { GameSeed }
import ./odds
import ./report

const full_game = """
  # A comment
  name: Lotto: the #1 draw
  price: 2.50
  budget: 47.5%

  pool main: pick 6 of 49, bonus 1
  pool keno: pick 4 of 80, draw 20
  tier Top  prize: 6 main and at least 0 keno shares 10,000
  tier Second: 5 main and 1 main bonus shares 20%
  tier Nothing: exactly 0 keno pays 1,000.5
  """

test "every part of a game is read" {
  expect parse(full_game) == Game {
    name: "Lotto: the #1 draw",
    price: 2.50,
    budget: :of_takings(47.5),
    pools: [
      Pool { name: "main", balls: 49, picks: 6, drawn: 6, bonus: 1 },
      Pool { name: "keno", balls: 80, picks: 4, drawn: 20, bonus: 0 },
    ],
    tiers: [
      Tier {
        name: "Top prize",
        conditions: [
          Condition { pool: 0, ball: :main, count: :at_least(6) },
          Condition { pool: 1, ball: :main, count: :at_least(0) },
        ],
        prize: :shared(:money(10_000)),
      },
      Tier {
        name: "Second",
        conditions: [
          Condition { pool: 0, ball: :main, count: :at_least(5) },
          Condition { pool: 0, ball: :bonus, count: :at_least(1) },
        ],
        prize: :shared(:of_takings(20)),
      },
      Tier {
        name: "Nothing",
        conditions: [Condition { pool: 1, ball: :main, count: :exactly(0) }],
        prize: :fixed(1000.50),
      },
    ],
  }
}

test "any game reads back as it was written" (seed: GameSeed, price: Money, budget: Amount) {
  game = Game { ..seed.game(max_balls: 200), price, budget }
  if not game.tiers.is_empty() { expect parse(model.file_text(game)) == game }
}

test "so does any risk and reserve" (risk: RiskLimit, reserve: Money) {
  game = Game { ..parse(full_game), name: none, risk, reserve }
  expect parse(model.file_text(game)) == game
}

test "a risk and a reserve may each go on any line, but only once" {
  lines = full_game.lines()
  at = each(0..=lines.size)
  (before, after) = (lines[..at].join("\n"), lines[at..].join("\n"))
  text = "{before}\nreserve: 1,250.5\n{after}\nrisk: 1  in 1,000"
  expect parse(text) == Game { ..parse(full_game), risk: :one_in(1000), reserve: 1250.50 }
  expect parse("{before}\nrisk: 0%\n{after}") == Game { ..parse(full_game), risk: :percent(0) }
  expect parse("{text}\n{each("risk: 1%", "reserve: 1")}") fails Mistake { message, .. }
    and message.ends_with("is given twice")
}

test "a file from a Windows editor reads the same" {
  expect parse("\u{FEFF}" + full_game.replace("\n", "\r\n")) == parse(full_game)
}

test "a tier isn't lost in a comment that ends with a lone carriage return" {
  text = "{full_game}\n# The consolation prize\rtier Two: 2 main pays 100"
  expect parse(text) fails Mistake { line: 11, .. }
}

// Every character that Unicode says ends a line.
const line_breaks: List<Text> = ["\n", "\r", "\u{b}", "\u{c}", "\u{85}", "\u{2028}", "\u{2029}"]

test "however a line ends, the game is read in full or is refused" {
  lines = "{full_game}\n# A comment\ntier Two: 2 main pays 100".lines()
  at = each(1..lines.size)
  text = lines[..at].join("\n") + each(line_breaks) + lines[at..].join("\n")
  game = parse(text) catch e {
    expect e.line == at
    return
  }

  expect game == parse(lines.join("\n"))
}

// The names are all the words of the format, and others that a game's file has.
test "a pool's name is refused on its own line, or works in every kind of condition" {
  word = each(Set.of(full_game.replace(":", "").words().list()).keys())
  name = each(copy word, word.upper_ascii())
  rule = "2 POOL and exactly 1 POOL bonus and at least 0 POOL"
  text = "price: 1\nbudget: 1\npool POOL: pick 4 of 20, bonus 1\ntier Top: {rule} pays 1"
  game = parse(text.replace("POOL", name)) catch e {
    expect e.line == 3 and name == "and"
    return
  }

  expect game.pools[0].name == name and game.tiers == parse(text).tiers
}

// Text that's pasted from a document may have any of these spaces, and of these unseen marks.
const spaces: List<Text> = [" ", "  ", "\t", "\u{a0}", " \u{2009}", "\u{202f}", "\u{3000}"]
const marks: List<Text> = ["", "\u{ad}", "\u{61c}", "\u{200b}", "\u{200e}", "\u{200f}", "\u{feff}"]

// How one character is typed.
data KeySeed { is_capital: Bool, space: u8, mark: u8 }

fn retyped(text: Str, keys: [KeySeed]) -> Text {
  var typed = ""
  for at, char in text.char_list() {
    is_capital = keys[at % keys.size].is_capital
    typed.add(if is_capital { "{char}".upper_ascii() } else { "{char}".lower_ascii() })
  }

  respaced(typed, keys)
}

// Changes only the spacing and the unseen marks.
fn respaced(text: Str, keys: [KeySeed]) -> Text {
  var typed = ""
  for at, char in text.char_list() {
    key = keys[at % keys.size]
    typed.add(if char == ' ' { spaces[Int(key.space) % spaces.size] } else { "{char}" })
    typed.add(marks[Int(key.mark) % marks.size])
  }

  typed
}

// The labels of the rows that aren't a tier's, in a report that has them all.
fn printed_labels(game: Game) -> List<Text> {
  entry = Entry.new(game, game.pools.map(pool => pool.balls))
  tables = [
    report.line_odds(game, odds.of_line(game)),
    report.entry_odds(game, entry),
    report.payouts(game, entry, Forecast.new(game, entry, 1)),
  ]

  tables.flat_map(text => copy table_rows(text, "").keys()[game.tiers.size..])
}

test "no tier can have the name of any summary row, however it's typed" (keys: [KeySeed; 16]) {
  start = "price: 1\nbudget: 1\npool main: pick 2 of 4\ntier Hamper: 2 main pays 0"
  labels = printed_labels(parse(start))
  expect Set.of(labels).size == 5
  for label in labels {
    name = retyped(" {label} ", keys)
    text = "{start}\ntier {name}: 1 main pays 1"
    expect parse(text) fails Mistake { line: 5, .. }
    for longer in ["{name} wipeout", "Grand {name}"] {
      expect parse("{start}\ntier {longer}: 1 main pays 1").tiers.size == 2
    }
  }
}

const distinct_names: List<Text> = ["Match 3", "match 3", "Match3", "Match 3 b", "Mat ch 3"]

test "two tiers are refused just when their names look the same, however they're spaced" (
  keys: ([KeySeed; 16], [KeySeed; 16]),
) {
  start = "price: 1\nbudget: 1\npool main: pick 2 of 4"
  for first in distinct_names {
    for second in distinct_names {
      text = """
        {start}
        tier {respaced(" {first} ", keys.0)}: 2 main pays 2
        tier Between: 1 main pays 1
        tier {respaced(" {second} ", keys.1)}: exactly 0 main pays 1
        """

      if first == second {
        expect parse(text) fails Mistake { line: 6, .. }
      } else {
        expect parse(text).tiers.size == 3
      }
    }
  }
}

const title_words: List<Text> = ["Lotto", "#", "#3", "C#", "##", "50%"]

test "a title is refused just when # is one of its words, however it's spaced" (
  picks: [u8; 3],
  more: u8,
  keys: [KeySeed; 16],
) {
  words = picks[..1 + Int(more) % 3].map(pick => title_words[Int(pick) % title_words.size])
  name = respaced(words.join(" "), keys)
  text = "price: 1\nname: {name}\nbudget: 1\npool main: pick 2 of 4\ntier Top: 2 main pays 1"
  if words.has("#") {
    expect parse(text) fails Mistake { line: 2, .. }
  } else {
    game = parse(text)
    expect not (report.summary(game) + report.poster(game, odds.of_line(game))).contains("\u{FFFD}")
  }
}

const refusals: List<(Text, Text)> = [
  ("price 2", "expected a colon"),
  ("cost: 2", "but found 'cost'"),
  ("budget: 1", "the budget is given twice"),
  ("price:", "expected a sum of money"),
  ("price: -1", "expected a sum of money"),
  ("price: 1,50", "expected a sum of money"),
  ("price: 0,500", "expected a sum of money"),
  ("price: 1.000", "expected a sum of money"),
  ("price: 1e3", "expected a sum of money"),
  ("price: 99999999999999999999", "expected a sum of money"),
  ("risk:", "expected a risk such as"),
  ("risk: 0.01", "expected a risk such as"),
  ("risk: 2 in 100", "expected a risk such as"),
  ("risk: 100%", "below 100%"),
  ("risk: -1%", "expected a percentage"),
  ("risk: 0.00001%", "expected a percentage"),
  ("risk: 1 in 1", "from 2 to 1,000,000,000"),
  ("risk: 1 in 1,000,000,001", "from 2 to 1,000,000,000"),
  ("risk: 1 in 99999999999999999999", "from 2 to 1,000,000,000"),
  ("risk: 1 in 1.000", "a whole number"),
  ("risk: 1 in 10.", "a whole number"),
  ("risk: 1 in 10,00", "a whole number"),
  ("risk: 1 in +10", "a whole number"),
  ("reserve: 5%", "expected a sum of money"),
  ("reserve: -5", "expected a sum of money"),
  ("reserve: 0", "a reserve needs a line such as 'risk: 1%'"),
  ("pool: pick 1 of 2", "a name of one word"),
  ("pool main: pick 1 of 2", "two pools are named 'main'"),
  ("pool star:", "expected a pool such as"),
  ("pool star: pick 1 of 2, extra 1", "expected a pool such as"),
  ("pool star: pick 0 of 2", "can't pick 0 of 2"),
  ("pool star: pick 3 of 2", "can't pick 3 of 2"),
  ("pool star: pick 1 of 2, draw 3", "can't draw 3 of 2"),
  ("pool star: pick 1 of 2, draw 1, draw 1", "the draw is given twice"),
  ("pool star: pick 1 of 2, bonus 2", "can't draw 2 bonus"),
  ("pool star: pick 1 of 2, bonus -1", "expected a number of balls"),
  ("pool star: pick 9223372036854775807 of 9223372036854775807", "expected a number of balls"),
  ("tier: 1 main pays 1", "a tier needs a name"),
  ("tier Top: 1 main pays 1", "two tiers are named 'Top'"),
  ("tier Low: 1 main", "a tier ends with its prize"),
  ("tier Low: pays 1", "expected a rule such as"),
  ("tier Low: 1 main and pays 1", "expected a rule such as"),
  ("tier Low: 0 main pays 1", "0 is unclear"),
  ("tier Low: 1 star pays 1", "no pool above this line is named 'star'"),
  ("tier Low: 1 bonus pays 1", "name the bonus ball's pool"),
  ("tier Low: 1 main pays 5%", "expected a sum of money"),
  ("tier Low: 1 main shares 0.00001%", "expected a percentage"),
]

test "a bad line is refused, with its number and the reason" {
  (line, reason) = each(refusals)
  _ = parse("budget: 5\npool main: pick 2 of 5\ntier Top: 2 main pays 1\n\n{line}") catch e {
    expect e.line == 5
    expect e.message.contains(reason)
    return
  }

  panic("accepted: {line}")
}

test "a game needs a price, a budget, a pool and a tier" {
  lines = ["price: 1", "budget: 1", "pool main: pick 1 of 2"]
  expect parse(lines[..each(0..=3)].join("\n")) fails Mistake { line: none, .. }
}

test "a damaged file is read or refused, without a panic" (position: u16, new_byte: u8?) {
  var bytes = copy full_game.bytes
  index = Int(position) % bytes.size
  if new_byte is some(byte) { bytes[index] = byte } else { bytes.truncate(index) }
  _ = parse(bytes.utf8_lossy()) catch _ { return }
}
