// Reads a game from its text, which has one setting, pool or tier on each line. README.md
// describes the format.
import unicode
import ./game {
  Amount, Ball, Condition, FourPlaces, Game, HitCount, Money, Pool, Prize, RiskLimit, RiskOdds,
  RiskPercent, Tier, TwoPlaces,
}
import ./summary_rows { SummaryRow }

// `line` is none if something is missing from the file as a whole.
pub data Mistake { line: Int?, message: Text }

type BadLine { message: Text }

// Whether a reserve's line is a mistake depends on the lines after it, so its number is kept.
type ReserveLine { sum: Money, line: Int }

// What the lines so far have said.
type Draft {
  name: Text? = none,
  price: Money? = none,
  budget: Amount? = none,
  risk: RiskLimit? = none,
  reserve: ReserveLine? = none,
  pools: List<Pool> = [],
  tiers: List<Tier> = [],
  tier_names: Set<Text> = Set(),  // as they're seen in print
}

pub fn parse(text: Str) -> Game {
  var draft = Draft {}
  for index, untrimmed in text.trim_prefix("\u{FEFF}").lines() {
    line = untrimmed.trim()
    if line.char_list().any(char => may_end_line(char)) {
      fail Mistake { line: index + 1, message: "this line has an unusual line break, so retype it" }
    }

    if line.is_empty() or line.starts_with("#") { continue }
    draft.add_line(line, index + 1) catch e { fail Mistake { line: index + 1, message: e.message } }
  }

  if draft.reserve is some(reserve) and draft.risk is none {
    fail Mistake { line: reserve.line, message: "a reserve needs a line such as 'risk: 1%'" }
  }

  price = draft.price else fail missing("price: 2.00")
  budget = draft.budget else fail missing("budget: 50%")
  if draft.pools.is_empty() { fail missing("pool main: pick 6 of 49") }
  if draft.tiers.is_empty() { fail missing("tier Third: 4 main pays 100") }
  Game {
    name: draft.name,
    price,
    budget,
    pools: draft.pools,
    tiers: draft.tiers,
    risk: draft.risk,
    reserve: draft.reserve?.sum else 0,
  }
}

// Some editors start a new line at these and others don't, so what follows one in a comment or a
// name may or may not be meant as a line of its own.
fn may_end_line(char: Char) -> Bool {
  char is '\r' | '\u{b}' | '\u{c}' | '\u{85}' | '\u{2028}' | '\u{2029}'
}

fn missing(example: Str) -> Mistake {
  Mistake { line: none, message: "the game needs a line such as '{example}'" }
}

fn bad_line(message: Str) -> BadLine { BadLine { message } }

fn Draft.add_line(edit self, line: Str, number: Int) {
  (label, some(untrimmed)) =
    line.cut(':') else fail bad_line("expected a colon, as in 'price: 2.00'")

  value = untrimmed.trim()
  words = label.words().list()
  match words {
    ["name"] => set_once(edit @name, "name", parse_name(value))
    ["price"] => set_once(edit @price, "price", parse_money(value))
    ["budget"] => set_once(edit @budget, "budget", parse_amount(value))
    ["risk"] => set_once(edit @risk, "risk", parse_risk(value))
    ["reserve"] =>
      set_once(edit @reserve, "reserve", ReserveLine { sum: parse_money(value), line: number })
    ["pool", name] => {
      if name == "and" {
        fail bad_line("a pool can't be named 'and', which joins a rule's conditions")
      }

      if @pools.any(pool => pool.name == name) { fail bad_line("two pools are named '{name}'") }
      @pools.push(parse_pool(name, value))
    }
    ["pool", ..] => fail bad_line("a pool needs a name of one word, as in 'pool main:'")
    ["tier", _, ..] => {
      name = words[1..].join(" ")
      seen = as_seen(name)
      if SummaryRow.all.any(row => unicode.equals_no_case(row.label, seen)) {
        fail bad_line("a tier can't be named '{name}', like one of the report's summary rows")
      }

      if @tier_names.has(seen) { fail bad_line("two tiers are named '{seen}'") }
      @tier_names.add(seen)
      @tiers.push(parse_tier(name, value, @pools))
    }
    ["tier"] => fail bad_line("a tier needs a name, as in 'tier Jackpot:'")
    else => fail bad_line(
      "expected name, price, budget, risk, reserve, pool or tier, but found '{label}'"
    )
  }
}

// How the name looks in print, where any kind of space parts two words and some characters don't
// show at all.
fn as_seen(name: Str) -> Text {
  var visible = ""
  for char in name.chars {
    if not unicode.is_default_ignorable(char) { visible.push_char(char) }
  }

  unicode.words(visible).join(" ")
}

fn parse_name(text: Str) -> Text {
  if as_seen(text).words().has("#") {
    fail bad_line("a comment needs its own line, so # can't stand alone in the name")
  }

  // A tab would print as a garbled character.
  text.replace("\t", " ")
}

fn set_once<T>(edit setting: T?, label: Str, take value: T) {
  if setting is not none { fail bad_line("the {label} is given twice") }
  setting = value
}

// Reads "pick 10 of 80, draw 20, bonus 1", of which only the first part is required.
fn parse_pool(name: Str, text: Str) -> Pool {
  parts = text.split(',').map(part => part.words().list())
  ["pick", picks_word, "of", balls_word] = parts[0] else fail bad_line(pool_help)
  picks = parse_count(picks_word)
  balls = parse_count(balls_word)

  var given_drawn: Int? = none, given_bonus: Int? = none
  for part in parts[1..] {
    match part {
      ["draw", count] => set_once(edit given_drawn, "draw", parse_count(count))
      ["bonus", count] => set_once(edit given_bonus, "bonus", parse_count(count))
      else => fail bad_line(pool_help)
    }
  }

  drawn = given_drawn else picks
  bonus = given_bonus else 0
  if not (1 <= picks <= balls) { fail bad_line("can't pick {picks} of {balls} balls") }
  if not (1 <= drawn <= balls) { fail bad_line("can't draw {drawn} of {balls} balls") }
  if bonus > balls - drawn {
    fail bad_line("can't draw {bonus} bonus from the {balls - drawn} balls that are left")
  }

  Pool { name, balls, picks, drawn, bonus }
}

const pool_help = "expected a pool such as 'pick 6 of 49' or 'pick 10 of 80, draw 20, bonus 1'"

// Reads "5 main and 1 main bonus pays 2,000".
fn parse_tier(name: Str, text: Str, pools: [Pool]) -> Tier {
  words = text.words().list()
  last_two = words.last_items(2)
  prize: Prize = match last_two {
    ["pays", sum] => :fixed(parse_money(sum))
    ["shares", sum] => :shared(parse_amount(sum))
    else => fail bad_line("a tier ends with its prize, as in 'pays 10' or 'shares 20%'")
  }

  rule = words[..words.size - 2]
  conditions = rule.split_where(word => word == "and").map(part => parse_condition(part, pools))
  Tier { name, conditions, prize }
}

fn parse_condition(words: [Str], pools: [Pool]) -> Condition {
  match words {
    ["exactly", count, ..] => condition_on(words[2..], :exactly(parse_count(count)), pools)
    ["at", "least", count, ..] => condition_on(words[3..], :at_least(parse_count(count)), pools)
    [word, ..] => {
      count = parse_count(word)

      // Every line has at least 0 matches, which is seldom what a bare 0 is meant to say.
      if count == 0 {
        fail bad_line("0 is unclear here, so write 'exactly 0' or 'at least 0'")
      }

      condition_on(words[1..], :at_least(count), pools)
    }
    [] => fail bad_line(condition_help)
  }
}

fn condition_on(words: [Str], count: HitCount, pools: [Pool]) -> Condition {
  ball: Ball = match words {
    [_] => :main
    [_, "bonus"] => :bonus
    else => fail bad_line(condition_help)
  }

  pool = pools.find_where(pool => pool.name == words[0]) else {
    if words[0] == "bonus" {
      fail bad_line("name the bonus ball's pool, as in '1 main bonus'")
    }

    fail bad_line("no pool above this line is named '{words[0]}'")
  }

  Condition { pool, ball, count }
}

const condition_help = "expected a rule such as '4 main' or 'exactly 5 main and 1 main bonus'"

// The largest Int is left out, since the counting goes one past a number of balls.
fn parse_count(word: Str) -> Int {
  count = word.to_int()
  if count is some(number) and word[0].is_digit() and number < Int.max_value() { return number }
  fail bad_line("expected a number of balls, but found '{word}'")
}

fn parse_amount(word: Str) -> Amount {
  number = word.strip_suffix("%") else return :money(parse_money(word))
  if plain_number(number, 4) is some(digits) and FourPlaces.read(digits) is some(percent) {
    return :of_takings(percent)
  }

  fail bad_line("expected a percentage with at most 4 decimal places, but found '{word}'")
}

// Reads "1%" or "1 in 1,000".
fn parse_risk(text: Str) -> RiskLimit {
  if text.words().list() is ["1", "in", word] {
    if plain_number(word, 0)?.to_int() is some(number) and RiskOdds.of(number) is some(odds) {
      return :one_in(odds)
    }

    fail bad_line("expected 1 in a whole number from 2 to 1,000,000,000, but found '{text}'")
  }

  if text.ends_with("%") and parse_amount(text) is :of_takings(percent) {
    return :percent(RiskPercent.of(percent) else fail bad_line("the risk has to be below 100%"))
  }

  fail bad_line("expected a risk such as '1%' or '1 in 1,000', but found '{text}'")
}

fn parse_money(word: Str) -> Money {
  if plain_number(word, 2) is some(digits) and TwoPlaces.read(digits) is some(money) {
    return money
  }

  fail bad_line("expected a sum of money such as 2.50 or 1,000, but found '{word}'")
}

// Returns a number without its commas. Some countries write 1,50 for one and a half, and 1.000 for
// a thousand. Those are refused, so that they can't be misread.
fn plain_number(word: Str, max_places: Int) -> Text? {
  plain = word.replace(",", "")
  if word != plain and (word != plain.with_commas() or word.starts_with("0")) { return none }
  if not plain.bytes.all(byte => byte.is_digit() or byte == '.') { return none }
  if plain.cut('.') is (_, some(places)) and places.size > max_places { return none }
  plain
}
