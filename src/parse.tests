import ./samples { Sample }
import ./trade { Flow }

const every_part = """
  items gold, ore bar  # a comment
  discount guild 10%, round total floor
  fee tax 5%, round fee ceil per unit, min 7
  bonus event 25%, unrounded

  recipe smelt, batch 1..99
    pay 3 ore, guild
    pay 1,000 gold flat, tax
    get 1/2 bar, event, round half-up
  shop sell
    pay 1 bar
    get 30 gold, tax
  """

test "every part of the format is read" {
  economy = parse_economy(every_part)
  expect economy.trade(0, 3).flows
    == [Flow { item: 1, paid: 8 }, Flow { item: 0, paid: 1050 }, Flow { item: 2, got: 2 }]
  expect economy.trade(1, 1).net(0) == 23
  expect economy.trade(1, 10).net(0) == 280
  expect economy.rules.map(rule => "{rule.line_number} {rule.subject}")
    == ["2 the total after guild", "3 the fee tax", "9 bar in smelt"]
}

test "a random file is read as it was meant" (seed: u32) {
  sample = Sample(seed)
  expect parse_economy(sample.text) == sample.game
}

test "a file from Windows, or with Hangul in separate letters, reads the same" {
  text = "items 골드 화살\nshop 구매\npay 3 골드\nget 1 화살\n"
  expect parse_economy("\u{feff}{text.replace("\n", "\r\n")}") == parse_economy(text)
  expect parse_economy(text.replace("3 골드", unicode.nfd("3 골드"))) == parse_economy(text)
}

test "an intended loop's actions can be in any order" {
  line = each("intended smelt sell", "  intended sell smelt # a route", "intended sell, smelt")
  expect parse_economy("{every_part}\n{line}")
    == Economy { ..parse_economy(every_part), intended: [[0, 1]] }
}

test "an `intended` line ends an action" {
  expect mistake_in("{every_part}\nintended sell\nget 1 ore") == Mistake {
    line_number: 14,
    message: "this `get` is in no action, since sell was ended by line 13, which is a declaration",
  }
}

test "a mistake is refused with its line" {
  line = each(
    "sell 3 gold",
    ", shop a",
    "items ore",
    "pay 3 glod",
    "pay 3",
    "pay 3 gold guild",
    "pay 3 gold, gild",
    "pay 3 gold, event, round floor",
    "get 3 gold, guild",
    "get 3 gold flat",
    "get 1.5 gold",
    "get 1.5 gold, tax",
    "get 4 gold, round floor, event",
    "get 1 gold, round",
    "fee tax 1%, unrounded",
    "fee toll 1%",
    "fee toll 1, unrounded",
    "fee toll 1%, round floor",
    "fee toll 1%, round discount floor",
    "fee toll 1%, round fee floor, round total ceil",
    "fee toll 1%, unrounded, min 1, min 2",
    "discount sale 101%, unrounded",
    "discount sale 5%, unrounded, min 1",
    "shop sell\npay 1 gold\nget 1 ore",
    "shop buy ore\npay 1 gold\nget 1 ore",
    "shop buy, batch\npay 1 gold\nget 1 ore",
    "shop gift\nget 1 ore",
    "shop bin\npay 1 ore",
    "intended",
    "intended , # smelt sell",
    "intended smelt sel",
    "intended smelt, sel",
    "intended gold",
    "intended smelt sell smelt",
    "intended sell, sell",
    "intended sell buy\nshop buy\npay 1 gold\nget 1 bar",
  )

  expect parse_economy("{every_part}\n{line}") fails Mistake { line_number: 13, .. }
}

test "an empty file, a stray formula and CP949 are refused" {
  expect parse_economy("") fails Mistake { line_number: 1, .. }
  expect parse_economy("items a\npay 1 a") fails Mistake { line_number: 2, .. }
  expect parse_economy(concat(["\nitems ", [0xb0, 0xf1]])) fails Mistake { line_number: 2, .. }
}

test "a comment can't hide the lines after a lone CR" {
  pasted = "# new\rshop buy\rpay 1 gold\rget 1 bar\r"
  expect parse_economy("{every_part}\n{pasted}") fails Mistake { line_number: 13, .. }
}

test "a # in a name can't hide the rest of its line" {
  expect parse_economy("{every_part}\nitems coin#1 coin#2") fails Mistake { line_number: 13, .. }
}

// These are all of Unicode's line breaks, and an editor may start a new line at any of them.
test "with comments and any line break, a file is refused or else read in full" (
  seed: u32,
  position: u16,
) {
  line_break = each("\n", "\r\n", "\r", "\u{b}", "\u{c}", "\u{85}", "\u{2028}", "\u{2029}")
  sample = Sample(seed)
  lines = sample.text.lines()
  at = 1 + Int(position) % (lines.size - 1)
  text = "{lines[..at].join("\n")} # see PR#7{line_break}{lines[at..].join("\n")}"
  economy = parse_economy(text) catch mistake {
    expect not line_break.ends_with("\n") and mistake.line_number == at
    return
  }

  expect economy == sample.game
}

test "a # that's joined to any word is refused with its line" (seed: u32, position: u16) {
  text = Sample(seed).text
  at = 1 + Int(position) % text.size
  if text[at - 1].is_space() { return }

  _ = parse_economy("{text[..at]}#{text[at..]}") catch mistake {
    expect mistake.line_number == text[..at].count("\n") + 1
    return
  }

  panic("the rest of the line was taken for a comment")
}

fn is_formula(line: Str) -> Bool { line.words().first() is "pay" | "get" }

fn begins_action(line: Str) -> Bool { line.words().first() is "shop" | "recipe" | "salvage" }

// Lines that can be added anywhere without changing what a formula says. NAME is for a new name.
table Filler   | line: Str                     | ends_action: Bool {
  empty        | ""                            | true
  spaces       | " \t"                         | true
  wide_spaces  | "\u{3000}\u{a0}\u{c}"         | true
  items        | "items NAME"                  | true
  no_items     | "  items # none yet"          | true
  discount     | "discount NAME 1%, unrounded" | true
  fee          | "fee NAME 1%, unrounded"      | true
  bonus        | "bonus NAME 1%, unrounded"    | true
  bare_comment | "#"                           | false
  old_shop     | "# shop NAME"                 | false
  old_formula  | " \u{3000}# pay 1 gold"       | false
}

test "with lines added anywhere, a formula is refused just if it's parted from its action" (
  seed: u32,
  position: u16,
  fillers: List<Filler>,
) {
  sample = Sample(seed)
  lines = sample.text.lines().map(line => "{line}")
  at = Int(position) % (lines.size + 1)
  added = List.filled_by(fillers.size, i => fillers[i].line.replace("NAME", "new{i}"))
  text = (lines[..at] + added + lines[at..]).join(each("\n", "\r\n"))

  if fillers.find_where(filler => filler.ends_action) is some(first)
      and lines.get(at) is some(next)
      and is_formula(next) {
    above = sample.game.actions.last_where(action => action.line_number <= at)
      else panic("a sample's formulas are all in actions")
    mistake = mistake_in(text)
    expect mistake.line_number == at + added.size + 1
    expect mistake.message.contains(" {above.name} was ended by line {at + first + 1},")
  } else {
    expect formulas_of(parse_economy(text)) == formulas_of(sample.game)
  }
}

test "with a blank line between actions, losing the first line of any is refused" (seed: u32) {
  var lines = List<Text>()
  for line in Sample(seed).text.lines() {
    if begins_action(line) { lines.push("") }
    lines.push(line)
  }

  for at, line in lines {
    if not begins_action(line) { continue }
    (above, below) = (lines[..at].join("\n"), lines[at + 1..].join("\n"))
    expect mistake_in("{above}\n{below}").line_number == at + 1
    expect mistake_in("{above}\n# {line}\n{below}").line_number == at + 2
  }
}

// Adding a line can renumber the items, which are given by name, and the lines, which aren't given.
fn formulas_of(game: Economy) -> List<List<(Text, Formula)>> {
  game.actions.map(action => {
    action.formulas.map(
      formula => (game.items[formula.item], Formula { ..formula, line_number: 0, item: 0 })
    )
  })
}

fn mistake_in(text: Str) -> Mistake {
  _ = parse_economy(text) catch mistake { return mistake }
  panic("the file was accepted")
}

test "a damaged file is refused or else gives whole trades" (position: u16, new_byte: u8?) {
  var input = copy every_part.bytes
  index = Int(position) % input.size
  if new_byte is some(byte) { input[index] = byte } else { input.truncate(index) }
  economy = parse_economy(input) catch _ { return }
  for action in 0..economy.actions.size { expect economy.trade(action, 7).batch == 7 }
}
