// Spells the lines that many tests expect, and reads back what the commands print.
import server/scenarios { CommandResult }
import ../economy { Economy }
import ../model
import ../search { Loop }

pub fn refusal(message: Str) -> CommandResult {
  CommandResult { exit_code: 2, stderr: "leaks: {message}\n" }
}

// The limits that `check` and `fix` state. `larger_in` is how many actions allow larger batches.
pub fn coverage(max_length: Int = 5, max_batch: Str = "1,000", larger_in: Int = 0) -> Text {
  "Loop lengths covered: 1 to {max_length} different actions, each repeated any number of times.\n"
    + batch_coverage(max_batch, larger_in)
}

// `above_limit` has each action whose smallest batch is above `max_batch`, with that size.
pub fn batch_coverage(max_batch: Str, larger_in: Int, above_limit: [(Str, Int)] = []) -> Text {
  var text = "Batch sizes covered: 1 to {max_batch}, where the action allows them.\n"
  for (action, size) in above_limit {
    text.add("{action} allows none of those, and was tried only at {size}.\n")
  }

  if larger_in == 0 { return text }
  noun = if larger_in == 1 { "action" } else { "actions" }
  "{text}Not covered: larger batches, which are allowed in {larger_in} {noun}.\n"
}

pub fn number_in(cell: Str) -> Int {
  cell.replace(",", "").to_int() else panic("{cell} is a number")
}

// Two spaces part the columns.
fn cells(line: Str) -> List<Str> {
  line.split_text("  ").map(cell => cell.trim()).filter(cell => not cell.is_empty())
}

// Reads a cell such as "4 ore + 30 gold", and returns an amount for every item.
fn amounts_in(cell: Str, game: Economy) -> List<Int> {
  var amounts = List.filled(game.items.size, 0)
  if cell == "nothing" { return amounts }
  for part in cell.split_text(" + ") {
    (amount, some(name)) = part.cut(' ') else panic("{part} has an amount and an item")
    amounts[item_named(name, game)] += number_in(amount)
  }

  amounts
}

fn item_named(name: Str, game: Economy) -> Size {
  game.items.find_where(item => item == name) else panic("{name} is an item")
}

// Plays a leak's printed table with the model's amounts, and returns the actions in it.
pub fn play_table(leak: Str, game: Economy, max_batch: Int) -> Loop {
  rows = leak.cut_text("\n  Result: ").0.lines().map(line => cells(line))
  columns = rows[1][5..].map(name => item_named(name, game))
  var start = List.filled(game.items.size, 0)
  for at, item in columns { start[item] = number_in(rows[2][at + 1]) }

  var held = copy start, actions = Loop()
  for row in rows[3..] {
    id = game.actions.find_where(action => action.name == row[0]) else panic("it's an action")
    batch = number_in(row[1])
    expect model.sizes_covered(game.actions[id], max_batch).has(batch)
    actions.push_unique(id)

    deal = model.deal(game, game.actions[id], batch)
    (paid, got) = (amounts_in(row[3], game), amounts_in(row[4], game))
    for item in 0..game.items.size {
      expect deal.paid[item].to_int() == paid[item] and deal.got[item].to_int() == got[item]
      for _ in 0..number_in(row[2]) {
        expect held[item] >= paid[item]
        held[item] += got[item] - paid[item]
      }
    }

    expect row[5..].map(cell => number_in(cell)) == columns.map(item => held[item])
  }

  expect held != start and columns.all(item => held[item] >= start[item])
  gains = columns
    .filter(item => held[item] != start[item])
    .map(item => "+{(held[item] - start[item]).with_commas()} {game.items[item]}")
  expect leak.contains("\n  Result: {gains.join(", ")}\n")
  actions.sorted()
}

// Makes a printed change in the file's text, as a designer would. It has to point to just one rule.
pub fn with_change(text: Str, entry: Str) -> Text {
  (place, some(change)) = entry.cut_text(": ") else panic("{entry} has a place and a change")
  (_, some(replacement)) = change.cut(',').0.cut_text(" -> ") else panic("{change} has an arrow")
  var lines = text.lines().map(line => "{line}")
  at = number_in(place.cut(',').0) - 1

  var clauses = lines[at].split_text(", ").map(clause => "{clause}")
  rules = List.filled_by(clauses.size, i => i).filter(i => clauses[i].starts_with("round "))
  meant = List
    .filled_by(rules.size, i => i)
    .filter(
      i => not place.contains("(round ") or place.ends_with("(round {i + 1} of {rules.size})")
    )
  expect meant.size == 1

  edit clause = clauses[rules[meant[0]]]
  what = ["total", "discount", "fee", "bonus"].first_where(word => clause.contains(word)) else ""
  clause = "round {what} {replacement}"
  lines[at] = clauses.join(", ")
  lines.join("\n")
}
