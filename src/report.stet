// All that the commands print.
import big { Integer }
import unicode
import ./economy { Economy }
import ./integers { with_commas }
import ./ledger { Replay }
import ./trade { Flow, Trade }

pub fn replay_report(game: Economy, replay: Replay) -> Text {
  verdict = if replay.is_leak() { "This is a leak." } else { "This isn't a leak." }
  "{replay_table(game, replay)}\nResult: {outcome(game, replay)}. {verdict}\n"
}

// Has a row for each step, and a column for how much of each item the player holds after it.
fn replay_table(game: Economy, replay: Replay) -> Text {
  var rows: List<List<Text>> = [
    ["Step", "Batch", "Times", "Pays each", "Gets each"],
    ["(start)", "", "", "", ""],
  ]
  for step in replay.steps {
    rows.push([
      game.actions[step.trade.action].name,
      step.trade.batch.with_commas(),
      with_commas(step.times),
      amounts(game, step.trade, flow => flow.paid),
      amounts(game, step.trade, flow => flow.got),
    ])
  }

  var alignments: List<unicode.Align> = [:left, :right, :right, :left, :left]
  for account in replay.accounts {
    alignments.push(:right)
    rows[0].push(game.items[account.item])
    for at, held in account.held { rows[at + 1].push(with_commas(held)) }
  }

  unicode.format_table(rows, alignments)
}

fn amounts(game: Economy, deal: Trade, amount: fn(Flow) -> Int) -> Text {
  moved = deal.flows.filter(flow => amount(flow) > 0)
  if moved.is_empty() { return "nothing" }
  moved.map(flow => "{amount(flow).with_commas()} {game.items[flow.item]}").join(" + ")
}

fn outcome(game: Economy, replay: Replay) -> Text {
  changed = replay.accounts.filter(account => not account.gain().is_zero())
  if changed.is_empty() { return "no change" }
  changed.map(account => "{signed(account.gain())} {game.items[account.item]}").join(", ")
}

fn signed(number: Integer) -> Text {
  if number.sign() > 0 { "+{with_commas(number)}" } else { with_commas(number) }
}
