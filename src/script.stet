// Steps as they're written on a command line: `buy:5x3` buys a batch of 5, three times.
import big { Integer }
import unicode
import ./economy { Economy }
import ./ledger { Step }
import ./meaning { allows_batch, is_as_written }
import ./rounding { Batch }

pub data BadStep { word: Text, reason: Text }

pub fn write_step(game: Economy, step: Step) -> Text {
  once = "{game.actions[step.trade.action].name}:{step.trade.batch}"
  if step.times == Integer.from_int(1) { once } else { "{once}x{step.times}" }
}

pub fn read_step(game: Economy, word: Str) -> Step {
  claim if succeeds {
    is_as_written(game, result.trade)
      and allows_batch(game.actions[result.trade.action], result.trade.batch)
  }

  (name, batch, times) = split_step(word)
    else fail BadStep { word, reason: "expected ACTION:BATCH or ACTION:BATCHxTIMES, as in buy:5x3" }
  action = game.actions.find_where(each => each.name == name)
    else fail BadStep { word, reason: "there's no such action" }
  if game.actions[action].batches is some(allowed)
      and not (allowed.smallest <= batch <= allowed.largest) {
    fail BadStep { word, reason: "its batches are {allowed.smallest} to {allowed.largest}" }
  }

  Step { trade: game.trade(action, batch), times }
}

fn split_step(word: Str) -> (Text, Batch, Integer)? {
  (name, counts) = word.cut(':')
  (batch, repeats) = (try counts).cut('x')
  times = try Integer.parse_decimal(repeats else "1", word.size)
  if times.sign() <= 0 { return none }
  (unicode.nfc(name), try Batch.of(try batch.to_int()), times)
}
