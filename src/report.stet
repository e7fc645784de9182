// All that the commands print.
import big { Integer }
import shlex
import system
import unicode
import ./audit { Audit, Finding }
import ./batches { Gap }
import ./cause { Cause }
import ./economy { Economy, RuleId }
import ./integers { with_commas }
import ./ledger { Replay }
import ./repair { Repair }
import ./rounding { Batch }
import ./script
import ./search { Length, Loop }
import ./suggestions { Suggestion, Trials }
import ./trade { Flow, Trade }

pub fn replay_report(game: Economy, replay: Replay) -> Text {
  verdict = if replay.is_leak() { "This is a leak." } else { "This isn't a leak." }
  "{replay_table(game, replay)}\nResult: {outcome(game, replay)}. {verdict}\n"
}

// Has a row for each step, and a column for how much of each item the player holds after it.
fn replay_table(game: Economy, replay: Replay) -> Text {
  var rows: List<List<Text>> = [
    ["Step", "Batch", "Times", "Pays each", "Gets each"],
    ["(start)", "", "", "", ""],
  ]
  for step in replay.steps {
    rows.push([
      game.actions[step.trade.action].name,
      step.trade.batch.with_commas(),
      with_commas(step.times),
      amounts(game, step.trade, flow => flow.paid),
      amounts(game, step.trade, flow => flow.got),
    ])
  }

  var alignments: List<unicode.Align> = [:left, :right, :right, :left, :left]
  for account in replay.accounts {
    alignments.push(:right)
    rows[0].push(game.items[account.item])
    for at, held in account.held { rows[at + 1].push(with_commas(held)) }
  }

  unicode.format_table(rows, alignments)
}

fn amounts(game: Economy, deal: Trade, amount: fn(Flow) -> Int) -> Text {
  moved = deal.flows.filter(flow => amount(flow) > 0)
  if moved.is_empty() { return "nothing" }
  moved.map(flow => "{amount(flow).with_commas()} {game.items[flow.item]}").join(" + ")
}

fn outcome(game: Economy, replay: Replay) -> Text {
  changed = replay.accounts.filter(account => not account.gain().is_zero())
  if changed.is_empty() { return "no change" }
  changed.map(account => "{signed(account.gain())} {game.items[account.item]}").join(", ")
}

fn signed(number: Integer) -> Text {
  if number.sign() > 0 { "+{with_commas(number)}" } else { with_commas(number) }
}

pub fn batches_report(game: Economy, gaps: [Gap], max_batch: Batch) -> Text {
  var text = ""
  for gap in gaps { text.add("{describe_gap(game, gap)}\n") }
  if gaps.is_empty() { text.add("No action's rate depends on its batch size.\n") }
  "{text}\n{batches_covered(game, max_batch)}"
}

// Compares the two batch sizes on the fewest units that both can handle.
fn describe_gap(game: Economy, gap: Gap) -> Text {
  common = gap.best.batch.gcd(gap.worst.batch)
  units = Integer.from_int(gap.best.batch).mul_int(gap.worst.batch / common)
  best = Integer.from_int(gap.best.net(gap.item)).mul_int(gap.worst.batch / common)
  worst = Integer.from_int(gap.worst.net(gap.item)).mul_int(gap.best.batch / common)
  "{game.actions[gap.best.action].name}: {with_commas(units)} units come to "
    + "{signed(best)} {game.items[gap.item]} in batches of {gap.best.batch.with_commas()}, "
    + "but {signed(worst)} in batches of {gap.worst.batch.with_commas()}"
}

fn batches_covered(game: Economy, max_batch: Batch) -> Text {
  var text = "Batch sizes covered: 1 to {max_batch.with_commas()}, where the action allows them.\n"
  var cut_short = 0
  for action in game.actions {
    tried = batches.sizes_tried(action, max_batch)
    if action.batches != tried { cut_short += 1 }
    if tried.smallest > max_batch {
      text.add(
        "{action.name} allows none of those, and was tried only at {tried.smallest.with_commas()}.\n"
      )
    }
  }

  if cut_short > 0 {
    text.add(
      "Not covered: larger batches, which are allowed in {cut_short.with_noun("action", "actions")}.\n"
    )
  }

  text
}

pub fn check_report(file: Str, checked: Audit) -> Text {
  game = checked.game
  findings = checked.findings
  var text = ""
  for at, finding in findings {
    text.add("Leak {at + 1}: {describe_finding(file, game, finding)}\n")
  }

  for actions in checked.listed.intended { text.add("Intended: {describe_loop(game, actions)}\n") }

  count: Text = if findings.is_empty() {
    "No leaks"
  } else {
    findings.size.with_noun("leak", "leaks")
  }

  text.add("{count} found in {game.actions.size.with_noun("action", "actions")}.\n")
  text + all_covered(game, checked.listed.intended, checked.max_length, checked.max_batch)
}

fn all_covered(game: Economy, intended: [Loop], max_length: Length, max_batch: Batch) -> Text {
  // Any set of actions gains if some of them do, so the search can't see past an intended loop.
  left_out = intended
    .filter(actions => actions.size < min(max_length, game.actions.size))
    .map(actions => describe_loop(game, actions))
    .map(names => "Not covered: longer loops that contain the intended {names}.\n")

  "Loop lengths covered: 1 to {max_length} different actions, each repeated any number of times.\n"
    + batches_covered(game, max_batch)
    + left_out.join("")
}

pub fn fix_report(repaired: Repair) -> Text {
  game = repaired.game
  var text = ""
  for rule in repaired.plan.keys().sorted() {
    text.add("Change {describe_rule(game, rule)} -> {repaired.plan[rule]}\n")
  }

  for line in repaired.emptied {
    subject = "{game.items[line.item]} in {game.actions[line.action].name}"
    text.add("Warning: line {line.number}, {subject}, now always comes to 0.\n")
  }

  for leak in repaired.after.leaks {
    text.add("Still open: {describe_loop(game, leak)} ({repaired.causes[leak].name})\n")
  }

  closed = repaired.before.leaks.size - repaired.after.leaks.size
  text.add("Changes: {repaired.plan.size.with_commas()}. ")
  text.add("Leaks closed: {closed.with_commas()} of {repaired.before.leaks.size.with_commas()}.\n")
  text + all_covered(game, repaired.after.intended, repaired.max_length, repaired.max_batch)
}

fn describe_loop(game: Economy, actions: Loop) -> Text {
  actions.map(action => game.actions[action].name).join(" + ")
}

fn describe_finding(file: Str, game: Economy, finding: Finding) -> Text {
  replay = finding.replay
  var names = List<Text>()
  for step in replay.steps { names.push_unique(game.actions[step.trade.action].name) }
  steps = replay.steps.map(step => script.write_step(game, step))

  var body = replay_table(game, replay)
  body.add("Result: {outcome(game, replay)}\n")
  body.add("Replay: leaks replay {file_operand(file)} {steps.join(" ")}\n")
  body.add("Cause: {describe_cause(finding.cause)}\n")
  body.add(section("Batch size matters:", finding.gaps.map(gap => describe_gap(game, gap))))
  body.add(describe_trials(game, finding.trials))
  "{names.join(" -> ")}\n{indented(body)}"
}

// Spells a file's name on one line of UTF-8, so that bash passes on exactly its bytes.
fn file_operand(file: Str) -> Text {
  // A name that begins with a dash would be taken for an option.
  name = if file.starts_with("-") { "./{file}" } else { "{file}" }

  // The text has stand-ins for any bytes that aren't UTF-8, and bash knows nothing of those.
  bytes = system.raw_name_bytes(name)
  if bytes == name.bytes and not name.has('\n') and not name.has('\r') { return shlex.quote(name) }

  escaped =
    bytes.map(byte => if plain_bytes.has(byte) { "{Char(byte)}" } else { "\\x{byte.hex(2)}" })
  "$'{escaped.join("")}'"
}

const plain_bytes =
  ascii_set_where(c => c is 'a'..='z' | 'A'..='Z' | '0'..='9' | '-' | '_' | '.' | '/')

table describe_cause(found: Cause) -> Str {
  :rounding => "rounding. With exact amounts, these actions couldn't gain."
  :prices   => "the prices or yields. These actions would gain even with exact amounts."
}

fn describe_trials(game: Economy, trials: Trials) -> Text {
  if trials.suggestions.is_empty() {
    return "No single rounding change closes it ({trials.count} tried).\n"
  }

  safest_first = trials.suggestions.sorted_by(
    suggestion => (suggestion.other_leaks.size, not suggestion.emptied.is_empty())
  )
  section(
    "Single rounding changes that close it ({trials.suggestions.size} of {trials.count} tried):",
    safest_first.map(suggestion => describe_suggestion(game, suggestion)),
  )
}

fn describe_suggestion(game: Economy, suggestion: Suggestion) -> Text {
  var text = "{describe_rule(game, suggestion.rule)} -> {suggestion.replacement}"
  if suggestion.other_leaks.first() is some(other) {
    more = suggestion.other_leaks.size - 1
    text.add(", BUT then {describe_loop(game, other)} ")
    text.add(
      if more == 0 { "leaks" } else { "and {more.with_noun("other loop", "other loops")} leak" }
    )
  }

  if suggestion.emptied.first() is some(line) {
    text.add(", BUT then line {line.number} always comes to 0")
  }

  text
}

// If its line has several rules, they're counted from the left.
fn describe_rule(game: Economy, id: RuleId) -> Text {
  rule = game.rules[id]
  count = game.rules.count(other => other.line_number == rule.line_number)
  place = game.rules[..id].count(other => other.line_number == rule.line_number) + 1
  which = if count == 1 { "" } else { " (round {place} of {count})" }
  "line {rule.line_number}, {rule.subject}{which}: {rule.rounding}"
}

fn section(heading: Str, entries: [Text]) -> Text {
  if entries.is_empty() { "" } else { "{heading}\n{indented(entries.join("\n"))}" }
}

fn indented(text: Str) -> Text { text.lines().map(line => "  {line}\n").join("") }
