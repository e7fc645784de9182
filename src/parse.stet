// Reads an economy file, whose format README.md describes.
import unicode
import ./economy {
  Action, Adjustment, Economy, Formula, Kind, Minimum, Mistake, Rounded, Rule, RuleId, Side, Stage,
}
import ./trade { ActionId, ItemId }
import ./words { Complaint, complaint }

type Parser {
  economy: Economy = Economy {},
  item_ids: Map<Text, ItemId> = Map(),
  adjustments: Map<Text, Adjustment> = Map(),
  action_ids: Map<Text, ActionId> = Map(),
  line_number: Int = 0,
  ending: Ending? = none,  // none while the latest action can take more formulas
}

// The line that ended an action.
data Ending { line_number: Int, description: Text }

pub fn parse_economy(file: [u8]) -> Economy {
  var parser = Parser {}
  for line in (file.strip_prefix("\u{feff}") else file).split('\n') {
    parser.line_number += 1
    parser.read_line(line) catch e {
      fail Mistake { line_number: parser.line_number, message: e.message }
    }
  }

  if parser.economy.actions.is_empty() {
    fail Mistake { line_number: 1, message: "the file has no shop, recipe or salvage" }
  }

  for action in parser.economy.actions {
    for side in Side.all {
      if not action.formulas.any(formula => formula.side == side) {
        message = "{action.name} has no `{side.name}` line"
        fail Mistake { line_number: action.line_number, message }
      }
    }
  }

  parser.economy
}

fn Parser.read_line(edit self, bytes: [u8]) {
  typed = bytes.utf8() else fail complaint("this isn't UTF-8. Save the file as UTF-8, not as CP949")

  // Some systems store a Hangul syllable as its separate letters, which look the same.
  line = unicode.nfc(typed)
  if unicode.trim(line).is_empty() { @end_action("blank") }
  clauses = words.clauses(line)
  head = clauses.first() else return
  rest = clauses[1..]
  match head {
    ["items", ..] => {
      @add_items(head[1..])
      for names in rest { @add_items(names) }
    }
    ["discount", ..] => @add_adjustment(:discount, head[1..], rest)
    ["fee", ..] => @add_adjustment(:fee, head[1..], rest)
    ["bonus", ..] => @add_adjustment(:bonus, head[1..], rest)
    ["shop" | "recipe" | "salvage", ..] => @add_action(head[1..], rest)
    ["pay", ..] => @add_formula(:pay, head[1..], rest)
    ["get", ..] => @add_formula(:get, head[1..], rest)
    ["intended", ..] => @add_intended(clauses.flat_map(clause => clause)[1..])
    else => fail complaint(
      "expected items, discount, fee, bonus, shop, recipe, salvage, pay, get or intended"
    )
  }
}

fn Parser.end_action(edit self, description: Str) {
  if @ending is none { @ending = Ending { line_number: @line_number, description } }
}

fn Parser.add_items(edit self, names: [Str]) {
  @end_action("a declaration")
  for word in names {
    if @item_ids.has(word) { fail complaint("there's already an item named {word}") }
    @item_ids[word] = @economy.items.size
    @economy.items.push(words.name(word))
  }
}

fn Parser.add_rule(edit self, subject: Str, spelled: [Str]) -> RuleId {
  id = @economy.rules.size
  rounding = words.rounding_rule(spelled)
  @economy.rules.push(Rule { line_number: @line_number, subject, rounding })
  id
}

fn Parser.add_adjustment(edit self, kind: Kind, head: [Str], clauses: [List<Str>]) {
  @end_action("a declaration")
  [name, percent] =
    head else fail complaint("expected `{kind.name} NAME PERCENT`, and then a comma")
  if @adjustments.has(name) { fail complaint("{name} is already a discount, fee or bonus") }
  rate = words.percentage(percent)
  if kind is :discount and rate.top > rate.bottom { fail complaint("a discount is at most 100%") }

  var roundings = List<Rounded>(), minimum: Minimum? = none
  for clause in clauses {
    match clause {
      ["unrounded"] => roundings.push(:nothing)
      ["round", "total", ..] =>
        roundings.push(:total(@add_rule("the total after {name}", clause[2..])))
      ["round", what, ..] if what == kind.name =>
        roundings.push(:part(@add_rule("the {kind.name} {name}", clause[2..])))
      ["min", amount, ..] if kind is :fee and minimum is none => {
        minimum = Minimum {
          amount: words.whole(amount),
          is_per_unit: words.is_per_unit(clause[2..]),
        }
      }
      else => fail complaint("unexpected `{clause.join(" ")}`. {how_to_round(kind)}")
    }
  }

  [rounded] = roundings else fail complaint(how_to_round(kind))
  @adjustments[words.name(name)] = Adjustment {
    kind,
    rate,
    rounded,
    minimum: minimum else Minimum {},
  }
}

fn how_to_round(kind: Kind) -> Text {
  "A {kind.name} needs one of `round {kind.name} MODE`, `round total MODE` and `unrounded`"
}

fn Parser.add_action(edit self, head: [Str], clauses: [List<Str>]) {
  [name] = head else fail complaint("expected one name, with no spaces in it")
  if @action_ids.has(name) { fail complaint("there's already an action named {name}") }
  var action = Action { name: words.name(name), line_number: @line_number }
  match clauses {
    [] => {}
    [["batch", range]] => action.batches = words.batches(range)
    else => fail complaint("only a clause such as `batch 1..99` can follow the name")
  }

  @action_ids[name] = @economy.actions.size
  @economy.actions.push(action)
  @ending = none
}

fn Parser.add_intended(edit self, names: [Str]) {
  @end_action("a declaration")
  if names.is_empty() {
    fail complaint("expected `intended` and then a loop's actions")
  }

  var actions = List<ActionId>()
  for name in names {
    action =
      @action_ids.get(name) else fail complaint("{name} isn't a shop, recipe or salvage from above")
    if actions.has(action) { fail complaint("this names {name} twice") }
    actions.push(action)
  }

  @economy.intended.push(actions.sorted())
}

fn Parser.add_formula(edit self, side: Side, head: [Str], clauses: [List<Str>]) {
  action = @economy.actions.last()
    else fail complaint("`{side.name}` belongs under a shop, recipe or salvage")
  if @ending is some(ending) {
    fail complaint(
      "this `{side.name}` is in no action, since {action.name} was ended by "
        + "line {ending.line_number}, which is {ending.description}"
    )
  }

  (amount, name, is_flat) = match head {
    [number, word] => (number, word, false)
    [number, word, "flat"] => (number, word, true)
    else => fail complaint("expected `{side.name} AMOUNT ITEM`, and a comma before anything more")
  }

  if is_flat and side is :get { fail complaint("only a `pay` line can be flat") }
  item = @item_ids.get(name) else fail complaint("{name} isn't in an `items` line above")
  subject = "{name} in {action.name}"
  var formula = Formula {
    line_number: @line_number,
    side,
    item,
    amount: words.number(amount),
    is_flat,
  }

  for clause in clauses { formula.stages.push(@read_stage(side, subject, clause)) }
  if not ends_whole(formula) {
    fail complaint(
      "this can leave a fraction of {name}. End it with a rule such as `, round floor`"
    )
  }

  @economy.actions[@economy.actions.size - 1].formulas.push(formula)
}

fn Parser.read_stage(edit self, side: Side, subject: Str, clause: [Str]) -> Stage {
  if clause is ["round", ..] { return :round(@add_rule(subject, clause[1..])) }
  name = clause.join(" ")
  adjustment = @adjustments.get(name)
    else fail complaint("`{name}` is neither `round MODE` nor a discount, fee or bonus from above")
  if (adjustment.kind, side) is (:discount, :get) | (:bonus, :pay) {
    fail complaint("a {adjustment.kind.name} can't go on a `{side.name}` line")
  }

  :adjust(adjustment)
}

// Whether the formula is sure to give a whole number for every batch.
fn ends_whole(formula: Formula) -> Bool {
  var is_whole = formula.amount.is_whole()
  for stage in formula.stages {
    is_whole = match stage {
      :round(_) => true
      :adjust(adjustment) => match adjustment.rounded {
        :nothing => false
        :part(_) => is_whole
        :total(_) => true
      }
    }
  }

  is_whole
}
