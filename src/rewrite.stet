// Makes a plan's changes in the text of an economy file, and leaves every other byte as it is.
import ./parse { parse_economy }
import ./plan { Plan, with_plan }
import ./rounding { Rounding }
import ./words

// The file has to be a valid one, and each replacement has to differ from its rule in just one of
// the ways that `check` tries.
pub fn rewrite(file: [u8], plan: Plan) -> List<u8> {
  game = parse_economy(file) catch _ { panic("a plan is only made for a valid file") }
  text = file.utf8() else panic("the parser refuses a file that isn't UTF-8")
  var lines = text.split('\n').map(line => "{line}")
  for id, replacement in plan {
    rule = game.rules[id]
    edit line = lines[rule.line_number - 1]
    place = game.rules[..id].count(other => other.line_number == rule.line_number)
    (span, new_words) = respelling(rules_in(line)[place], line, rule.rounding, replacement)
    line = "{line[..span.start]}{new_words}{line[span.end..]}"
  }

  rewritten = lines.join("\n").into_bytes()
  reread = parse_economy(rewritten) catch _ { panic("the copy has a mistake in it") }
  if reread != with_plan(game, plan) { panic("the copy doesn't follow the plan") }
  rewritten
}

// Some of a line's bytes.
data Span { start: Size, end: Size }

// Returns where the words of each rule are, from its mode on.
fn rules_in(line: Str) -> List<List<Span>> {
  var rules = List<List<Span>>(), end: Size = 0
  clauses = words.clauses(line) catch _ { panic("the parser has read this line") }
  for clause in clauses {
    var spans = List<Span>()
    for word in clause {
      start = end + (line[end..].find_bytes(word) else panic("a line's words are in it, in order"))
      end = start + word.size
      spans.push(Span { start, end })
    }

    match clause {
      ["round", "total" | "discount" | "fee" | "bonus", ..] => rules.push(copy spans[2..])
      ["round", ..] => rules.push(copy spans[1..])
      else => {}
    }
  }

  rules
}

// Returns the part of "MODE [to MULTIPLE] [per unit | per batch]" to replace, and what goes there.
fn respelling(rule: [Span], line: Str, before: Rounding, after: Rounding) -> (Span, Text) {
  (mode, last) = (rule[0], rule[rule.size - 1])
  if after.mode != before.mode {
    is_english = line[mode.start..mode.end] == before.mode.word
    return (mode, if is_english { after.mode.word } else { after.mode.korean })
  }

  if after.multiple != before.multiple { return (Span { start: mode.end, end: rule[2].end }, "") }

  match line[last.start..last.end] {
    "unit" => (last, "batch")
    "batch" => (last, "unit")
    else => (Span { start: last.end, end: last.end }, " per unit")
  }
}
