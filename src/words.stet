// Reads the pieces of a line in an economy file: its clauses, names, numbers and rounding rules.
import unicode
import ./economy { Batches }
import ./fraction { Fraction }
import ./rounding { Batch, Mode, Multiple, Rounding }
import ./trade { Amount }

// What's wrong with the line that's being read.
pub data Complaint { message: Text }

pub fn complaint(take message: Text) -> Complaint { Complaint { message } }

// Refuses a line whose comment could hide something that was meant to be read.
fn without_comment(line: Str) -> Str {
  if unicode.trim(line).char_list().any(c => is_line_break(c)) {
    fail complaint("this has a line break in it that isn't LF or CR LF")
  }

  (before, some(_)) = line.cut('#') else return line
  if before.char_list().last() is some(c) and not c.is_space() {
    fail complaint("# can't be part of a word. To begin a comment, put a space before it")
  }

  before
}

fn is_line_break(c: Char) -> Bool { c is '\n'..='\r' | '\u{85}' | '\u{2028}' | '\u{2029}' }

// A comma ends a clause only at the end of a word, so that 1,000 stays one number.
pub fn clauses(line: Str) -> List<List<Str>> {
  var all = List<List<Str>>(), is_open = false
  for word in unicode.words(without_comment(line)) {
    if not is_open { all.push([]) }
    if word != "," { all[all.size - 1].push(word.trim_suffix(",")) }
    is_open = not word.ends_with(",")
  }

  all
}

// A name has nothing in it that a shell would act on, so a printed replay can be pasted as it is.
pub fn name(word: Str) -> Text {
  is_plain = word.char_list().all(c => {
    is_letter_or_mark(c) or c.is_digit() or c is '-' | '_' | '+' | '.'
  })

  if not is_plain or word.starts_with("-") {
    fail complaint("`{word}` can't be a name: use letters, digits and - _ + . with no - first")
  }

  word
}

// A mark has to show, or two different names could look the same.
fn is_letter_or_mark(c: Char) -> Bool {
  match unicode.category(c) {
    :nonspacing_mark | :spacing_mark => not unicode.is_default_ignorable(c)
    :letter_number => true
    else => unicode.is_letter(c)
  }
}

// Reads digits, which may be grouped in threes by commas.
fn digits(text: Str) -> Amount? {
  groups = text.split(',').list()
  if groups.size > 1 {
    is_grouped = 1 <= groups[0].size <= 3 and groups[1..].all(group => group.size == 3)
    if not is_grouped or text.starts_with("0") { return none }
  }

  Amount.of(try text.replace(",", "").to_u64())
}

pub fn whole(word: Str) -> Amount {
  digits(word) else fail complaint("`{word}` isn't a whole number that fits in 64 bits")
}

fn exact(text: Str) -> Fraction? {
  if text.cut('/') is (top, some(bottom)) {
    return Fraction { top: try digits(top), bottom: try Multiple.of(try digits(bottom)) }
  }

  (units, some(decimals)) = text.cut('.') else return Fraction { top: try digits(text) }
  bottom = try 10.checked_pow(decimals.size)
  Fraction { top: i128(try digits(units)) * bottom + try decimals.to_u64(), bottom }
}

pub fn number(word: Str) -> Fraction {
  value = exact(word) else fail complaint("`{word}` isn't a number such as 1,200 or 2.5 or 1/3")
  value.in_lowest_terms()
}

pub fn percentage(word: Str) -> Fraction {
  percent = word.strip_suffix("%") else fail complaint("`{word}` isn't a percentage such as 2.5%")
  value = number(percent)
  Fraction { top: value.top, bottom: value.bottom * 100 }.in_lowest_terms()
}

// Reads "10" or "1..99".
pub fn batches(word: Str) -> Batches {
  (low, high) = word.cut_text("..")
  smallest = Batch.of(whole(low)) else fail complaint("a batch has at least 1 unit")
  largest = whole(high else low)
  if largest < smallest { fail complaint("the range {word} is backward") }
  Batches { smallest, largest }
}

// Reads "MODE [to MULTIPLE] [per unit | per batch]".
pub fn rounding_rule(words: [Str]) -> Rounding {
  word = words.first() else ""
  mode = Mode.all.first_where(each => word == each.word or word == each.korean)
    else fail complaint("expected a rounding mode: {Mode.all.map(each => each.word).join(", ")}")

  ["to", size, ..] = words[1..] else return Rounding { mode, is_per_unit: is_per_unit(words[1..]) }
  multiple = Multiple.of(whole(size)) else fail complaint("can't round to a multiple of 0")
  Rounding { mode, multiple, is_per_unit: is_per_unit(words[3..]) }
}

pub fn is_per_unit(words: [Str]) -> Bool {
  match words {
    [] | ["per", "batch"] => false
    ["per", "unit"] => true
    else => fail complaint("expected `per unit` or `per batch`, not `{words.join(" ")}`")
  }
}
