test "a line splits into clauses, without its comment" {
  expect "{clauses(" pay 1,000\u{3000}골드, guild , round floor # a, b").map(words => words.join("|")).join(" ")}"
    == "pay|1,000|골드 guild round|floor"
  expect clauses("  # nothing").is_empty()
}

test "numbers are read exactly" {
  expect number("1,200") == Fraction { top: 1200 }
  expect number("1,000.05") == Fraction { top: 20_001, bottom: 20 }
  expect number("2/6") == Fraction { top: 1, bottom: 3 }
  expect percentage("2.5%") == Fraction { top: 1, bottom: 40 }
}

test "a number that could be misread is refused" {
  word = each(
    "",
    "1,5",
    "0,125",
    "1,0000",
    "-1",
    "+1",
    "1.",
    ".5",
    "1.2.3",
    "1/0",
    "1e3",
    "5%",
    "9223372036854775808",
  )
  expect number(word) fails Complaint { .. }
}

test "names may be Korean, and can't disturb a shell" {
  expect name("+7_강화석") == "+7_강화석"
  expect name(each("-a", "a:b", "a;b", "$a", "a\u{1b}", "a\u{fe0f}")) fails Complaint { .. }
}

test "a name may have vowel signs, tone marks or a Roman numeral" {
  word = each("น้ำ", "सोना", "강화석Ⅱ")
  expect name(word) == word
}

test "every letter is a name, whole or split into its marks" {
  for code in 0..0x20000 {
    letter = Char.of(u32(code)) else continue
    if not unicode.is_letter(letter) { continue }
    word = "{letter}{unicode.nfd("{letter}")}"
    expect name(word) == word
  }
}

test "batch ranges" {
  expect batches("10") == Batches { smallest: 10, largest: 10 }
  expect batches("1..9,999") == Batches { smallest: 1, largest: 9999 }
  expect batches(each("0..5", "5..4", "1..")) fails Complaint { .. }
}

test "a rounding rule reads back as it's printed" (rule: Rounding) {
  printed = "{rule}"
  expect rounding_rule(unicode.words(printed)) == rule
}

test "a mode may be in Korean, and is per batch unless it says" {
  expect rounding_rule(["반올림"]) == Rounding { mode: :half_up }
  expect rounding_rule(
    unicode.words(each("", "down", "floor to 0", "floor each"))
  ) fails Complaint { .. }
}
