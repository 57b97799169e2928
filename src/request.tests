import random
import unicode

expect parse(" join Ana ES ") == :join("Ana", "es")

expect parse("MOVE ball -34 52.5 H8 0.1 -0")
  == :rearrange(:move([(:ball, Point { x: -340, y: 525 }), (:player(:h8), Point { x: 1, y: 0 })]))

test "a move has to name a piece and a point on the pitch" {
  arguments = each(
    "",
    "ball",
    "ball 1",
    "h12 0 0",
    "ball 34.1 0",
    "ball 0 -52.6",
    "ball 0.05 0",
    "ball nan 0",
    "ball 99999999999999999999 0",
    "ball 0 0 h1",
  )
  expect parse("MOVE {arguments}") fails Refusal.bad_arguments
}

test "a call needs words, since all calls without any would be the same one" {
  arrow = "\u{27a1}\u{fe0f}"
  expect parse("DEFINE {each("?!", "\u{200b}", arrow)} = open") fails Refusal.bad_arguments
  expect parse("LABEL es right = {arrow}") == :teach(:label("right", "es", arrow))
}

fn is_accepted(line: Str) -> Bool {
  _ = parse(line) catch _ { return false }
  true
}

// Unicode's own list of the characters that have a property.
fn chars_with(property: Str) -> Set<Char> {
  var found = Set<Char>()
  for range in (unicode.property_ranges(property) else panic("that's a property")).chunks(2) {
    for code in range[0]..=range[1] { found.add(Char.of(u32(code)) else continue) }
  }

  found
}

test "any character that can be seen makes a label, and no other does" {
  set_time_limit(120s)
  blank_symbols = Set.of("\u{2800}\u{1d159}".char_list())  // empty Braille, and a null notehead
  unseen = chars_with("White_Space").union(chars_with("Default_Ignorable_Code_Point"))
  for c in chars_with("Assigned").union(unseen) {
    is_barred = c.is_unsafe_to_print() or c is '|' | '='
    is_label = not (is_barred or unseen.has(c) or blank_symbols.has(c))
    for padding in ["", "\u{200b} "] {
      expect (c, is_accepted("LABEL es a = {padding}{c}")) == (c, is_label)
    }
  }
}

test "a phrase that's kept is measured as typed, and one that finds a call at its usual width" {
  (usual, other) = each(("a", "ａ"), ("パ", "ﾊﾟ"))
  longest = other.repeat(120 / usual.size)
  expect parse("SHOUT 1 {longest}") == :shout(1, longest)
  for line in [
    "SHOUT 1 {longest}a",
    "DROP {usual.repeat(120 / usual.size)}a",
    "DEFINE {longest} = open",
    "LABEL es time = {longest}",
  ] {
    expect parse(line) fails Refusal.bad_arguments
  }
}

// Returns what a line asks for, or why it's refused.
fn outcome(line: Str) -> (Request?, Refusal?) {
  request = parse(line) catch reason { return (none, reason) }
  (request, none)
}

const phrases: List<Text> = [
  "man on",
  " وقت ",
  "e\u{301}",
  "👈",
  "?!",
  "\u{200b}",
  "a\u{2028}b",
  "",
  "a".repeat(120),
  "a".repeat(121),
]

// Each # is a phrase or a label.
const wordy_lines: List<Text> = ["SHOUT 1 #", "DEFINE # = open", "LABEL ar # = #", "DROP #"]

test "pasted text is read as if its direction marks and byte order mark weren't there" (seed: u64) {
  var rng = random.new(seed)
  marks = chars_with("Bidi_Control").keys()
  for line in wordy_lines + ["JOIN Ana es", "MOVE ball 1 2", "TUTOR x", " SCORES", "HELLO"] {
    var typed = "", pasted: Text = if rng.below(2) == 0 { "\u{feff}" } else { "" }
    for c in line.chars {
      text = if c == '#' { " {phrases[rng.below(phrases.size)]} " } else { "{c}" }
      typed.add(text)
      for letter in text.chars {
        while c == '#' and rng.below(3) == 0 { pasted.push_char(marks[rng.below(marks.size)]) }
        pasted.push_char(letter)
      }
    }

    expect outcome(pasted) == outcome(typed)
  }
}

test "no name can have a direction mark" {
  for mark in chars_with("Bidi_Control") {
    for line in ["JOIN a{mark} ar", "SAVE {mark}a", "FORGET a{mark}b", "ASK a{mark}"] {
      expect parse(line) fails Refusal.bad_arguments
    }
  }
}

test "width still counts in the rest of a request" {
  expect parse("ＳＨＯＵＴ 1 time") fails Refusal.unknown_command
  line =
    each("SHOUT １ time", "DEFINE time ＝ open", "DEFINE time = ｏｐｅｎ", "LABEL ｅｓ time = solo")
  expect parse(line) fails Refusal.bad_arguments
}

test "a drill's name has the form of a learner's" {
  expect parse("save  Müller-2 ") == :quiz(:save("Müller-2"))
  name = each("", "a b", "a\tb", "a|b", "a".repeat(65))
  expect parse("{each("SAVE", "FORGET", "ASK")} {name}") fails Refusal.bad_arguments
}

expect parse("ask Press MIRRORED") == :quiz(:ask("Press", true))
expect parse("ASK mirrored") == :quiz(:ask("mirrored", false))
expect parse("ASK press mirrored mirrored") fails Refusal.bad_arguments
expect parse("{each("DRILLS", "REVEAL", "SCORES", "CLEAR")} all") fails Refusal.bad_arguments

expect parse(" explain  29 ") == :explain(29)

test "an explanation takes one number, and nothing else" {
  arguments = each("", "last", "30 time", "30 31", "30\t31", "3.0", "３０", "99999999999999999999")
  expect parse("EXPLAIN {arguments}") fails Refusal.bad_arguments
}

test "no line causes a panic" (arguments: List<u8>) {
  verb = each(
    "",
    "JOIN ",
    "MOVE ",
    "MOVE ball 0 ",
    "DEFINE ",
    "DEFINE a = open within ",
    "LABEL es a = ",
    "DROP ",
    "SHOUT 1 ",
    "EXPLAIN ",
    "SAVE ",
    "ASK ",
  )
  _ = parse(concat([verb, arguments])) catch _ { return }
}
