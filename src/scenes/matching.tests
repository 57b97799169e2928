// Finding a call by its words, however they were typed or pasted.
import random
import server/scenarios
import ../main {
  join, join_as_tutor, receive, send, start_lesson, start_sample_lesson, teach, with_server,
}

with scenarios

// ## Case, punctuation and invisible characters

test "the right words are heard with Turkish capitals, or with characters that can't be seen" {
  with_server(() => {
    start_lesson()
    (defined, shouted) = each(
      ("İleri!", "ileri"),
      ("yalnız", "YALNIZ"),
      ("turn", "turn\u{203c}\u{fe0f}"),  // This is how a phone types a double exclamation mark.
      ("می\u{200c}آید", "می آید"),       // Persian's half space
    )
    _ = send("tess", "DEFINE {defined} = no pressure")
    expect send("tess", "SHOUT 4 {shouted}")[0] == "OK right"
  })
}

test "an apostrophe that Unicode calls a letter is punctuation too" {
  with_server(() => {
    start_sample_lesson()
    teach("DEFINE м'яч = open")
    expect send("tess", "SHOUT 30 м\u{2bc}яч")[0] == "OK right"
    teach("DEFINE м\u{2bc}яч = no open")
    expect send("tess", "CALLS").count(line => line.starts_with("CALL ")) == 8

    teach("DEFINE to\u{2018}p = open")
    expect send("tess", "SHOUT 32 to\u{2bb}p")[0] == "OK right"
    for line in ["DEFINE \u{2bc} = open", "SHOUT 32 \u{2bc}", "SHOUT 32 '"] {
      expect send("tess", line) == ["ERR bad_arguments"]
    }
  })
}

test "punctuation alone is malformed, but an invisible character gets the later refusals" {
  with_server(() => {
    start_sample_lesson()
    _ = join("Ana", "es")
    for (request, refusal) in [
      ("SHOUT 29", "unknown_call"),
      ("SHOUT 99", "unknown_board"),
      ("DROP", "tutor_only"),
    ] {
      expect send("Ana", "{request} ?!") == ["ERR bad_arguments"]
      expect send("Ana", "{request} \u{200b}") == ["ERR {refusal}"]
    }

    expect send("tess", "LABEL es ?! = solo") == ["ERR bad_arguments"]
    expect send("tess", "LABEL es \u{200b} = solo") == ["ERR unknown_call"]
  })
}

test "direction marks are dropped from a phrase or a label, and refused in a name" {
  with_server(() => {
    start_sample_lesson()
    _ = join("Omar", "ar")
    (before, after) = each(("\u{200f}", "\u{200f}"), ("\u{202b}", "\u{202c}"))
    expect send("tess", "LABEL ar time = {before}وقت{after}")[0] == "OK"
    expect receive("Omar")[2] == "FITS on your left | وقت"
    expect send("Omar", "SHOUT 29 time\u{200e}")[0] == "OK right"
    expect send("other", "JOIN Omar\u{200f} ar") == ["ERR bad_arguments"]
  })
}

// ## Full and half width

test "a shout in full-width letters is heard, and its accents still count" {
  with_server(() => {
    start_sample_lesson()
    _ = join("Ken", "ja")
    _ = join("Ana", "es")
    expect send("Ken", "SHOUT 29 ＴＩＭＥ！")[0] == "OK right"
    expect receive("Ana")[0] == "VERDICT 29 Ken right time | ¡solo!"
    expect send("Ken", "SHOUT 29 ｍａｎ\u{3000}ｏｎ")[0] == "OK wrong"
    expect send("Ken", "SHOUT 29 ｔíｍｅ") == ["ERR unknown_call"]
  })
}

test "half-width katakana names a call, but not without its voicing marks or as hiragana" {
  with_server(() => {
    start_sample_lesson()
    _ = join("Ken", "ja")
    teach("DEFINE バック = no pressure")
    expect send("Ken", "SHOUT 30 ﾊﾞｯｸ").has("OK right")
    for phrase in ["ﾊｯｸ", "ばっく"] {
      expect send("Ken", "SHOUT 30 {phrase}") == ["ERR unknown_call"]
    }

    teach("DROP ﾊﾞｯｸ")
    expect send("Ken", "SHOUT 30 バック").last() == "ERR unknown_call"
  })
}

test "a free-standing voicing mark is a symbol, so it's ignored" {
  with_server(() => {
    start_sample_lesson()
    for line in ["DEFINE ハック = pressure", "DEFINE バック = no pressure"] { teach(line) }
    expect send("tess", "SHOUT 31 ハ\u{309b}ック")[..2]
      == ["OK wrong", "VERDICT 31 tess wrong ハック | ハック"]
  })
}

test "defining a call at another width replaces it, and it's shown as it was typed" {
  with_server(() => {
    start_sample_lesson()
    _ = join("Ken", "ja")
    teach("DEFINE 1-2 = no pressure")
    teach("DEFINE １－２ = pressure")
    calls = send("Ken", "CALLS").filter(line => line.starts_with("CALL "))
    expect calls.size == 8 and calls.has("CALL １－２ = pressure | １－２")
    expect send("Ken", "SHOUT 31 1-2")[0] == "OK wrong"

    teach("DROP 1-2")
    expect send("Ken", "CALLS").count(line => line.starts_with("CALL ")) == 7
  })
}

test "a label finds its call at another width, and is shown as it was typed" {
  with_server(() => {
    start_sample_lesson()
    _ = join("Ken", "ja")
    teach("LABEL ja ｔｉｍｅ = ﾌﾘｰ｜ＯＫ")
    expect receive("Ken")[2] == "FITS on your left | ﾌﾘｰ｜ＯＫ"
  })
}

test "a long call is found with full-width spaces between its full-width words" {
  with_server(() => {
    start_sample_lesson()
    phrase = "get it out of your feet and hit it long to the big man up top as soon as it is on"
    teach("DEFINE {phrase} = open")
    wide = phrase.char_list()
      .map(c => {
        if c == ' ' {
          "\u{3000}"
        } else {
          "{Char.of(u32(Int(c) + 0xfee0)) else panic("it's wide")}"
        }
      })
      .join("")

    expect send("tess", "SHOUT 30 {wide}")[0] == "OK right"
    for line in ["LABEL es {wide} = largo", "DROP {wide}"] { teach(line) }
  })
}

// Each is a letter's shortest spelling, and then the one at its other width.
const widths: List<(Text, Text)> = [
  ("a", "ａ"),
  ("7", "７"),
  ("ク", "ｸ"),
  ("バ", "ﾊﾞ"),
  ("ㅋ", "ﾻ"),
]

test "a call of any size up to the limit is shouted, labeled and dropped at any width" (seed: u64) {
  var rng = random.new(seed), defined = "", typed = ""
  size = if rng.below(2) == 0 { 120 } else { 1 + rng.below(120) }
  while defined.size < size {
    (shortest, other) = widths[rng.below(widths.size)]
    if defined.size + shortest.size > size { continue }
    defined.add(shortest)
    typed.add(if rng.below(4) == 0 { shortest } else { other })
  }

  with_server(() => {
    join_as_tutor()
    for line in ["DEFINE {defined} = no pressure", "LABEL en {typed} = free"] { teach(line) }

    expect send("tess", "SHOUT 3 {typed}")[..2]
      == ["OK right", "VERDICT 3 tess right {defined} | free"]
    expect send("tess", "DROP {typed}").last() == "FITS"
  })
}
