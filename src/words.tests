import random

// Letters that no two languages would confuse. Each row has the ways to type one of them.
const alphabet: List<List<Text>> = [
  ["a", "A", "ａ", "Ａ"],
  ["á", "Á", "a\u{301}", "A\u{301}", "ａ\u{301}"],
  // English pairs i with I. Turkish pairs i with İ, and ı with I.
  ["i", "I", "İ", "I\u{307}", "ı", "ｉ", "Ｉ", "Ｉ\u{307}"],
  ["î", "Î", "i\u{302}", "ｉ\u{302}"],
  ["z", "Z", "ｚ"],
  ["ż", "Ż", "z\u{307}", "Ｚ\u{307}"],
  ["ss", "SS", "ß", "ẞ", "ｓＳ"],
  ["σ", "ς", "Σ"],
  ["й", "Й", "и\u{306}"],
  ["ی"],
  ["ブ", "フ\u{3099}", "ﾌﾞ", "フﾞ", "ﾌ\u{3099}"],
  ["プ", "ﾌﾟ"],
  ["フ", "ﾌ"],
  ["ぶ", "ふﾞ"],
  ["ー", "ｰ"],
  ["ㄱ", "ﾡ"],
  ["ㅏ", "ￂ"],
  ["1", "１"],
  // These differ from 1 in more than width.
  ["¹"],
  ["①"],
]

// What may come between letters: spacing, punctuation, symbols and characters that can't be seen.
const fillers: List<Text> = [
  "",
  " ",
  "\u{a0}",
  "\u{3000}",
  "-",
  "¡",
  "’",
  "。",
  "｡",
  "！",
  "｜",
  "＝",
  "\u{203c}\u{fe0f}",
  "\u{ad}",
  "\u{200b}",
  "\u{200c}",
  "\u{2060}",
  "\u{feff}",
  "\u{1f3c3}\u{200d}\u{2642}\u{fe0f}",
]

fn pick(edit rng: random.Rng, choices: [Text]) -> Text { choices[rng.below(choices.size)] }

fn draw_letters(edit rng: random.Rng) -> List<Int> {
  List.filled_by(1 + rng.below(4), _ => rng.below(alphabet.size))
}

fn draw_spelling(edit rng: random.Rng, letters: [Int]) -> Text {
  var typed = pick(edit rng, fillers)
  for letter in letters {
    typed.add(pick(edit rng, alphabet[letter]) + pick(edit rng, fillers))
  }

  typed
}

test "two phrases are the same call exactly when they have the same letters" (seed: u64) {
  var rng = random.new(seed)
  for _ in 0..20 {
    letters = draw_letters(edit rng)
    var others = copy letters
    if rng.below(2) == 0 { others[rng.below(others.size)] = rng.below(alphabet.size) }
    one = draw_spelling(edit rng, letters)
    another = draw_spelling(edit rng, others)
    expect (key_of(one) == key_of(another)) == (letters == others)
  }
}

const apostrophes =
  "'`´\u{2018}\u{2019}\u{2032}\u{ff07}\u{2b9}\u{2ba}\u{2bb}\u{2bc}\u{2bd}\u{2be}\u{2bf}"

// One may even come between a letter and its accent.
test "apostrophes of any kind, anywhere in a phrase, leave it the same call" (seed: u64) {
  var rng = random.new(seed)
  kinds = apostrophes.char_list().map(c => "{c}")
  for _ in 0..20 {
    plain = draw_spelling(edit rng, draw_letters(edit rng))
    var typed = pick(edit rng, kinds)
    for c in plain.chars {
      typed.push_char(c)
      while rng.below(2) == 0 { typed.add(pick(edit rng, kinds)) }
    }

    expect key_of(typed) == key_of(plain)
  }
}

test "no character's case matters, and no invisible one counts" {
  for code in 0..=0x10ffff {
    c = Char.of(u32(code)) else continue
    if unicode.is_default_ignorable(c) { expect key_of("a{c}b") == key_of("ab") }
    if unicode.is_upper(c) or unicode.is_lower(c) {
      expect key_of(unicode.upper("{c}")) == key_of("{c}")
      expect key_of(unicode.lower("{c}")) == key_of("{c}")
    }
  }
}

test "any character but a space makes a phrase, as saved ones rely on" {
  for code in 0..=0x10ffff {
    c = Char.of(u32(code)) else continue
    if not is_safe_to_show(c) { continue }
    expect is_phrase("{c}") == not is_space(c)

    // U+0374 is another code for U+02B9.
    is_apostrophe = c is '\u{2b9}'..='\u{2bf}' | '\u{374}'
    expect is_only_punctuation("{c}")
      == (is_space(c) or unicode.is_punctuation_or_symbol(c) or is_apostrophe)
    expect usual_size(c) <= c.utf8_size()  // So no call's phrase is too long to be a spelling.
  }
}

// Unicode's <wide> and <narrow> letters and digits, beside what UnicodeData.txt pairs them with.
const width_pairs: List<(Text, Text)> = [
  ("０１２３４５６７８９", "0123456789"),
  ("ＡＢＣＤＥＦＧＨＩＪＫＬＭＮＯＰＱＲＳＴＵＶＷＸＹＺ", "ABCDEFGHIJKLMNOPQRSTUVWXYZ"),
  ("ａｂｃｄｅｆｇｈｉｊｋｌｍｎｏｐｑｒｓｔｕｖｗｘｙｚ", "abcdefghijklmnopqrstuvwxyz"),
  ("ｦｧｨｩｪｫｬｭｮｯｰｱｲｳｴｵｶｷｸｹｺｻｼｽｾｿﾀﾁ", "ヲァィゥェォャュョッーアイウエオカキクケコサシスセソタチ"),
  ("ﾂﾃﾄﾅﾆﾇﾈﾉﾊﾋﾌﾍﾎﾏﾐﾑﾒﾓﾔﾕﾖﾗﾘﾙﾚﾛﾜﾝ", "ツテトナニヌネノハヒフヘホマミムメモヤユヨラリルレロワン"),
  ("ﾞﾟ", "\u{3099}\u{309a}"),
  ("ﾡﾢﾣﾤﾥﾦﾧﾨﾩﾪﾫﾬﾭﾮﾯﾰ", "ㄱㄲㄳㄴㄵㄶㄷㄸㄹㄺㄻㄼㄽㄾㄿㅀ"),
  ("ﾱﾲﾳﾴﾵﾶﾷﾸﾹﾺﾻﾼﾽﾾ", "ㅁㅂㅃㅄㅅㅆㅇㅈㅉㅊㅋㅌㅍㅎ"),
  ("ￂￃￄￅￆￇￊￋￌￍￎￏￒￓￔￕￖￗￚￛￜ", "ㅏㅐㅑㅒㅓㅔㅕㅖㅗㅘㅙㅚㅛㅜㅝㅞㅟㅠㅡㅢㅣ"),
]

test "no letter's or digit's width matters" {
  for (others, usual) in width_pairs {
    for i, c in others.char_list() { expect key_of("{c}") == key_of("{usual.char_list()[i]}") }
  }
}

fn chars_from(first: Int, last: Int) -> Text {
  var chars = ""
  for code in first..=last {
    chars.push_char(Char.of(u32(code)) else panic("that's a character"))
  }

  chars
}

// With width_pairs, these are all of Unicode's <wide> and <narrow> characters.
const other_width_pairs: List<(Text, Text)> = [
  ("\u{3000}\u{ffa0}", " \u{3164}"),
  (chars_from(0xff01, 0xff5e), chars_from(0x21, 0x7e)),
  ("｟｠｡｢｣､･", "⦅⦆。「」、・"),
  ("￠￡￢￣￤￥￦￨￩￪￫￬￭￮", "¢£¬¯¦¥₩│←↑→↓■○"),
]

test "no character's width changes whether a phrase is short enough to find a call" {
  for (others, usual) in width_pairs + other_width_pairs {
    for i, c in others.char_list() {
      if c is 'ﾞ' | 'ﾟ' { continue }  // At its usual width, a voicing mark is part of its letter.
      longest = "a{c}" + "a".repeat(119 - usual.char_list()[i].utf8_size())
      expect is_spelling(longest)
      expect not is_spelling("{longest}a")
    }
  }
}

test "what differs in more than width is still another call" {
  (one, another) = each(("ㄱㅏ", "가"), ("ﾡￂ", "가"), ("ª", "a"), ("Ⅳ", "iv"), ("½", "12"))
  expect key_of(one) != key_of(another)
}
