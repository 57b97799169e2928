// The names and words that people type. They're shown to others, so none can hold a character that
// would split a line or a field of the protocol.
import unicode

const max_name_size = 64
const max_language_size = 35
const max_phrase_size = 120

pub type Name = Text where is_name(it)

// A tag such as `es` or `pt-br`.
pub type Language = Text where is_language(it)

// A tag covers itself and its varieties. So `fi` covers `fi-se`, but not `fil`.
pub spec fn covers(tag: Language, language: Language) -> Bool {
  language.starts_with(tag) and (language.size == tag.size or language[tag.size] == '-')
}

// Two tags have the same whole parts in their first `size` bytes. So a greater size is more parts.
pub spec fn share_parts(tag: Language, language: Language, size: Int) -> Bool {
  ends_part(tag, size) and ends_part(language, size) and tag[..size] == language[..size]
}

spec fn ends_part(tag: Language, at: Int) -> Bool {
  at == tag.size or (0 <= at < tag.size and tag[at] == '-')
}

// A call's words in the club's language, or one of its labels. It needn't have any words, since an
// emoji may be a label. This is saved, so it has to allow all that it ever has.
pub type Phrase = Text where is_phrase(it)

// A label that a tutor gives. One that an earlier build saved may be blank.
pub type VisiblePhrase = Phrase where it.char_list().any(is_visible)

// A phrase that's only typed to find a call. It isn't kept, and its width may make it take more
// bytes than the call's own phrase could.
pub type Spelling = Text where is_spelling(it)

// Drops the direction marks that pasted text often has, and then the space at either end.
pub fn trimmed_without_direction_marks(typed: Str) -> Text {
  var kept = ""
  for c in typed.chars {
    if not is_direction_mark(c) { kept.push_char(c) }
  }

  unicode.trim(kept)
}

// These have Unicode's property Bidi_Control.
fn is_direction_mark(c: Char) -> Bool {
  c is '\u{61c}' | '\u{200e}' | '\u{200f}' | '\u{202a}'..='\u{202e}' | '\u{2066}'..='\u{2069}'
}

// Two phrases are the same call if they differ only in case, width, spacing, punctuation, symbols
// and characters that can't be seen. Keys are saved, so changing this needs a new version of them.
pub fn key_of(phrase: Str) -> Text {
  var letters = ""
  for c in phrase.chars {
    if not is_space(c) and not unicode.is_punctuation_or_symbol(c) { letters.push_char(c) }
  }

  without_apostrophes(at_usual_width(without_invisibles_or_i_dots(unicode.name_key(letters))))
}

// A call needs words, since all phrases without any have the same key.
pub fn has_words(phrase: Str) -> Bool { key_of(phrase) != "" }

// It has no words, and no invisible character either. The first build took those for letters, so
// it could save a call of only emoji such as ➡️, and such a spelling is still looked up.
pub fn is_only_punctuation(spelling: Str) -> Bool {
  not has_words(spelling) and not spelling.char_list().any(unicode.is_default_ignorable)
}

// Drops what name_key tells apart and a learner can't: invisible characters, and the dot of an i.
// Turkish pairs i with İ and ı with I, while English pairs i with I, so all four have to be one.
pub fn without_invisibles_or_i_dots(name_key: Str) -> Text {
  var visible = ""
  for c in name_key.chars {
    if not unicode.is_default_ignorable(c) { visible.push_char(c) }
  }

  unicode.nfc(unicode.nfd(visible).replace("ı", "i").replace("i\u{307}", "i"))
}

// This step follows the one above, so that it also upgrades a key that was saved without it.
pub fn at_usual_width(visible_key: Str) -> Text {
  if not visible_key.char_list().any(is_width_form) { return visible_key }

  var usual = ""
  for c in visible_key.replace("ｉ\u{307}", "ｉ").chars { usual.add(usual_form(c)) }

  unicode.nfc(usual)  // This joins each voicing mark or accent to its letter.
}

// This is the last step in making a key, so that it also upgrades one that was saved without it.
pub fn without_apostrophes(usual_key: Str) -> Text {
  var letters = ""
  for c in usual_key.chars {
    if not is_letter_apostrophe(c) { letters.push_char(c) }
  }

  // One may have stood between a letter and its accent.
  if letters.size == usual_key.size { letters } else { without_invisibles_or_i_dots(letters) }
}

// Unicode files these under letters, but they look like punctuation.
fn is_letter_apostrophe(c: Char) -> Bool { c is '\u{2b9}'..='\u{2bf}' }

// Unicode's block of half-width and full-width forms. Outside it, NFKC would drop more than width.
fn is_width_form(c: Char) -> Bool { c is '\u{ff00}'..='\u{ffef}' }

// For half-width Hangul, NFKC gives the pieces of syllables, and not the letters that people type.
const hangul_letters: Map<Text, Text> = Map.of(
  "ㄱㄲㄳㄴㄵㄶㄷㄸㄹㄺㄻㄼㄽㄾㄿㅀㅁㅂㅃㅄㅅㅆㅇㅈㅉㅊㅋㅌㅍㅎ".char_list()
    + "ㅏㅐㅑㅒㅓㅔㅕㅖㅗㅘㅙㅚㅛㅜㅝㅞㅟㅠㅡㅢㅣ".char_list(),
  letter => (unicode.nfkc("{letter}"), "{letter}"),
)

fn usual_form(c: Char) -> Text {
  if not is_width_form(c) { return "{c}" }
  plain = unicode.nfkc("{c}")
  hangul_letters.get(plain) else plain
}

fn is_phrase(text: Str) -> Bool { text.size <= max_phrase_size and is_showable(text) }

fn is_spelling(text: Str) -> Bool {
  text.char_list().sum(usual_size) <= max_phrase_size and is_showable(text)
}

fn usual_size(c: Char) -> Int {
  match c {
    'ﾞ' | 'ﾟ' => 0          // At full width, a voicing mark is part of its letter.
    '\u{3000}' => " ".size  // The full-width space is outside the block of forms.
    '￣' => "¯".size        // NFKC would go on to split this into a space and an accent.
    else => usual_form(c).size
  }
}

// It fits in one field of a line, and isn't only spaces.
fn is_showable(text: Str) -> Bool {
  chars = text.char_list()
  chars.all(is_safe_to_show) and not chars.all(is_space)
}

// Unicode calls an empty Braille cell and a null notehead symbols, but they're drawn as nothing.
fn is_visible(c: Char) -> Bool {
  not (is_space(c) or unicode.is_default_ignorable(c) or c is '\u{2800}' | '\u{1d159}')
}

fn is_name(text: Str) -> Bool {
  1 <= text.size <= max_name_size
    and text.char_list().all(c => is_safe_to_show(c) and not is_space(c))
}

fn is_language(text: Str) -> Bool {
  1 <= text.size <= max_language_size and text.bytes.all(c => c is 'a'..='z' | '0'..='9' | '-')
}

fn is_safe_to_show(c: Char) -> Bool { not c.is_unsafe_to_print() and c is not '|' | '=' }

fn is_space(c: Char) -> Bool { unicode.trim("{c}").is_empty() }

expect Name.of("Müller") is not none
expect Name.of(each("", "a b", "a\u{a0}b", "a|b", "a\rb", "a\u{202e}b", "a".repeat(65))) is none
expect Language.of(each("", "ES", "e s")) is none
expect Phrase.of(each("", " ", "a | b", "a = b", "a\nb", "a".repeat(121))) is none
expect key_of(each("man on", "MAN ON!", "man-on", "Man\u{3000}on")) == "manon"
expect key_of("¡Giraté!") == key_of("girate\u{301}")
expect key_of("giraté") != key_of("girate")
