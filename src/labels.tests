import random

test "a tag covers its varieties, and no language that only begins with the same letters" {
  var state = State {}
  state.teach(definition("time"))
  for tag in ["fi", "pt-br", "zh", "zh-hant"] { state.teach(:label("time", tag, "in {tag}")) }

  expect state.label("time", "zh-hant-tw") == "in zh-hant"
  expect state.label("time", "zh-hans-cn") == "in zh"
  expect state.label("time", each("pt", "pt-pt")) == "in pt-br"
  expect state.label("time", each("fil", "f", "-", "x-fi")) == "time"
}

// Some parts begin with others, one is empty, and the last makes a tag as long as can be.
const tag_parts: List<Text> = ["de", "de", "de", "den", "at", "1", "", "x".repeat(32)]

fn draw_tag(edit rng: random.Rng) -> Language {
  loop {
    parts = List.filled_by(1 + rng.below(4), _ => tag_parts[rng.below(tag_parts.size)])
    return Language.of(parts.join("-")) else continue
  }
}

fn shared_part_count(one: Str, another: Str) -> Int {
  (these, those) = (one.split('-').list(), another.split('-').list())
  var count = 0
  while count < min(these.size, those.size) and these[count] == those[count] { count += 1 }

  count
}

// A plain model of whose label a learner gets.
fn chosen_tag(tags: [Language], language: Language) -> Language? {
  shortenings = tags.filter(tag => shared_part_count(tag, language) == tag.split('-').count())
  if not shortenings.is_empty() { return shortenings.max_by(tag => tag.size) }

  varieties = tags.filter(tag => shared_part_count(tag, language) > 0)
  varieties.min_by(tag => (-shared_part_count(tag, language), tag[..]))
}

test "each learner's label matches the model, in whatever order they were given" (seed: u64) {
  var rng = random.new(seed), state = State {}, given = Map<Text, List<Language>>()
  for phrase in ["tim", "time", "times"] {
    state.teach(definition(phrase))
    given[phrase] = List.filled_by(rng.below(9), _ => draw_tag(edit rng))
    for tag in given[phrase] { state.teach(:label(phrase, tag, "{phrase} in {tag}")) }
  }

  for _ in 0..20 {
    language = draw_tag(edit rng)
    for phrase, tags in given {
      expect state.label(phrase, language)
        == (chosen_tag(tags, language).map(tag => "{phrase} in {tag}") else phrase)
    }
  }
}
