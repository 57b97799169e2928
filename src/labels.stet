// Chooses which of a call's labels a learner is shown.
part of state

// Returns a call's label in a language, or the club's own words if it has none.
pub fn State.label(self, phrase: Phrase, language: Language) -> Text {
  // It's the label of the closest tag that covers the learner's, or else of the nearest variety.
  // Only if there's neither does he get the club's words, which give the answer away.
  claim if @is_labeled_for(key_of(phrase), language) {
    any tag: Language {
      @labels.row((key_of(phrase), tag))?.phrase == result
        and @is_closest(key_of(phrase), tag, language)
    }
  } else if @has_variety(key_of(phrase), language) {
    any tag: Language {
      @labels.row((key_of(phrase), tag))?.phrase == result
        and @is_nearest_variety(key_of(phrase), tag, language)
    }
  } else {
    result == phrase
  }

  key = key_of(phrase)
  for size in reverse 1..=language.size {
    invariant every tag: Language {
      if covers(tag, language) and tag.size > size { @labels.row((key, tag)) is none }
    }

    if size < language.size and language[size] != '-' { continue }
    if @labels.get((key, language[..size])) is some(label) { return label.phrase }
  }

  @variety_label(key, language) else phrase
}

// This is for a learner whose tag no label covers. So any that shares his first parts has more.
fn State.variety_label(self, key: Text, language: Language) -> Phrase? {
  proved require not @is_labeled_for(key, language)
  claim (result is not none) == @has_variety(key, language)
  claim if result is some(label) {
    any tag: Language {
      @labels.row((key, tag))?.phrase == label and @is_nearest_variety(key, tag, language)
    }
  }

  var nearest: (Language, Phrase)? = none
  spec var most = -1
  for size in 0..language.size + 1 {
    invariant match nearest {
      some((tag, label)) =>
        @labels.row((key, tag))?.phrase == label and share_parts(tag, language, most)
      none => true
    }

    invariant every other: Language {
      every shared in 0..size {
        if @labels.row((key, other)) is not none and share_parts(other, language, shared) {
          nearest is some((tag, _)) and (shared < most or (shared == most and tag <= other))
        }
      }
    }

    if size < language.size and language[size] != '-' { continue }

    // If no tag shares these parts, then none shares more.
    first = @first_label_with_prefix(key, "{language[..size]}-") else break
    nearest = first
    spec most = size
  }

  (_, label) = try nearest
  label
}

fn State.first_label_with_prefix(self, key: Text, prefix: Text) -> (Language, Phrase)? {
  claim if result is some((tag, label)) {
    tag.starts_with(prefix) and @labels.row((key, tag))?.phrase == label
  }

  claim every other: Language {
    if @labels.row((key, other)) is not none and other.starts_with(prefix) {
      result is some((tag, _)) and tag <= other
    }
  }

  row = try @labels.all().under(key).from((key, prefix)).first()
  (_, tag) = row.key()
  prove every other: Language {
    if prefix <= tag <= other and other.starts_with(prefix) { tag.starts_with(prefix) }
  } by {
    prefix_is_kept_between(prefix, tag, other)
  }

  if tag.starts_with(prefix) { (tag, row.value().phrase) } else { none }
}

// The texts that begin with a prefix come together, straight after it.
proof fn prefix_is_kept_between(prefix: Str, middle: Str, last: Str) {
  claim if prefix <= middle <= last and last.starts_with(prefix) { middle.starts_with(prefix) }
}

// ## What the claims mean by closest and nearest

spec fn State.is_labeled_for(self, key: Text, language: Language) -> Bool {
  any tag: Language {
    covers(tag, language) and @labels.row((key, tag)) is not none
  }
}

spec fn State.is_closest(self, key: Text, tag: Language, language: Language) -> Bool {
  covers(tag, language) and every other: Language {
    if covers(other, language) and other.size > tag.size { @labels.row((key, other)) is none }
  }
}

// Some label's tag has the same first part as the language.
spec fn State.has_variety(self, key: Text, language: Language) -> Bool {
  any tag: Language {
    @labels.row((key, tag)) is not none and any size: Int { share_parts(tag, language, size) }
  }
}

// No label's tag shares more parts with the language, and none that shares as many comes earlier.
spec fn State.is_nearest_variety(self, key: Text, tag: Language, language: Language) -> Bool {
  any most: Int {
    share_parts(tag, language, most) and every other: Language {
      every size: Int {
        if @labels.row((key, other)) is not none and share_parts(other, language, size) {
          size < most or (size == most and tag <= other)
        }
      }
    }
  }
}
