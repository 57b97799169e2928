// Opens the data that earlier builds saved. Each change to key_of made a new version of the keys.
part of state

pub State is store.Tables {
  calls as store
    .key_version(2, by: upgrade_call_key)
    .key_version(3, by: upgrade_call_width)
    .key_version(4, by: upgrade_call_apostrophes)

  labels as store
    .key_version(2, by: upgrade_label_key)
    .key_version(3, by: upgrade_label_width)
    .key_version(4, by: upgrade_label_apostrophes)
}

// The first version's keys kept invisible characters, and the dot of an i.
fn upgrade_call_key(key: Text) -> Text? { words.without_invisibles_or_i_dots(key) }

fn upgrade_label_key(key: (Text, Language)) -> (Text, Language)? {
  (words.without_invisibles_or_i_dots(key.0), key.1)
}

// The second version's keys kept the width of their letters.
fn upgrade_call_width(key: Text) -> Text? { words.at_usual_width(key) }

fn upgrade_label_width(key: (Text, Language)) -> (Text, Language)? {
  (words.at_usual_width(key.0), key.1)
}

// The third version's keys kept the apostrophes that Unicode calls letters.
fn upgrade_call_apostrophes(key: Text) -> Text? { words.without_apostrophes(key) }

fn upgrade_label_apostrophes(key: (Text, Language)) -> (Text, Language)? {
  (words.without_apostrophes(key.0), key.1)
}

// Earlier builds could save a call that now counts as having no words, and its key upgrades to the
// empty one. It's kept until it's dropped, and no new one can be defined.
pub fn State.has_wordless_call(self) -> Bool { @calls.has("") }
