test "a call and its labels are found under the keys that the first version saved" {
  (phrase, saved_key) = each(
    ("Man on!", "manon"),
    ("¡Atrás!", "atrás"),
    ("İleri!", "i\u{307}leri"),
    ("yalnız", "yalnız"),
    ("turn\u{203c}\u{fe0f}", "turn\u{fe0f}"),
  )
  expect upgrade_call_key(saved_key) == key_of(phrase)
  expect upgrade_label_key((saved_key, "es")) == (key_of(phrase), "es")
}

test "a call and its labels are found at either width under the second version's keys" {
  (phrase, other_width, saved_key) = each(
    ("Ｔｕｒｎ！", "turn", "ｔｕｒｎ"),
    ("Man on!", "ｍａｎ ｏｎ", "manon"),
    ("ﾊﾞｯｸ", "バック", "ﾊﾞｯｸ"),
    ("Ｉ\u{307}ｌｅｒｉ", "İleri", "ｉ\u{307}ｌｅｒｉ"),
  )
  for typed in [phrase, other_width] {
    expect upgrade_call_width(saved_key) == key_of(typed)
    expect upgrade_label_width((saved_key, "es")) == (key_of(typed), "es")
  }
}

test "a call and its labels are found with any apostrophe under the third version's keys" {
  (phrase, retyped, saved_key) = each(
    ("М\u{2bc}яч!", "м'яч", "м\u{2bc}яч"),
    ("Man on!", "man\u{2bb}on", "manon"),
    ("\u{149}", "'n", "\u{2bc}n"),
    ("e\u{2bc}\u{301}", "e'\u{301}", "e\u{2bc}\u{301}"),
    ("\u{2bc}", "'", "\u{2bc}"),
  )
  for typed in [phrase, retyped] {
    expect upgrade_call_apostrophes(saved_key) == key_of(typed)
    expect upgrade_label_apostrophes((saved_key, "es")) == (key_of(typed), "es")
  }
}
