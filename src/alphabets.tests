test "a word has one key, whatever its case, accents, typeface or apostrophes" {
  typed = each("CAFÉ", "cafe\u{301}", "𝐜𝐚𝐟𝐞", "Ｃａｆｅ", "‘caʼfe’", "ca\u{ad}fe", "ca\u{20d7}fe´")
  expect key(typed) == "cafe"
}

test "a word in another script keeps its own letters" {
  expect key(each("Мария", "МАРИЯ", "Мари\u{301}я")) == "мария"
  expect key(each("Οδυσσεύς", "ΟΔΥΣΣΕΥΣ")) == "οδυσσευς"
  expect key(each("ⲘⲀⲢⲒⲀ", "ⲙⲁⲣⲓⲁ")) == "ⲙⲁⲣⲓⲁ"
  expect key(each("ｶﾞｽ", "ガス")) == "ガス"
  expect key("שָׁלוֹם") == "שלום"
}

test "words that differ in a vowel sign have different keys" {
  word = each("राम", "रोम", "रीमा", "มี", "มือ")
  expect key(word) == word
}

test "a letter that only folds to a small capital is still no letter from a to z" {
  for c in "ƦꞮᶦᶫᶰᶸ𐞄𐞒𐞖𐞪𐞲".chars {
    expect stand_ins.has(spell("{c}")) and not key("{c}").is_ascii()
    expect key(key("{c}")) == key("{c}")
  }
}
