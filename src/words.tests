import ./helpers { scansion }
import ./reading { read }

test "punctuation ends a clause, and an apostrophe doesn't end a word" {
  expect scansion("Well, isn’t it? It's true!") == "WELL.I-snt it?its TRUE."
}

test "a long dash and a Hindi full stop are pauses" {
  expect scansion("he left—she stayed") == "he LEFT.she STAYED."
  expect read("यह सच है। वह आया।").count(syllable => syllable.ends_clause()) == 2
}

test "each script's commas and full stops are pauses, and its question marks ask" {
  for mark in ",.;:!…—―。、，！．｡،؛۔।॥։።፣။។།".chars {
    expect scansion("hat{mark} no") == "HAT.NO."
  }

  for mark in "?\u{37e}？﹖︖؟՞፧᥅꘏꛷❓❔".chars { expect scansion("hat{mark} no") == "HAT?NO." }
}

test "every mark that is listed is heard, whatever else is done to the text" {
  for code in 0..0x2_0000 {
    mark = Char.of(u32(code)) else continue
    if punctuation(mark) is some(ending) { expect read("hat{mark}no")[0].ending == ending }
  }
}

test "a question stays one, whatever other marks are beside it" {
  marks = each("?!", "!?", "?...", "?”,", "? !", "？！", "‽", "⁈", "⁉", "⁇", "؟")
  expect scansion("did he really{marks}") == "DID he REAL-ly?"
  expect scansion("what{marks} no") == "WHAT?NO."
}

test "a vowel sign doesn't break its word" {
  expect read("नमस्ते दुनिया").count(syllable => syllable.ends_word()) == 2
}

test "pasted bold letters are words, an accent can be an apostrophe, and an emoji isn't said" {
  (typed, heard) = each(("the 𝐛𝐚𝐤𝐞𝐫", "the BA-ker."), ("it isn´t", "it I-snt."), ("ℹ️ hat", "HAT."))
  expect scansion(typed) == heard
}

test "whatever is typed for an apostrophe is one" {
  for mark in "'’‘ʼʻ′＇´`".chars { expect read("isn{mark}t") == read("isn't") }
}

test "no picture or invisible character is said" {
  ranges = unicode.property_ranges("Extended_Pictographic") else panic("no such property")
  for code in 0..0x2_0000 {
    c = Char.of(u32(code)) else continue
    is_picture = ranges.chunks(2).any(range => range[0] <= code <= range[1])
    if c == 'Ⓜ' { continue }  // It's a picture too, but is read as the circled letter.
    if is_picture or unicode.is_default_ignorable(c) { expect scansion("{c}") == "" }
  }
}

test "a circled M is a letter, even where it's shown as an emoji" {
  expect scansion(each("Ⓜⓐⓡⓨ", "Ⓜ\u{fe0f}ⓐⓡⓨ")) == "MA-ry."
}

test "other enclosed letters and digits aren't said" {
  for code in 0x2460..0x1_f200 {
    if code is not 0x2460..=0x24b5 | 0x24ea..=0x24ff | 0x3200..=0x32ff | 0x1_f100..=0x1_f1ff {
      continue
    }

    c = Char.of(u32(code)) else continue
    expect scansion("{c}") == ""
  }
}

test "there's nothing to say without letters or digits" {
  expect read(each("", "  ", "?!", "'", "🎩")).is_empty()
}

test "any text can be read, and ends a clause" (sentence: Text) {
  if read(sentence).last() is some(last) { expect last.ends_clause() }
}
