import ./reading
import ./words

fn rewritten(typed: Str) -> Text? { parse(typed).map(entry => write(entry.word, entry.beats)) }

test "an entry gives a word its beats" {
  beats: List<Beat> = [
    Beat { letters: "shi", is_stressed: false },
    Beat { letters: "vawn", is_stressed: true },
  ]
  expect parse("shi-VAWN") == Entry { word: "shivawn", beats }
  expect parse("Siobhán=shi-VAWN") == Entry { word: "siobhan", beats }
}

test "any number of beats may be stressed" {
  typed = each("a", "A", "ho-tel", "HO-TEL", "GON-do-LIER")
  expect rewritten(typed) == typed
}

test "accents, typefaces and apostrophes are ignored" {
  expect rewritten(each("ca-FÉ", "ca-FE\u{301}", "𝐜𝐚-𝐅𝐄", "'ca-FʼE´", "CAFÉ=ca-FE")) == "ca-FE"
  expect rewritten("МАРИЯ=ma-REE-a") == "мария=ma-REE-a"
}

test "in a beat, small capitals are lower case, and circled letters have their own case" {
  expect rewritten(each("ʜᴏ-TEL", "ⓗⓞ-ⓉⒺⓁ", "ʜᴏᴛᴇʟ=ho-TEL", "Ⓗⓞⓣⓔⓛ=ʜⓞ-TⒺL")) == "ho-TEL"
  expect rewritten("ʜᴏ-ᴛᴇʟ") == "ho-tel"
  expect rewritten(each("ho-Tᴇʟ", "ho-Ⓣⓔⓛ")) is none
}

test "anything else is malformed" {
  malformed = """
    ho--TEL Ho-tel ho-TEL2 =TEL hotel= -TEL ho- - = ' ho-'-TEL '=TEL a=b=c a==b ho-tel=ho-TEL
    40=FOR-ty &=AND Dr.=DOC ca-Fé 𝐇𝐨-tel ма-РИ-я мария=ма 帽-子 ho-TEL! ho-TEL, ho–TEL ho_TEL 🎩
    """
  for typed in malformed.words().list() + ["", "ho TEL", "hotel = ho-TEL"] {
    expect (typed, parse(typed)) == (typed, none)
  }
}

fn expect_to_read_back(rumor: Str) {
  for word in words.find_words(rumor) {
    entry = Entry { word: word.key(), beats: reading.beats(word) }
    expect parse(write(entry.word, entry.beats)) == entry
  }
}

test "every word of any text is written as an entry that reads back" (rumor: Text) {
  expect_to_read_back(rumor + each("", "n't"))
}

// The ideographs and Hangul syllables are too many and too alike to try them all.
test "so is every letter and mark, alone, doubled and inside a word" {
  for code in 0..0x2_0000 {
    c = Char.of(u32(code)) else continue
    if code is 0x3500..=0x9f00 | 0xad00..=0xd700 or not is_part_of_word(c) { continue }
    expect_to_read_back("{c} {c}'{c} a{c}b")
  }
}
