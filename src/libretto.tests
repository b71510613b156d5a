import ./banks { Side }
import ./helpers { beats_line, saying, story_of }
import ./rumors { Rumor }
import ./tellings { Exaggeration, Twist }

test "each kind of exaggeration has its own mark" {
  var telling = tellings.truth(7)
  telling.flourishes[1] = Flourish { higher: 2, longer: 3 }
  telling.flourishes[6] = Flourish { trill: 2 }
  expect write_telling(reading.read("the baker bought a new hat"), telling)
    == "the ^^BAAAAker bought a new ha~~t"
}

test "a beat that's just the nt of n't is held and trilled on its n" {
  (word, entry, line) = each(
    ("mayn't", "", "maynnn~t"),
    ("dn't", "", "dnnn~t"),
    ("didn't", "DID-nt", "didnnn~t"),
    ("didn't", "", "diddd~nt"),
    ("n't", "", "nttt~"),
    ("a NT", "", "a nttt~"),
  )
  var telling = tellings.truth(2)
  telling.flourishes[1] = Flourish { longer: 2, trill: 1 }
  expect write_telling(reading.read(word, saying(entry)), telling) == line
}

// `after` has to be `before` with a mark of this kind for each level that was added, and no other.
fn expect_marks(before: Str, after: Str, way: Exaggeration, levels: Int) {
  added = (
    after.count("^") - before.count("^"),
    after.bytes.count(c => c.is_letter()) - before.bytes.count(c => c.is_letter()),
    after.count("~") - before.count("~"),
  )
  expected = match way {
    :higher => (levels, 0, 0)
    :longer => (0, levels, 0)
    :trill => (0, 0, levels)
  }

  expect levels > 0 and (after, added) == (after, expected)
}

// Every word of up to four of these letters, alone and before n't.
fn short_words() -> List<Text> {
  var stems: List<Text> = [""]
  for _ in 0..4 {
    stems = [""] + stems.flat_map(stem => "aeywdnt".char_list().map(c => "{c}{stem}"))
  }

  stems.flat_map(stem => [copy stem, "{stem}n't"])
}

test "a hold shows on every syllable of any short word, guessed or corrected" {
  for word in short_words() {
    shown = beats_line(word)
    for entry in ["", shown.lower_ascii(), shown.upper_ascii()] {
      phrase = reading.read(word, saying(entry))
      for at in 0..phrase.size {
        var telling = tellings.truth(phrase.size)
        telling.flourishes[at].longer = 1
        expect_marks(plain(phrase), write_telling(phrase, telling), :longer, 1)
      }
    }
  }
}

test "each retelling's line is the one before it on its bank, with its new exaggeration" (
  drawn: Rumor,
  text: Text,
  seed: Int,
) {
  story = story_of(each(drawn.typed(), "{text}n't", "cackles"), seed)
  lines = write(story).lines().map(line => copy line)
  for side in Side.all {
    var previous = tellings.truth(story.phrase.size), before = plain(story.phrase)
    printed = lines.filter(
      line => line[6..].starts_with(side.name) and not line.ends_with("(first to the bridge)")
    )
    retellings = story.race.bank(side).retellings
    expect printed.size == retellings.size
    for house, retelling in retellings {
      telling = retelling.telling
      Twist { at, way } = telling.twist else panic("no twist")
      after = printed[house].split_text("  ").last() else panic("no cells")
      levels = telling.flourishes[at].level(way) - previous.flourishes[at].level(way)
      expect_marks(before, after, way, levels)
      previous = telling
      before = after
    }
  }
}

test "the baker says all of a sentence that was too long to race" {
  rumor = "the baker bought a new hat, ".repeat(5) + "did he?"
  lines = write(story_of(rumor, 0)).lines().map(line => copy line)
  expect not lines[0].contains(rumor)
  expect lines[lines.size - 1].ends_with(rumor)
}

// With these seeds, the loser's shutter is open but the cackle comes before its first syllable.
test "the lines are in the order that they're heard" {
  story = story_of("hat", each(1215, 2942))
  expect write(story).lines().map(line => copy line.first_bytes(4)).is_sorted()
}

expect clock(61_999) == "1:01"

test "beats are shown for the words that are said, with their pauses and questions" {
  expect beats_line("Mr. Rossi & 𝐍𝐢𝐜𝐜𝐨𝐥ò?! He's 40.") == "MIS-ter ROS-si and nic-CO-lo? HES FOR-ty"
}

test "the line of beats is the baker's, but for its hyphens and capitals" (rumor: Rumor) {
  story = story_of(rumor.typed(), 0)
  expect beats_line(rumor.typed()).lower_ascii().replace("-", "") == plain(story.sentence)
}
