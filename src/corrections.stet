// The entries that the user gave, and which word of the rumor each one goes to.
import unicode
import ./entries { Entry }
import ./refusals { Refusal }

// An entry from --say. `typed` is kept to quote in a refusal.
pub data Said { typed: Text, entry: Entry }

pub data Corrections { said: List<Said> = [], phrasebook: List<Entry> = [] }

pub fn Corrections.is_empty(self) -> Bool { @said.is_empty() and @phrasebook.is_empty() }

// Commas and question marks are ignored, so that the line from --beats can be pasted.
pub fn parse_said(line: Str) -> List<Said> {
  var said = List<Said>()
  for typed in unicode.words(line) {
    bare = typed.replace(",", "").replace("?", "")
    if bare.is_empty() { continue }
    entry = entries.parse(bare) else fail Refusal.malformed(typed)
    said.push(Said { typed, entry })
  }

  said
}

pub fn parse_phrasebook(text: Str) -> List<Entry> {
  var phrasebook = List<Entry>()
  for at, line in text.lines() {
    typed = unicode.trim(line)
    if typed.is_empty() or typed.starts_with("#") { continue }
    phrasebook.push(entries.parse(typed) else fail Refusal.malformed_line(typed, at + 1))
  }

  phrasebook
}

// Returns the first entry from --say with no occurrence left to go to, given a rumor's keys.
pub fn Corrections.left_over(self, words: [Text]) -> Said? {
  var occurrences = Map<Text, Int>()
  for word in words { occurrences.increment(word) }
  for said in @said {
    edit left = occurrences.get_or_insert(said.entry.word, 0)
    if left == 0 { return said }
    left -= 1
  }

  none
}

// Returns the entry, if any, for each of a rumor's words, given their keys. A word's entries from
// --say go to its occurrences in order, and the last covers any that remain. Any other word gets
// the phrasebook's last line for it.
pub fn Corrections.assign(self, words: [Text]) -> List<Entry?> {
  claim result.size == words.size

  regulars = Map.of(@phrasebook, entry => (entry.word, entry))
  var stacks = Map<Text, List<Entry>>()  // A word's next entry is on top.
  for said in reverse @said { stacks.get_or_insert(said.entry.word, []).push(said.entry) }

  var assigned = List<Entry?>()
  for word in words {
    if edit stacks.get(word) is some(stack) {
      assigned.push(if stack.size > 1 { stack.pop() } else { stack.last() })
    } else {
      assigned.push(regulars.get(word))
    }
  }

  assigned
}
