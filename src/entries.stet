// A word with its beats, written as "ho-TEL", or as "siobhan=shi-VAWN" if they don't spell it.

// The letters are in lower case.
pub data Beat { letters: Text, is_stressed: Bool }

// `word` is an `alphabets.key`.
pub fn write(word: Str, beats: [Beat]) -> Text {
  written = beats.map(beat => beat.text()).join("-")
  if beats.map(beat => beat.letters).join("") == word { written } else { "{word}={written}" }
}

fn Beat.text(self) -> Text {
  if @is_stressed { @letters.upper_ascii() } else { @letters }
}
