// The ways that a well-formed command line can be turned down, and what the user is told.

pub type Refusal =
  | no_words
  | malformed(typed: Text)
  | malformed_line(typed: Text, line_number: Int)
  | left_over(typed: Text)
  | too_long
  | over_phrasebook

pub fn Refusal.message(self) -> Text {
  complaint = "isn't an entry like ho-TEL or Siobhan=shi-VAWN"
  match self {
    :no_words => "give me a rumor with at least one word in it"
    :malformed(typed) => "\"{typed}\" {complaint}"
    :malformed_line(typed, number) => "line {number} of the phrasebook: \"{typed}\" {complaint}"
    :left_over(typed) => "the rumor has no word left for \"{typed}\" to go to"
    :too_long => "that rumor is too long for a WAV file to hold"
    :over_phrasebook => "the sound would be saved over the phrasebook"
  }
}
