// gossip RUMOR...
import cli
import ./reading

// Races a rumor down both banks of a Venetian canal.
data Options {
  words: List<Text>,  // a harmless sentence, such as "the baker bought a new hat"
}

Options is cli.Cli { words as "RUMOR" }

fn main() -> u8 {
  options = cli.read<Options>("gossip") catch e { return cli.report(e) }
  sentence = reading.read(options.words.join(" "))
  if sentence.is_empty() {
    return cli.report(cli.invalid("gossip", "give me a rumor with at least one word in it"))
  }

  Console.print(sentence.map(syllable => syllable.spelling.text()).join("-"))
  0
}
