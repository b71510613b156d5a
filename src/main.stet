// gossip RUMOR... [-o FILE] [--seed N]
import cli
import io
import random
import ./cast
import ./delivery
import ./libretto
import ./sound { Stereo }
import ./stories
import ./syllables { Syllable }
import ./tellings
import ./voice
import ./wav

// Races a rumor down both banks of a Venetian canal, and saves it as a stereo WAV.
data Options {
  words: List<Text>,  // a harmless sentence, such as "the baker bought a new hat"
  out: cli.File?,     // where to save the sound (default: gossip.wav)
  seed: Int = 0,      // another number gives another cast and another race
}

Options is cli.Cli { words as "RUMOR", out as "-o --out FILE", seed as "--seed N" }

fn save(sentence: [Syllable], path: Path) {
  var rng = random.new(0)
  throat = cast.passerby
  clip = voice.utter(
    throat,
    delivery.say(sentence, tellings.truth(sentence.size), throat, 0.1),
    edit rng,
  )
  io.save_or_print(path, add => {
    add(wav.header(clip.size))
    add(wav.encode(clip.map(sample => Stereo { left: sample, right: sample })))
  })
}

fn main() -> u8 {
  options = cli.read<Options>("gossip") catch e { return cli.report(e) }
  story = stories.plan(options.words.join(" "), options.seed)
    else return cli.report(cli.invalid("gossip", "give me a rumor with at least one word in it"))

  path: Path = if options.out is some(file) { file.path() } else { "gossip.wav" }
  save(story.phrase, path) catch e { return io.report(1, "gossip: {e}") }
  Console.print(libretto.write(story).trim_end())
  0
}
