// gossip RUMOR... [-o FILE] [--seed N] [--houses N] [--beats]
//   [--say ENTRIES]... [--phrasebook FILE]
import cli
import io
import system
import ./canal
import ./corrections { Corrections, Said }
import ./entries { Entry }
import ./libretto
import ./races { Houses }
import ./refusals { Refusal }
import ./score
import ./sound { samples_per_ms }
import ./stories { Story }
import ./wav { FrameCount }
import ./words { Word, correct, find_words }

// Races a rumor down both banks of a Venetian canal. Saves it as a stereo WAV, and prints who sings
// what.
data Options {
  words: List<Text>,       // a harmless sentence, such as "the baker bought a new hat"
  out: cli.FileOrDash?,    // where to save the sound, if not in gossip.wav
  seed: Int = 0,           // another number gives another cast and another race
  houses: Houses?,         // how many houses on each bank, if they fit in a minute
  beats: Bool,             // only print each word's beats, with the stressed ones in capitals
  say: List<cli.AnyText>,  // correct some words, as in "po-LICE Siobhan=shi-VAWN"
  phrasebook: cli.File?,   // a file of such entries, one a line
}

Options is cli.Cli {
  words as "RUMOR",
  out as "-o --out FILE",
  seed as "--seed N",
  houses as "--houses N",
  say as "--say ENTRIES"
}

const standard_output: Path = "/dev/stdout"

// Where the sound goes.
type Destination = file(Path) | printed

// The sound is never saved in a file that was read. A pipe or a device has nothing in it to lose.
claim before io.save_or_print(out, _) {
  every io.read_text(input, _) returned _ {
    io.is_same_file(out else standard_output, input) returned false
      or any io.stat(asked) returned stat { identical(asked, input) and stat?.kind != :file }
  }
}

claim never uses files except [files.read, io.save_or_print]

fn main() -> u8 {
  options = cli.read<Options>("gossip") catch e { return cli.report(e) }
  gossip(options) catch e {
    return match e {
      Refusal(refusal) => cli.report(cli.invalid("gossip", system.unquoted_line(refusal.message())))
      io.Error(error) => io.report(1, "gossip: {error}")
    }
  }

  0
}

// Only the first fault is reported, so the order of these steps is the order of the faults.
fn gossip(options: Options) {
  rumor = options.words.join(" ")
  words = find_words(rumor)
  if words.is_empty() { fail Refusal.no_words }

  said = parse_said(options.say)
  phrasebook = read_phrasebook(options.phrasebook)
  given = Corrections { said, phrasebook }
  if left_over(given, words) is some(extra) { fail Refusal.left_over(extra.typed) }

  if options.beats {
    Console.print(libretto.write_beats(correct(words, given)))
    return
  }

  story =
    stories.plan(rumor, options.seed, given, options.houses) else panic("every word has a syllable")
  frames = FrameCount.of(score.length_ms(story) * samples_per_ms) else fail Refusal.too_long

  destination = options.destination()
  is_piped = destination.is_standard_output()
  if destination.would_overwrite(options.phrasebook) { fail Refusal.over_phrasebook }

  save(story, frames, destination)
  print_libretto(story, is_piped)
  warn_if_shortened(story.race.houses, options.houses)
}

fn parse_said(lines: [cli.AnyText]) -> List<Said> {
  lines.flat_map(line => corrections.parse_said(line.text()))
}

fn read_phrasebook(phrasebook: cli.File?) -> List<Entry> {
  file = phrasebook else return []
  corrections.parse_phrasebook(io.read_text(file.path()))
}

fn left_over(given: Corrections, words: [Word]) -> Said? {
  if given.said.is_empty() { return none }  // This saves working out the keys.
  given.left_over(words.map(word => word.key()))
}

fn Options.destination(self) -> Destination {
  out = @out else return :file("gossip.wav")
  if out.path() is some(path) { :file(path) } else { :printed }
}

// Standard output has many names, so this asks where a path leads.
fn Destination.is_standard_output(self) -> Bool {
  :file(path) = self else return true
  io.is_same_file(path, standard_output)
}

fn Destination.would_overwrite(self, input: cli.File?) -> Bool {
  file = input else return false
  path = if self is :file(named) { named } else { standard_output }
  io.is_same_file(path, file.path()) and io.stat(file.path())?.kind == :file
}

fn save(story: Story, frames: FrameCount, destination: Destination) {
  file: Path? = if destination is :file(path) { path } else { none }
  io.save_or_print(file, add => {
    add(wav.header(frames))
    canal.play(
      score.cues(story),
      score.length_ms(story),
      story.seed,
      block => add(wav.encode(block)),
    )
  })
}

// The libretto mustn't end up inside a WAV that's being piped.
fn print_libretto(story: Story, is_piped: Bool) {
  text = libretto.write(story)
  if is_piped { io.print_error(text.trim_end()) } else { Console.print(text.trim_end()) }
}

fn warn_if_shortened(passed: Int, houses: Houses?) {
  if houses is some(asked) and passed < asked {
    io.print_error("gossip: to finish within a minute, it passes {passed} houses and not {asked}")
  }
}
