// gossip RUMOR... [-o FILE] [--seed N] [--houses N] [--beats]
//   [--say ENTRIES]... [--phrasebook FILE]
import cli
import io
import system
import ./canal
import ./corrections { Corrections, Refusal }
import ./libretto
import ./races { Houses }
import ./score
import ./sound { samples_per_ms }
import ./stories { Story }
import ./wav { FrameCount }
import ./words { correct, find_words }

// Races a rumor down both banks of a Venetian canal. Saves it as a stereo WAV, and prints who sings
// what.
data Options {
  words: List<Text>,       // a harmless sentence, such as "the baker bought a new hat"
  out: cli.FileOrDash?,    // where to save the sound, if not in gossip.wav
  seed: Int = 0,           // another number gives another cast and another race
  houses: Houses?,         // how many houses on each bank, if they fit in a minute
  beats: Bool,             // only print each word's beats, with the stressed ones in capitals
  say: List<cli.AnyText>,  // correct some words, as in "po-LICE Siobhan=shi-VAWN"
  phrasebook: cli.File?,   // a file of such entries, one a line
}

Options is cli.Cli {
  words as "RUMOR",
  out as "-o --out FILE",
  seed as "--seed N",
  houses as "--houses N",
  say as "--say ENTRIES"
}

// The sound is never saved in a file that was read. A pipe or a device has nothing in it to lose.
claim before io.save_or_print(out, _) {
  every io.read_text(input, _) returned _ {
    io.is_same_file(destination(out), input) returned false
      or any io.stat(asked) returned stat { identical(asked, input) and stat?.kind != :file }
  }
}

claim never uses files except [files.read, io.save_or_print]

fn read_corrections(options: Options, rumor: Str) -> Corrections {
  var given = Corrections {}
  for say in options.say { given.said.append(corrections.parse_said(say.text())) }
  if options.phrasebook is some(file) {
    given.phrasebook = corrections.parse_phrasebook(io.read_text(file.path()))
  }

  if given.said.is_empty() { return given }

  keys = find_words(rumor).map(word => word.key())
  if given.left_over(keys) is some(said) { fail Refusal.left_over(said.typed) }
  given
}

fn refuse(refusal: Refusal) -> u8 {
  complaint = "isn't an entry like ho-TEL or Siobhan=shi-VAWN"
  message = match refusal {
    :malformed(typed) => "\"{typed}\" {complaint}"
    :malformed_line(typed, number) => "line {number} of the phrasebook: \"{typed}\" {complaint}"
    :left_over(typed) => "the rumor has no word left for \"{typed}\" to go to"
  }

  cli.report(cli.invalid("gossip", system.unquoted_line(message)))
}

fn save(story: Story, frames: FrameCount, path: Path?) {
  io.save_or_print(path, add => {
    add(wav.header(frames))
    canal.play(
      score.cues(story),
      score.length_ms(story),
      story.seed,
      block => add(wav.encode(block)),
    )
  })
}

fn destination(path: Path?) -> Path { path else "/dev/stdout" }

// Standard output has many names, so this asks where the path leads.
fn is_standard_output(path: Path?) -> Bool {
  file = path else return true
  io.is_same_file(file, "/dev/stdout")
}

fn would_overwrite(path: Path?, input: cli.File?) -> Bool {
  file = input else return false
  io.is_same_file(destination(path), file.path()) and io.stat(file.path())?.kind == :file
}

fn main() -> u8 {
  options = cli.read<Options>("gossip") catch e { return cli.report(e) }
  rumor = options.words.join(" ")
  if find_words(rumor).is_empty() {
    return cli.report(cli.invalid("gossip", "give me a rumor with at least one word in it"))
  }

  given = read_corrections(options, rumor) catch e {
    return match e {
      Refusal(refusal) => refuse(refusal)
      io.Error(error) => io.report(1, "gossip: {error}")
    }
  }

  if options.beats {
    Console.print(libretto.write_beats(correct(find_words(rumor), given)))
    return 0
  }

  story =
    stories.plan(rumor, options.seed, given, options.houses) else panic("every word has a syllable")
  frames = FrameCount.of(score.length_ms(story) * samples_per_ms)
    else return cli.report(cli.invalid("gossip", "that rumor is too long for a WAV file to hold"))

  path: Path? = if options.out is some(file) { file.path() } else { "gossip.wav" }
  is_piped = is_standard_output(path) catch e { return io.report(1, "gossip: {e}") }
  is_over_phrasebook = would_overwrite(path, options.phrasebook) catch e {
    return io.report(1, "gossip: {e}")
  }

  if is_over_phrasebook {
    return cli.report(cli.invalid("gossip", "the sound would be saved over the phrasebook"))
  }

  save(story, frames, path) catch e { return io.report(1, "gossip: {e}") }

  // The libretto mustn't end up inside a WAV that's being piped.
  text = libretto.write(story)
  if is_piped { io.print_error(text.trim_end()) } else { Console.print(text.trim_end()) }

  passed = story.race.houses
  if options.houses is some(asked) and passed < asked {
    io.print_error("gossip: to finish within a minute, it passes {passed} houses and not {asked}")
  }

  0
}
