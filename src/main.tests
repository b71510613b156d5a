// These tests run the real main on a simulated machine.
import server/scenarios { CommandResult, read_file_bytes, run_command, write_file }
import ./banks { Side }
import ./delivery
import ./ears
import ./helpers { story_of }

fn with_tool(scene: fn()) { scenarios.run(main, autostart: false, scene) }

test "the sound is saved in gossip.wav" with scenarios {
  with_tool(() => {
    expect run_command("the baker").exit_code == 0
    saved = read_file_bytes("gossip.wav") else panic("nothing was saved")
    expect saved.starts_with("RIFF") and saved.le32(40) == u32(saved.size - 44)
  })
}

test "a file that can't be saved is reported" with scenarios {
  with_tool(() => {
    expect run_command("hat -o nowhere/hat.wav") == CommandResult {
      exit_code: 1,
      stderr: "gossip: \"nowhere/hat.wav\": no such file or folder\n",
    }
  })
}

test "a rumor with no words is refused" with scenarios {
  with_tool(() => {
    result = run_command(each("", "?!", "$ ½ ?!") + each("", " --beats", " --say ho-TEL"))
    expect result.exit_code == 2 and result.stdout == ""
    expect result.stderr.contains("at least one word")
  })
}

test "--beats prints one line, and writes no file" with scenarios {
  with_tool(() => {
    out = each("", "-o out.wav", "-o -", "-o nowhere/out.wav")
    expect run_command(`"Мария saw the police at the hotel, didn't she?" --beats ` + out)
      == CommandResult {
        exit_code: 0,
        stdout: "мария=DI-bo-GU-to-lu SAW the PO-lice at the HO-tel, DI-dnt she?\n",
      }

    expect read_file_bytes("gossip.wav") is none and read_file_bytes("out.wav") is none
  })
}

test "in an unquoted rumor, -- ends the options" with scenarios {
  with_tool(() => {
    expect run_command("--beats the 11th of 19 owes 90 million -- --say hat") == CommandResult {
      exit_code: 0,
      stdout: "the e-LEV-enth of NINE-teen OWES NINE-ty MIL-lion SAY HAT\n",
    }
  })
}

fn expect_beats(rumor: Str, options: Str, line: Str) {
  expect run_command("\"{rumor}\" --beats {options}")
    == CommandResult { exit_code: 0, stdout: "{line}\n" }
}

test "--beats shows what --say corrects, and several of those join in order" with scenarios {
  with_tool(() => {
    expect_beats(
      "The police came to the hotel, didn't they?",
      `--say "po-LICE? Hotel=ho-TEL" --say "DID-n't, THEY"`,
      "the po-LICE CAME to the ho-TEL, DID-nt THEY?",
    )
    expect_beats(
      "She will record a record, and she will record it",
      `--say "SHE she re-CORD RE-cord re-CORD will"`,
      "SHE will re-CORD a RE-cord, and she will re-CORD it",
    )
    expect_beats("she she she", "--say she --say '' --say SHE", "she SHE SHE")
  })
}

test "small capitals and circled letters are read as plain ones" with scenarios {
  with_tool(() => {
    expect_beats("ᴛʜᴇ ʙᴀᴋᴇʀ ʙᴏᴜɢʜᴛ ᴀ ɴᴇᴡ ʜᴀᴛ", "", "the BA-ker BOUGHT a NEW HAT")
    expect_beats("the baker bought a new ⓗⓐⓣ", "", "the BA-ker BOUGHT a NEW HAT")
    expect_beats(
      "ᴛʜᴇ ꞯᴜɪᴄᴋ ʙʀᴏᴡɴ ꜰᴏx ᴊᴜᴍᴘꜱ ᴏᴠᴇʀ ᴛʜᴇ ʟᴀᴢʏ ᴅᴏɢ",
      "",
      "the QUICK BROWN FOX JUMPS O-ver the LA-zy DOG",
    )
    expect_beats(
      "the ᴘᴏʟɪᴄᴇ came to the Ⓗⓞⓣⓔⓛ, ⓓⓘⓓⓝ'ⓣ they?",
      `--say "po-LICE ho-TEL"`,
      "the po-LICE CAME to the ho-TEL, DI-dnt they?",
    )
  })
}

test "the libretto shows the letters of a respelling" with scenarios {
  with_tool(() => {
    expect run_command("Siobhan? --say siobhan=shi-VAWN").stdout.ends_with(" shivawn?\n")
  })
}

// A refusal prints nothing on standard output, and leaves an old WAV alone.
fn expect_refusal(options: Str, exit_code: Int, message: Str) {
  write_file("gossip.wav", "old")
  result = run_command("'the hotel is shut' {options} {each("", "--beats", "-o -")}")
  expect result.exit_code == exit_code and result.stdout == ""
  expect result.stderr.contains(message)
  expect scenarios.read_file("gossip.wav") == "old"
}

test "a malformed entry is refused" with scenarios {
  with_tool(() => {
    typed = each("ho--TEL", "Ho-tel", "ho-TEL2", "=TEL", "hotel=", "-TEL", "о-ТЕЛЬ")
    expect_refusal("--say IS --say '{typed}'", 2, "\"{typed}\" isn't an entry")
  })
}

test "an entry with no occurrence left is refused" with scenarios {
  with_tool(() => {
    expect_refusal("--say 'ho-TEL ho-TEL'", 2, `no word left for "ho-TEL"`)
    expect_refusal("--say 'Café=ca-FAY'", 2, `no word left for "Café=ca-FAY"`)
  })
}

test "a phrasebook corrects the words that --say doesn't name" with scenarios {
  with_tool(() => {
    names = """
      # The people I gossip about
      giu-SEP-pe
      Giuseppe=ju-SEP-pay
      Siobhan=shi-VAWN

        МАРИЯ=ma-REE-a
      ho-TEL
      ca-FÉ
      """
    write_file("names.txt", "{names}\n")
    expect_beats(
      "Dr. Giuseppe owes Мария 40 ducats at the hotel café",
      `--say "HO-TEL FOR-TY" --phrasebook names.txt`,
      "DOC-tor giuseppe=ju-SEP-pay OWES мария=ma-REE-a FOR-TY DU-cats at the HO-TEL ca-FE",
    )
    expect_beats("hotel, hotel", "--phrasebook names.txt", "ho-TEL, ho-TEL")
  })
}

test "only the last phrasebook is read, and a name in it doesn't cover its 's" with scenarios {
  with_tool(() => {
    write_file("names.txt", "\u{feff}# Names\r\nSiobhan=shi-VAWN\r\nho-TEL\r\n")
    expect_beats(
      "Siobhan saw Siobhan's hotel",
      "--phrasebook missing.txt --phrasebook names.txt",
      "siobhan=shi-VAWN SAW SIO-bhans ho-TEL",
    )
  })
}

test "CR alone doesn't end a line of the phrasebook" with scenarios {
  with_tool(() => {
    write_file("names.txt", "# Names\rho-TEL\r")
    expect_beats("hotel", "--phrasebook names.txt", "HO-tel")
  })
}

test "a malformed entry in --say is reported before a missing phrasebook" with scenarios {
  with_tool(() => expect_refusal("--say Ho-tel --phrasebook missing.txt", 2, "Ho-tel"))
}

test "a missing phrasebook is reported before an entry with no occurrence left" with scenarios {
  with_tool(() => expect_refusal("--say po-LICE --phrasebook missing.txt", 1, "missing.txt"))
}

test "a malformed line is refused, even if the rumor lacks its word" with scenarios {
  with_tool(() => {
    write_file("names.txt", "# Names\nho-TEL\nGiu-SEP-pe\n")
    expect_refusal("--phrasebook names.txt", 2, `line 3 of the phrasebook: "Giu-SEP-pe"`)
  })
}

test "a phrasebook that is missing or isn't UTF-8 is reported" with scenarios {
  with_tool(() => {
    write_file("latin1.txt", concat(["ca-F", [0xc9]]))
    name = each("missing.txt", "latin1.txt")
    expect_refusal("--phrasebook {name}", 1, name)
  })
}

test "the sound isn't saved over the phrasebook" with scenarios {
  with_tool(() => {
    (name, out) =
      each(("names.txt", "-o names.txt"), ("names.txt", "-o ./names.txt"), ("gossip.wav", ""))
    write_file(name, "ho-TEL\n")
    result = run_command("'the hotel is shut' --phrasebook {name} {out}")
    expect result.exit_code == 2 and result.stdout == ""
    expect result.stderr.contains("phrasebook")
    expect scenarios.read_file(name) == "ho-TEL\n"
  })
}

test "--beats saves nothing, so its -o may be the phrasebook" with scenarios {
  with_tool(() => {
    write_file("names.txt", "ho-TEL\n")
    expect_beats("the hotel is shut", "--phrasebook names.txt -o names.txt", "the ho-TEL is SHUT")
    expect scenarios.read_file("names.txt") == "ho-TEL\n"
  })
}

test "any other fault is reported before a save over the phrasebook" with scenarios {
  with_tool(() => {
    (arguments, lines, message) = each(
      ("hotel --houses 10", "ho-TEL", "--houses"),
      ("?!", "ho-TEL", "at least one word"),
      ("hotel --say Ho-tel", "ho-TEL", "isn't an entry"),
      ("hotel", "Ho-tel", "line 1"),
      ("hotel --say po-LICE", "ho-TEL", "no word left"),
    )
    write_file("names.txt", lines)
    result = run_command("{arguments} --phrasebook names.txt -o names.txt")
    expect result.exit_code == 2 and result.stderr.contains(message)
    expect scenarios.read_file("names.txt") == lines
  })
}

// Each paragraph is a command line, and then the libretto that the owner expects of it. A line that
// starts with "gossip:" is expected on standard error.
const librettos: Str = embed "golden/librettos.txt"
const given_back: Str = embed "golden/given_back.txt"
const spellings: Str = embed "golden/spellings.txt"
const usual_canals: Str = embed "golden/houses.txt"
const other_canals: Str = embed "golden/other_canals.txt"

fn expect_librettos(paragraphs: Str) {
  paragraph = each(paragraphs.split_text("\n\n").map(text => copy text))
  (command, some(printed)) = paragraph.cut('\n') else panic("no libretto")
  lines = printed.lines().map(line => "{line}\n")
  expect run_command(command) == CommandResult {
    exit_code: 0,
    stdout: lines.filter(line => not line.starts_with("gossip:")).join(""),
    stderr: lines.filter(line => line.starts_with("gossip:")).join(""),
  }
}

test "the owner's rumors have the owner's librettos" with scenarios {
  set_time_limit(120s)
  with_tool(() => expect_librettos(librettos))
}

test "the uncorrected line, given back, makes the uncorrected libretto" with scenarios {
  with_tool(() => expect_librettos(given_back))
}

test "the owner's spellings have the owner's librettos" with scenarios {
  with_tool(() => expect_librettos(spellings))
}

test "asking for the houses that a rumor gets anyway keeps its libretto" with scenarios {
  with_tool(() => expect_librettos(usual_canals))
}

test "asking for other numbers of houses gives the owner's librettos" with scenarios {
  with_tool(() => expect_librettos(other_canals))
}

test "three houses make a whole story in under 35 seconds" with scenarios {
  with_tool(() => {
    result = run_command("the baker bought a new hat --houses 3")
    expect result.exit_code == 0 and result.stderr == ""

    lines = result.stdout.lines()
    expect lines.size == 9 and lines[0].ends_with("mutters  the baker bought a new hat")
    expect lines[1..7].map(line => copy line[6..].cut(',').0) == [
      "left   Don Piero",
      "right  the contessa",
      "left   Zanetto",
      "right  the fishwife",
      "left   Nonno Momolo",
      "right  the diva",
    ]
    expect lines[7].contains("cackles")
    expect lines[7].contains("Nonno Momolo") or lines[7].contains("the diva")
    expect lines[8].contains("very small") and lines[8].ends_with(" the baker bought a new hat")

    saved = read_file_bytes("gossip.wav") else panic("nothing was saved")
    expect saved.size < 44 + 35 * 24_000 * 4
  })
}

test "a canal that had to be shortened is reported" with scenarios {
  with_tool(() => {
    result = run_command("no! ".repeat(20) + "--houses 9")
    expect result.exit_code == 0 and result.stdout.contains("cackles")
    expect result.stderr == "gossip: to finish within a minute, it passes 6 houses and not 9\n"
  })
}

test "--houses doesn't change what --beats prints" with scenarios {
  with_tool(() => {
    write_file("names.txt", "ho-TEL\n")
    options = "--houses {each(2, 9)} {each("--say ho-TEL", "--phrasebook names.txt")}"
    expect_beats("the police came to the hotel", options, "the PO-lice CAME to the ho-TEL")
  })
}

test "houses that aren't a whole number from 2 to 9 are refused" with scenarios {
  with_tool(() => {
    typed = each("1", "10", "3.5", "0", "-3", "three", "''", "", "99999999999999999999")
    expect_refusal("--houses {typed}", 2, "--houses")
  })
}

// Runs the tool, and returns its plan and what each ear hears of the file that it saved.
fn listen(rumor: Str, seed: Int) -> (Story, List<List<F64>>) {
  expect run_command("{rumor} --seed {seed}").exit_code == 0
  saved = read_file_bytes("gossip.wav") else panic("nothing was saved")
  heard = Side.all.map(side => List.filled_by((saved.size - 44) / 4, frame => {
    F64(i16.wrap(saved.le16(44 + 4 * frame + 2 * Int(side)) else panic("half a frame"))) / 32_768.0
  }))

  (story_of(rumor, seed), heard)
}

test "every high note of the plan is heard in the file, in its bank's ear" with scenarios {
  set_time_limit(120s)
  with_tool(() => {
    (rumor, seed) = each(
      ("the baker bought a new hat", 0),
      ("who is feeding the cat?", 2),
      ("he sees me eat cheese", 3),
    )
    (story, heard) = listen(rumor, seed)
    var misses = List<(Int, Int, F64)>(), high_notes = 0
    for turn in story.turns() {
      telling = turn.retelling.telling
      for at, flourish in telling.flourishes {
        if flourish.higher == 0 { continue }
        high_notes += 1
        ms = turn.retelling.starts_ms() + delivery.length_ms(story.phrase, telling, at)
        note = turn.neighbor.throat.register.tonic + ears.heights[flourish.higher]
        clip = ears.between(heard[Int(turn.side)], ms + 100, ms + 200)

        // Noise would have a share of a quarter. The level below is at least three semitones down.
        share = ears.share_at(clip, note)
        if share < 0.4 or share < 1.5 * ears.share_at(clip, note - 3) {
          misses.push((ms, note, share))
        }
      }
    }

    expect high_notes >= 10 and misses == []
  })
}

test "the coalman's high note is at 294 Hz, and not an octave under" with scenarios {
  with_tool(() => {
    (_, heard) = listen("the baker bought a new hat", 0)
    expect ears.pitch(ears.between(heard[Int(Side.left)], 31_200, 31_300)).is_near(62.0, 1.0)
  })
}
