// These tests run the real main on a simulated machine.
import server/scenarios { CommandResult, read_file_bytes, run_command }
import ./banks { Side }
import ./delivery
import ./ears

fn with_tool(scene: fn()) { scenarios.run(main, autostart: false, scene) }

test "the sound is saved in gossip.wav" with scenarios {
  with_tool(() => {
    expect run_command("the baker").exit_code == 0
    saved = read_file_bytes("gossip.wav") else panic("nothing was saved")
    expect saved.starts_with("RIFF") and saved.le32(40) == u32(saved.size - 44)
  })
}

test "a file that can't be saved is reported" with scenarios {
  with_tool(() => {
    expect run_command("hat -o nowhere/hat.wav") == CommandResult {
      exit_code: 1,
      stderr: "gossip: \"nowhere/hat.wav\": no such file or folder\n",
    }
  })
}

test "a rumor with no words is refused" with scenarios {
  with_tool(() => {
    result = run_command(each("", "?!", "$ ½ ?!") + each("", " --beats"))
    expect result.exit_code == 2 and result.stdout == ""
    expect result.stderr.contains("at least one word")
  })
}

test "--beats prints one line, and writes no file" with scenarios {
  with_tool(() => {
    out = each("", "-o out.wav", "-o -", "-o nowhere/out.wav")
    expect run_command(`"Мария saw the police at the hotel, didn't she?" --beats ` + out)
      == CommandResult {
        exit_code: 0,
        stdout: "мария=DI-bo-GU-to-lu SAW the PO-lice at the HO-tel, DI-dnt she?\n",
      }

    expect read_file_bytes("gossip.wav") is none and read_file_bytes("out.wav") is none
  })
}

// Runs the tool, and returns its plan and what each ear hears of the file that it saved.
fn listen(rumor: Str, seed: Int) -> (Story, List<List<F64>>) {
  expect run_command("{rumor} --seed {seed}").exit_code == 0
  saved = read_file_bytes("gossip.wav") else panic("nothing was saved")
  heard = Side.all.map(side => List.filled_by((saved.size - 44) / 4, frame => {
    F64(i16.wrap(saved.le16(44 + 4 * frame + 2 * Int(side)) else panic("half a frame"))) / 32_768.0
  }))

  (stories.plan(rumor, seed) else panic("no story"), heard)
}

test "every high note of the plan is heard in the file, in its bank's ear" with scenarios {
  set_time_limit(120s)
  with_tool(() => {
    (rumor, seed) = each(
      ("the baker bought a new hat", 0),
      ("who is feeding the cat?", 2),
      ("he sees me eat cheese", 3),
    )
    (story, heard) = listen(rumor, seed)
    var misses = List<(Int, Int, F64)>(), high_notes = 0
    for turn in story.turns() {
      telling = turn.retelling.telling
      for at, flourish in telling.flourishes {
        if flourish.higher == 0 { continue }
        high_notes += 1
        ms = turn.retelling.starts_ms() + delivery.length_ms(story.phrase, telling, at)
        note = turn.neighbor.throat.register.tonic + ears.heights[flourish.higher]
        clip = ears.between(heard[Int(turn.side)], ms + 100, ms + 200)

        // Noise would have a share of a quarter. The level below is at least three semitones down.
        share = ears.share_at(clip, note)
        if share < 0.4 or share < 1.5 * ears.share_at(clip, note - 3) {
          misses.push((ms, note, share))
        }
      }
    }

    expect high_notes >= 10 and misses == []
  })
}

test "the coalman's high note is at 294 Hz, and not an octave under" with scenarios {
  with_tool(() => {
    (_, heard) = listen("the baker bought a new hat", 0)
    expect ears.pitch(ears.between(heard[Int(Side.left)], 31_200, 31_300)).is_near(62.0, 1.0)
  })
}
