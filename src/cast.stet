// Who lives along the canal.
import random { Rng }
import ./banks { Side }
import ./races
import ./throats { Register, Throat, Timbre }

pub data Neighbor { name: Text, throat: Throat }

// Each bank's neighbors, in the order that the rumor reaches them.
pub data Cast { left: List<Neighbor>, right: List<Neighbor> }

pub const passerby = Throat { timbre: :plain, register: :low, pitch: 46 }
pub const baker = Throat { timbre: :tiny, register: :high, pitch: 59 }

// Each part is played once in each register. `depth` is how far below the tonic it speaks.
table Part  | timbre: Timbre | depth: Int | woman: Str       | man: Str {
  busybody  | :reedy         | 1          | "Zia Bice"       | "Zanetto"
  snob      | :nasal         | 2          | "the contessa"   | "the notary"
  mourner   | :tearful       | 3          | "the widow Zen"  | "poor Alvise"
  elder     | :ancient       | 4          | "Nonna Orsola"   | "Nonno Momolo"
  latecomer | :breathless    | 5          | "Marietta"       | "the postman"
  cleric    | :hooting       | 6          | "the abbess"     | "Don Piero"
  showoff   | :brassy        | 7          | "the diva"       | "the gondolier"
  grumbler  | :gravelly      | 8          | "the fishwife"   | "the coalman"
  grandee   | :booming       | 9          | "Siora Lucrezia" | "the admiral"
}

fn Part.played_in(self, register: Register) -> Neighbor {
  claim result.throat.register == register and result.throat.timbre == @timbre

  Neighbor {
    name: if register is :high { @woman } else { @man },
    throat: Throat { timbre: @timbre, register, pitch: register.tonic - @depth },
  }
}

// A bank's neighbors share a register. None has another's timbre, or the passerby's or the baker's.
spec fn is_one_choir(bank: [Neighbor]) -> Bool {
  every house in 0..bank.size {
    throat = bank[house].throat
    throat.register == bank[0].throat.register
      and throat.timbre != passerby.timbre
      and throat.timbre != baker.timbre
      and every earlier in 0..house { bank[earlier].throat.timbre != throat.timbre }
  }
}

fn choir(parts: [Part], register: Register) -> List<Neighbor> {
  proved require parts.all_distinct(part => part.timbre)
  claim result.size == parts.size and is_one_choir(result)
  claim every neighbor in result { neighbor.throat.register == register }

  parts.map(part => part.played_in(register))
}

// Voices that overlap have to stay distinct. So one bank is all high voices and the other all low,
// and two neighbors with the same timbre live half a canal apart.
pub fn draw(edit rng: Rng) -> Cast {
  claim result.left.size == result.right.size == races.max_houses
  claim is_one_choir(result.left) and is_one_choir(result.right)
  claim result.left[0].throat.register != result.right[0].throat.register

  var parts = copy Part.all[..], registers = [Register.high, Register.low]
  rng.shuffle(edit parts)
  rng.shuffle(edit registers)
  proof permutation_distinct(parts, Part.all[..], part => part.timbre)
  half = parts.size / 2
  Cast {
    left: choir(parts, registers[0]),
    right: choir(parts[half..] + parts[..half], registers[1]),
  }
}

pub fn Cast.at(self, side: Side, house: Size) -> read Neighbor {
  if side is :left { @left[house] } else { @right[house] }
}
