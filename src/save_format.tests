import codec
import ./progress { SavedBest }
import ./pulse { Pulse }

const first = Pulse { vent: 3, strength: 3 }
const second = Pulse { vent: 1, strength: 5 }

const sample = Progress {
  dropped: [first],
  best: SavedBest { pulses: [first, second], had_help: true },
  has_had_help: true,
}

// If this fails, the change has taken away what players have saved.
test "a save from the first version that had them still reads" {
  saved = codec.from_hex(
    "82447c4e850285ad1338147a375d883ba700823715f58101a20249c7caf80303010501a10249c7caf80303600fed4a1c"
  )

  expect decode(2, saved else panic("that's hex")) == sample
  expect saved == encode(2, sample)
}

test "a save is refused if a bit of it changes, or it's cut short" {
  intact = encode(2, sample)
  for at in 0..intact.size {
    expect decode(2, intact[..at]) is none
    for bit in 0..8 {
      var changed = copy intact
      changed[at] ^= u8(1 << bit)
      expect decode(2, changed) is none
    }
  }
}

test "a save can't pass for another puzzle's" { expect decode(3, encode(2, sample)) is none }

test "other bytes aren't a save" (contents: List<u8>) { expect decode(2, contents) is none }

test "the open puzzle reads back, unless it's cut short" (level: Level) {
  text = encode_bookmark(level)
  expect decode_bookmark(text) == level
  for size in 0..text.size { expect decode_bookmark(text[..size]) is none }
}
