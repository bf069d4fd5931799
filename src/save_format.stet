// How a puzzle's progress is written in its file.
//
// Checking a save against its puzzle means making that puzzle, which is too slow to do for all of
// them at the start. So each ends with a checksum, which tells at once if it has been changed.
import bytes { Bytes }
import crc
import ./levels { Level }
import ./progress { Progress }

// With its number inside, a save can't pass for another puzzle's.
data Save { level: Level, progress: Progress }

Save is Bytes { is_saved = true }

const checksum_bytes = 4

pub fn encode(level: Level, progress: Progress) -> List<u8> {
  claim decode(level, result) == progress

  var contents = bytes.encode(Save { level, progress })
  checksum = crc.crc32(0, contents)
  contents.put_be32(checksum)
  contents
}

// Returns none unless this is an intact save of that puzzle.
pub fn decode(level: Level, contents: [u8]) -> Progress? {
  body = try contents.slice(0, contents.size - checksum_bytes)
  if contents.be32(body.size) != crc.crc32(0, body) { return none }
  save = try bytes.try_decode<Save>(body)
  if save.level == level { save.progress } else { none }
}

// The bookmark says which puzzle is open. The newline shows that no digit has been cut off.
pub fn encode_bookmark(level: Level) -> Text { "{level}\n" }

pub fn decode_bookmark(contents: [u8]) -> Level? {
  Level.of(try (try contents.strip_suffix("\n")).to_int())
}
