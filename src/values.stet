// The names, sizes and checksums that the other modules share. Each one's limits are part of its
// type, so they're checked once, where it's read.
import codec

// A file is sent in pieces of this many bytes, apart from its last.
pub const piece_size = 64 << 10

pub type FileSize = Int where 1 <= it <= 256 << 20

// Which upload a file came from. It's also the file's name on disk.
pub type FileId = Text

// The name of a story, a scene, a flag or a file.
pub type Name = Text where is_name(it), "must be 1 to 100 letters, digits or any of . _ - /"

fn is_name(text: Str) -> Bool {
  1 <= text.size <= 100
    and text.bytes.all(c => c is 'a'..='z' | 'A'..='Z' | '0'..='9' | '.' | '_' | '-' | '/')
}

// A SHA-256 hash.
pub type Checksum = [u8; 32]

pub fn parse_checksum(hex: Str) -> Checksum? {
  decoded = try codec.from_hex(hex)
  if decoded.size != 32 { return none }

  var checksum: Checksum = [0; 32]
  for at, byte in decoded { checksum[at] = byte }
  checksum
}
