// The bytes of uploaded files. Each is written once, under its id, and never changed.
import io
import sha256
import server/listener
import ./story { Asset }
import ./uploads { Checksums }
import ./values { Checksum, FileId, FileSize, piece_size }

pub type Media { folder: Path }

pub fn open(folder: Path) -> Media {
  io.make_folders(folder)
  Media { folder }
}

// Copies a file from the connection to the disk, a piece at a time, and syncs it.
pub fn Media.receive(
  self,
  edit connection: listener.Connection,
  id: FileId,
  size: FileSize,
) -> Checksums {
  file = io.create_new(@path_of(id), none)
  var whole = sha256.Sha256(), pieces = List<Checksum>()
  for offset in 0..size by piece_size {
    piece = connection.read_exact(min(piece_size, size - offset))
    file.write_at(offset, piece)
    whole.add(piece)
    pieces.push(sha256.sha256(piece))
  }

  file.sync()
  io.sync_parent(@path_of(id))
  Checksums { whole: whole.digest(), pieces }
}

// The file on disk is no longer what was uploaded.
pub data Damaged {}

pub fn Media.read_piece(self, asset: Asset, index: Size, checksum: Checksum) -> List<u8> {
  offset = index * piece_size
  size = min(piece_size, asset.size - offset)
  piece = io.open(@path_of(asset.file)).read_exact(offset, size) else fail Damaged {}
  if sha256.sha256(piece) != checksum { fail Damaged {} }
  piece
}

pub fn Media.remove(self, id: FileId) { io.remove(@path_of(id)) }

fn Media.path_of(self, id: FileId) -> Path { "{@folder}/{id}" }
