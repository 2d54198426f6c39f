// Stories for tests.
import sha256
import ../manuscript { Source }
import ../story { Story }
import ../values { FileSize }

// The vault needs the key from the cellar. The cellar and the garden share their music.
pub const manor = """
  \{"title": "The Manor", "lookahead": 2, "scenes": [
    \{"name": "hall", "text": "A door is locked.", "files": ["hall.png"], "choices": [
      \{"label": "Unlock it", "to": "vault", "needs": ["key"], "clears": ["key"]},
      \{"label": "Go down", "to": "cellar", "unless": ["key"]},
      \{"label": "Go out", "to": "garden", "weight": 3}]},
    \{"name": "cellar", "files": ["cellar.png", "music.ogg"], "choices": [
      \{"label": "Take the key", "to": "hall", "sets": ["key"]}]},
    \{"name": "garden", "files": ["garden.png", "music.ogg"]},
    \{"name": "vault", "files": ["vault.png"]}]}
  """

pub const manor_files: [Str] = ["hall.png", "cellar.png", "music.ogg", "garden.png", "vault.png"]

pub const one_file_story = `{"title": "S", "scenes": [{"name": "s", "files": ["a"]}]}`

// Makes a different file of that size for each name. A file's id is its name.
pub fn sources(names: [Str], size: FileSize) -> Map<Text, Source> {
  var found = Map<Text, Source>()
  for name in names {
    found[name] = Source { file: name, checksum: sha256.sha256(name), size }
  }

  found
}

pub fn manor_story(file_size: FileSize = 1) -> Story {
  manuscript.compile(manor, sources(manor_files, file_size))
}
