// A story as the server runs it, and the rules of its flags. Scenes, flags and assets are all known
// by their numbers, which manuscript.stet gives them.
import bitset { BitSet }
import ./values { Checksum, FileId, FileSize, Name, piece_size }

pub const max_choices_per_scene = 16

// How many choices ahead of a reader the server looks.
pub type Lookahead = Int where 0 <= it <= 4

// How likely the author thinks a choice is, beside the others that are open.
pub type Weight = Int where 1 <= it <= 1_000

// A reading starts at the first scene, with no flags set.
pub data Story {
  title: Text,
  lookahead: Lookahead,
  scenes: List<Scene>,
  assets: List<Asset>,
  flag_names: List<Text>? = none,  // By number. Editions from before UPDATE didn't record them.
}

pub data Scene { name: Name, text: Text, files: List<SceneFile>, choices: List<Choice> }

pub data SceneFile { name: Name, asset: Size }

// The contents of a file. Files with the same contents are one asset, whatever their names.
// A story's pieces are numbered straight through its assets, and `first_piece` is this one's first.
pub data Asset {
  file: FileId,
  checksum: Checksum,
  size: FileSize,
  first_piece: Size,
  lead: FileSize? = none,  // How many of its first bytes are enough to begin, if its author said.
}

pub fn Asset.piece_count(self) -> Size { @size.ceil_div(piece_size) }

// How many pieces are in its lead. The rest are its tail.
pub fn Asset.lead_count(self) -> Size { min(@lead else @size, @size).ceil_div(piece_size) }

// No two assets have the same contents, and each one's pieces end before the next one's begin. So a
// piece has just one number, and a number means just one piece.
pub spec fn are_distinct(assets: [Asset]) -> Bool {
  every later in 0..assets.size {
    every earlier in 0..later {
      assets[earlier].checksum != assets[later].checksum
        and assets[earlier].ends_by(assets[later].first_piece)
    }
  }
}

pub spec fn Asset.ends_by(self, number: Int) -> Bool {
  @first_piece * piece_size + @size <= number * piece_size
}

pub data Choice {
  label: Text,
  to: Size,
  weight: Weight,
  needs: List<Size>,
  unless: List<Size>,
  sets: List<Size>,
  clears: List<Size>,
}

// Where a reader is in a story, and which flags they have set.
pub data Place { scene: Size = 0, flags: BitSet = BitSet() }

pub fn Choice.is_open(self, flags: BitSet) -> Bool {
  claim result
    == ((every flag in @needs { flags.has(flag) })
      and every flag in @unless { not flags.has(flag) })

  @needs.all(flag => flags.has(flag)) and not @unless.any(flag => flags.has(flag))
}

// Where this choice takes a reader who has these flags.
pub fn Choice.destination(self, flags: BitSet) -> Place {
  claim result.scene == @to
  claim every flag: Size {
    result.flags.has(flag) == (@sets.has(flag) or (flags.has(flag) and not @clears.has(flag)))
  }

  var changed = copy flags
  for flag in @clears { changed.remove(flag) }
  for flag in @sets { changed.add(flag) }

  Place { scene: @to, flags: changed }
}

// Returns the indexes of the choices that a reader at this place may make.
pub fn Story.open_choices(self, place: Place) -> List<Size> {
  var open = List<Size>()
  for index, choice in @scenes[place.scene].choices {
    if choice.is_open(place.flags) { open.push(index) }
  }

  open
}
