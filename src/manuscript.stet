// Checks the JSON that an author writes, and turns it into a Story.
import json { Json }
import ./story { Asset, Choice, Lookahead, Scene, SceneFile, Story, Weight }
import ./values { Checksum, FileId, FileSize, Name }

pub type ManuscriptSize = Int where 1 <= it <= 4 << 20

// These bound the work of looking ahead, and the size of a saved reading.
const max_files_per_scene = 64
const max_flags_per_list = 16
const max_flags = 4_096
const max_pieces = 65_536

type FlagNames = List<Name> where it.size <= max_flags_per_list
type FileNames = List<Name> where it.size <= max_files_per_scene
type WrittenChoices = List<WrittenChoice> where it.size <= story.max_choices_per_scene
type Title = Text where 1 <= it.size <= 500

data Manuscript is Json {
  title: Title,
  lookahead: Lookahead = 3,
  scenes: List<WrittenScene>,
  leads: Map<Name, FileSize> = Map(),
}

data WrittenScene {
  name: Name,
  text: Text = "",
  files: FileNames = [],
  choices: WrittenChoices = [],
}

data WrittenChoice {
  label: Text,
  to: Name,
  weight: Weight = 1,
  needs: FlagNames = [],
  unless: FlagNames = [],
  sets: FlagNames = [],
  clears: FlagNames = [],
}

// A file that the author has uploaded.
pub data Source { file: FileId, checksum: Checksum, size: FileSize }

// What's wrong with a manuscript, in words for its author.
pub data Mistake { message: Text }

// `sources` has the author's files, by name.
pub fn compile(text: [u8], sources: Map<Text, Source>) -> Story {
  // Each name stands for the contents that were uploaded under it, and those are listed only once.
  claim if succeeds { story.are_distinct(result.assets) }
  claim if succeeds {
    every scene in result.scenes {
      every file in scene.files { has_its_contents(file, result.assets, sources) }
    }
  }

  written = json.decode_strict<Manuscript>(text) catch e { fail Mistake { message: "{e}" } }
  if written.scenes.is_empty() { fail Mistake { message: "a story needs a scene" } }

  var numbering = Numbering { leads: leads_by_contents(written.leads, sources) }
  for number, scene in written.scenes {
    if numbering.scenes.has(scene.name) {
      fail Mistake { message: "two scenes are named {scene.name}" }
    }

    numbering.scenes[scene.name] = number
  }

  var scenes = List<Scene>()
  for scene in written.scenes {
    compiled = numbering.scene(scene, sources) catch mistake {
      fail Mistake { message: "in scene {scene.name}, {mistake.message}" }
    }

    scenes.push(compiled)
  }

  check_leads_are_used(written)
  check_flags_are_set(written.scenes)
  Story {
    title: written.title,
    lookahead: written.lookahead,
    scenes,
    assets: numbering.assets,
    flag_names: numbering.flags.keys(),  // A Map keeps the order in which they were numbered.
  }
}

// A lead belongs to the contents, and the largest under any of their names counts.
fn leads_by_contents(
  leads: Map<Name, FileSize>,
  sources: Map<Text, Source>,
) -> Map<Checksum, FileSize> {
  var largest = Map<Checksum, FileSize>()
  for name, lead in leads {
    source = sources.get(name) else continue  // That mistake is reported later.
    largest[source.checksum] = max(lead, largest.get(source.checksum) else lead)
  }

  largest
}

fn check_leads_are_used(written: Manuscript) {
  listed = Set.of(written.scenes.flat_map(scene => scene.files))
  for name, _ in written.leads {
    if not listed.has(name) { fail Mistake { message: "no scene uses {name}" } }
  }
}

// A flag that no choice sets is probably misspelled.
fn check_flags_are_set(scenes: [WrittenScene]) {
  var set = Set<Text>()
  for scene in scenes {
    for choice in scene.choices {
      for flag in choice.sets { set.add(flag) }
    }
  }

  for scene in scenes {
    for choice in scene.choices {
      for flag in choice.needs + choice.unless + choice.clears {
        if not set.has(flag) {
          fail Mistake { message: "in scene {scene.name}, no choice sets {flag}" }
        }
      }
    }
  }
}

spec fn has_its_contents(file: SceneFile, assets: [Asset], sources: Map<Text, Source>) -> Bool {
  sources.get(file.name) is some(source)
    and file.asset < assets.size
    and assets[file.asset].checksum == source.checksum
}

// The numbers that have been given out so far.
type Numbering {
  leads: Map<Checksum, FileSize>,
  scenes: Map<Text, Size> = Map(),
  flags: Map<Text, Size> = Map(),
  contents: Map<Checksum, Size> = Map(),
  assets: List<Asset> = [],
  piece_count: Size = 0,
}
  claim story.are_distinct(@assets)
  claim every asset in @assets {
    @contents.has(asset.checksum) and asset.ends_by(@piece_count)
  }
  claim every checksum, number in @contents {
    number < @assets.size and @assets[number].checksum == checksum
  }
  // An asset keeps its number.
  claim every method {
    @assets.size >= (old @assets).size
      and every number, asset in old @assets { @assets[number] == asset }
  }

fn Numbering.scene(edit self, written: WrittenScene, sources: Map<Text, Source>) -> Scene {
  claim if succeeds {
    every file in result.files { has_its_contents(file, @assets, sources) }
  }

  var files = List<SceneFile>(), choices = List<Choice>()
  for name in written.files {
    source = sources.get(name) else fail Mistake { message: "{name} hasn't been uploaded" }
    files.push(SceneFile { name, asset: @asset_number(source) })
  }

  for choice in written.choices { choices.push(@choice(choice)) }

  Scene { name: written.name, text: written.text, files, choices }
}

fn Numbering.choice(edit self, written: WrittenChoice) -> Choice {
  if written.sets.first_where(flag => written.clears.has(flag)) is some(flag) {
    fail Mistake { message: "a choice both sets and clears {flag}" }
  }

  Choice {
    label: written.label,
    to: @scenes.get(written.to) else fail Mistake { message: "no scene is named {written.to}" },
    weight: written.weight,
    needs: @flag_numbers(written.needs),
    unless: @flag_numbers(written.unless),
    sets: @flag_numbers(written.sets),
    clears: @flag_numbers(written.clears),
  }
}

fn Numbering.flag_numbers(edit self, names: [Name]) -> List<Size> {
  var numbers = List<Size>()
  for name in names {
    next: Size = @flags.size
    numbers.push(@flags.get_or_insert(name, next))
  }

  if @flags.size > max_flags {
    fail Mistake { message: "the story goes over {max_flags} flags" }
  }

  numbers
}

fn Numbering.asset_number(edit self, source: Source) -> Size {
  claim if succeeds {
    result < @assets.size and @assets[result].checksum == source.checksum
  }

  Source { file, checksum, size } = source
  if @contents.get(checksum) is some(known) { return known }

  asset = Asset { file, checksum, size, first_piece: @piece_count, lead: @leads.get(checksum) }
  @piece_count += asset.piece_count()
  if @piece_count > max_pieces {
    fail Mistake { message: "the story goes over {max_pieces} pieces" }
  }

  number: Size = @assets.size
  @contents[checksum] = number
  @assets.push(asset)
  number
}
