// Parses the lines that clients send, and words the replies. README.md lists the commands.
import codec
import json { Json }
import ./delivery { Window }
import ./manuscript { ManuscriptSize }
import ./refusal { Refusal }
import ./story { Asset, Place, Story }
import ./values { Checksum, FileSize, Name }

pub const max_line_size = 1_024

// What a client can send before it has said who it is.
pub type Greeting =
  | stories
  | read(story: Name)
  | resume(token: Text)
  | update(token: Text)
  | author(token: Text)

pub type AuthorCommand =
  | put(name: Name, size: FileSize, checksum: Checksum)
  | files
  | remove(name: Name)
  | publish(story: Name, size: ManuscriptSize)
  | waits(story: Name, edition: Size?)

pub type ReaderCommand =
  | window(Window)
  | choose(index: Size)
  | got_piece(file: Checksum, index: Size)
  | got_file(file: Checksum)
  | bad_piece(file: Checksum, index: Size)
  | need(file: Checksum, index: Size)

pub fn parse_greeting(line: [u8]) -> Greeting {
  match words_of(line) {
    ["STORIES"] => :stories
    ["READ", story] => :read(parse_name(story))
    ["RESUME", token] => :resume(token)
    ["UPDATE", token] => :update(token)
    ["AUTHOR", token] => :author(token)
    else => fail Refusal.malformed
  }
}

pub fn parse_author_command(line: [u8]) -> AuthorCommand {
  match words_of(line) {
    ["PUT", name, size, checksum] => {
      file_size = FileSize.of(parse_number(size)) else fail Refusal.malformed
      :put(parse_name(name), file_size, parse_checksum(checksum))
    }
    ["WAITS", story] => :waits(parse_name(story), none)
    ["WAITS", story, edition] => :waits(parse_name(story), parse_number(edition))
    ["FILES"] => :files
    ["REMOVE", name] => :remove(parse_name(name))
    ["PUBLISH", story, size] =>
      :publish(parse_name(story), ManuscriptSize.of(parse_number(size)) else fail Refusal.malformed)
    else => fail Refusal.malformed
  }
}

pub fn parse_reader_command(line: [u8]) -> ReaderCommand {
  match words_of(line) {
    ["WINDOW", size] => :window(Window.of(parse_number(size)) else fail Refusal.malformed)
    ["CHOOSE", index] => :choose(parse_number(index))
    ["GOT", file, index] => :got_piece(parse_checksum(file), parse_number(index))
    ["GOT", file] => :got_file(parse_checksum(file))
    ["BAD", file, index] => :bad_piece(parse_checksum(file), parse_number(index))
    ["NEED", file, index] => :need(parse_checksum(file), parse_number(index))
    else => fail Refusal.malformed
  }
}

// Whether it would take more input to read the next line, or to know that it's too long.
pub fn is_unfinished(input: [u8]) -> Bool {
  input.size < max_line_size + "\r\n".size and not input.has('\n')
}

// Whether this input begins with a whole, well-formed GOT.
pub fn starts_with_confirmation(input: [u8]) -> Bool {
  end = input.first_items(max_line_size).find('\n') else return false
  command = parse_reader_command(input[..end]) catch _ { return false }
  command is :got_piece(_, _) | :got_file(_)
}

fn words_of(line: [u8]) -> List<Str> { (line.utf8() else fail Refusal.malformed).words().list() }

fn parse_name(word: Str) -> Name { Name.of(word) else fail Refusal.malformed }

fn parse_number(word: Str) -> Size {
  number = word.parse_digits(10) else fail Refusal.malformed
  Size.of(number) else fail Refusal.malformed
}

fn parse_checksum(word: Str) -> Checksum { values.parse_checksum(word) else fail Refusal.malformed }

// ## Replies

pub fn refusal_line(reason: Refusal) -> Text { "ERR {reason.word}\n" }

pub fn listing(lines: [Text]) -> Text {
  var reply = "OK {lines.size}\n"
  for line in lines { reply.add("{line}\n") }
  reply
}

data SceneView is Json { name: Name, text: Text, files: List<FileView>, choices: List<ChoiceView> }
data FileView { name: Name, size: FileSize, sha256: Text, lead_pieces: Size? }
data ChoiceView { number: Size, label: Text }

// The reader sees only the choices that are open to them.
pub fn scene_line(story: Story, place: Place) -> Text {
  scene = story.scenes[place.scene]
  files = scene.files.map(file => {
    asset = story.assets[file.asset]
    lead_pieces = if asset.lead_count() < asset.piece_count() { asset.lead_count() } else { none }
    FileView { name: file.name, size: asset.size, sha256: codec.hex(asset.checksum), lead_pieces }
  })

  choices = story.open_choices(place)
    .map(number => ChoiceView { number, label: scene.choices[number].label })

  view = SceneView { name: scene.name, text: scene.text, files, choices }
  "SCENE {json.encode(view)}\n"
}

pub fn piece_message(asset: Asset, index: Size, checksum: Checksum, contents: [u8]) -> List<u8> {
  header = "PIECE {codec.hex(asset.checksum)} {index} {contents.size} {codec.hex(checksum)}\n"
  concat([header, contents])
}

pub fn lost_line(asset: Asset) -> Text { "LOST {codec.hex(asset.checksum)}\n" }
