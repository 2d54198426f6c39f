// Parses the lines that clients send, and words the replies. README.md lists the commands.
import ./manuscript { ManuscriptSize }
import ./refusal { Refusal }
import ./values { Checksum, FileSize, Name }

pub const max_line_size = 1_024

// What a client can send before it has said who it is.
pub type Greeting = stories | author(token: Text)

pub type AuthorCommand =
  | put(name: Name, size: FileSize, checksum: Checksum)
  | files
  | remove(name: Name)
  | publish(story: Name, size: ManuscriptSize)

pub fn parse_greeting(line: [u8]) -> Greeting {
  match words_of(line) {
    ["STORIES"] => :stories
    ["AUTHOR", token] => :author(token)
    else => fail Refusal.malformed
  }
}

pub fn parse_author_command(line: [u8]) -> AuthorCommand {
  match words_of(line) {
    ["PUT", name, size, checksum] => {
      file_size = FileSize.of(parse_number(size)) else fail Refusal.malformed
      :put(parse_name(name), file_size, parse_checksum(checksum))
    }
    ["FILES"] => :files
    ["REMOVE", name] => :remove(parse_name(name))
    ["PUBLISH", story, size] =>
      :publish(parse_name(story), ManuscriptSize.of(parse_number(size)) else fail Refusal.malformed)
    else => fail Refusal.malformed
  }
}

fn words_of(line: [u8]) -> List<Str> { (line.utf8() else fail Refusal.malformed).words().list() }

fn parse_name(word: Str) -> Name { Name.of(word) else fail Refusal.malformed }

fn parse_number(word: Str) -> Size {
  number = word.parse_digits(10) else fail Refusal.malformed
  Size.of(number) else fail Refusal.malformed
}

fn parse_checksum(word: Str) -> Checksum { values.parse_checksum(word) else fail Refusal.malformed }

// ## Replies

pub fn refusal_line(reason: Refusal) -> Text { "ERR {reason.name}\n" }

pub fn listing(lines: [Text]) -> Text {
  var reply = "OK {lines.size}\n"
  for line in lines { reply.add("{line}\n") }
  reply
}
