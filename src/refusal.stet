// Why a request was refused. The client gets "ERR" and the word. The connection is closed if the
// rest of its input can't be trusted, as when that may be the body of an upload, or commands for a
// reading that it doesn't have.
pub table Refusal | word: Str   | closes: Bool {
  malformed       | "malformed" | true   // The line isn't a command.
  denied          | "denied"    | true   // The author's token is wrong.
  quota           | "quota"     | true   // The client already has all that it may store.
  down            | "down"      | true   // The server failed.
  in_doubt        | "down"      | true   // The server failed, and a change may have been saved.
  taken           | "moved"     | true   // Another connection has resumed or updated the reading.
  no_reading      | "missing"   | true   // There's no such story to read, or no such reading.
  no_place        | "no_place"  | true   // The reading can't be moved to the latest edition.
  missing         | "missing"   | false  // There's no such file, piece or edition.
  corrupt         | "corrupt"   | false  // An upload doesn't match its checksum.
  not_yours       | "not_yours" | false  // The story is another author's.
  not_open        | "not_open"  | false  // There's no such choice, or the flags don't allow it.
}
