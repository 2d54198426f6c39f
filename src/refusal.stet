// Why a request was refused. The client gets "ERR" and the case's name. The connection is closed if
// the rest of its input can't be trusted, as when that may be the body of an upload.
pub table Refusal | closes: Bool {
  malformed       | true  // The line isn't a command.
  denied          | true  // The author's token is wrong.
  quota           | true  // The client already has all that it may store.
  down            | true  // The server couldn't do its part. A write may or may not have been saved.
  moved           | true  // The reading has been resumed on another connection.
  corrupt         | false  // An upload doesn't match its checksum.
  missing         | false  // There's no such story, file or other thing.
  not_yours       | false  // The story is another author's.
  not_open        | false  // The scene has no such choice, or the reader's flags don't allow it.
}
