// Serves an author who has signed in.
import io
import server/listener { Connection }
import ./media { Media }
import ./protocol { AuthorCommand }
import ./refusal { Refusal }
import ./state { save }
import ./values { Checksum, FileSize, Name }

pub fn serve(edit connection: Connection, author: Str, media: Media) {
  loop {
    connection.mark_idle()
    command = protocol.parse_author_command(connection.read_line(protocol.max_line_size))
    reply = run(edit connection, author, media, command) catch Refusal(reason) {
      if reason.closes { fail reason }
      "ERR {reason.name}"
    }

    connection.send("{reply}\n")
  }
}

fn run(edit connection: Connection, author: Str, media: Media, command: AuthorCommand) -> Text {
  match command {
    :put(name, size, checksum) => {
      put(edit connection, author, media, name, size, checksum)
      "OK"
    }
  }
}

fn put(
  edit connection: Connection,
  author: Str,
  media: Media,
  name: Name,
  size: FileSize,
  expected: Checksum,
) {
  id = save((state, tx) => {
    new_id = tx.new_id()
    state.uploads.begin(new_id, author, size, tx.now)
    new_id
  })

  checksums = media.receive(edit connection, id, size) catch io.Error(failure) {
    Log.line("can't store an upload: {failure}")
    fail Refusal.down
  }

  if checksums.whole != expected { fail Refusal.corrupt }
  save((state, _) => state.uploads.finish(id, name, checksums))
}
