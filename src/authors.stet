// Serves an author who has signed in.
import codec
import cores
import io
import server/listener { Connection }
import ./editions { Edition, EditionId, Editions }
import ./leftovers
import ./manuscript { ManuscriptSize, Source }
import ./media { Media }
import ./protocol { AuthorCommand }
import ./refusal { Refusal }
import ./state { database, save, State }
import ./story { are_distinct, Story }
import ./values { Checksum, FileSize, Name }
import ./waits { Waits }

pub fn serve(edit connection: Connection, author: Str, media: Media) {
  // Both are done in the name of whoever signed in.
  claim before Editions.publish(_, _, edition) { edition.author == author }
  claim before report_waits(_, viewer, _, _) { viewer == author }

  loop {
    connection.mark_idle()
    command = protocol.parse_author_command(connection.read_line(protocol.max_line_size))
    reply = run(edit connection, author, media, command) catch Refusal(reason) {
      if reason.closes { fail reason }
      protocol.refusal_line(reason)
    }

    connection.send(reply)
  }
}

fn run(edit connection: Connection, author: Str, media: Media, command: AuthorCommand) -> Text {
  match command {
    :put(name, size, checksum) => {
      put(edit connection, author, media, name, size, checksum)
      "OK\n"
    }
    :files => {
      sources = database.state().uploads.sources(author)
      protocol.listing(sources.map((name, file) => "{name} {file.size} {codec.hex(file.checksum)}"))
    }
    :remove(name) => {
      remove(author, name)
      "OK\n"
    }
    :publish(story, size) => publish(author, story, connection.read_exact(size))
    :waits(story, edition) => report_waits(database.state().value, author, story, edition)
  }
}

fn put(
  edit connection: Connection,
  author: Str,
  media: Media,
  name: Name,
  size: FileSize,
  expected: Checksum,
) {
  id = save((state, tx) => {
    new_id = tx.new_id()
    state.uploads.begin(new_id, author, size, tx.now)
    new_id
  })

  leftovers.delete_on_failure(media, id, () => {
    checksums = media.receive(edit connection, id, size) catch io.Error(failure) {
      Log.line("can't store an upload: {failure}")
      fail Refusal.down
    }

    if checksums.whole != expected { fail Refusal.corrupt }
    save((state, tx) => state.uploads.finish(id, name, checksums, tx.now))
  })
}

fn remove(author: Str, name: Name) {
  save((state, tx) => {
    tx.allow_when_full()  // This is how an author makes room.
    if not state.uploads.give_up_name(author, name) { fail Refusal.missing }
  })
}

// A proof can't see through `cores.compute`, so this carries what `compile` claims out of it.
type Compiled { manuscript_size: ManuscriptSize, story: Frozen<Story> }
  claim are_distinct(@story.assets)

fn Compiled.new(text: [u8], sources: Map<Text, Source>) -> Compiled {
  Compiled { manuscript_size: text.size, story: Frozen.of(manuscript.compile(text, sources)) }
}

fn publish(author: Str, name: Name, text: [u8]) -> Text {
  sources = database.state().uploads.sources(author)
  outcome = cores.compute(() => Compiled(text, sources)) catch mistake {
    return "ERR invalid {mistake.message}\n"
  }

  compiled = outcome else fail Refusal.down
  number = save((state, _) => add_edition(edit state, author, name, compiled))
  "OK {number}\n"
}

fn add_edition(edit state: State, author: Str, name: Name, compiled: Compiled) -> Int {
  Compiled { manuscript_size, story } = compiled

  // The author may have replaced or removed a file meanwhile, on another connection.
  if not story.assets.all(asset => state.uploads.is_named(asset.file)) { fail Refusal.missing }
  state.editions.publish(name, Edition { author, manuscript_size, story })
}

// Reports on the latest edition, unless `number` names another.
fn report_waits(saved: State, author: Str, name: Name, number: Size?) -> Text {
  // Anyone but its author gets one answer, whatever they ask for and whichever editions there are.
  claim if saved.editions.have_one_author_for_each_story() {
    (fails Refusal.not_yours) == any other: EditionId {
      other.0 == name and saved.editions.row(other) is some(theirs) and theirs.author != author
    }
  }

  // Its author gets the report. Anyone else gets a refusal that doesn't depend on the waits.
  claim if saved.editions.latest(name) is some((newest, current)) {
    if saved.editions.row((name, number else newest.1)) is some(asked) {
      if asked.author == author { succeeds } else { fails Refusal.not_yours }
    } else {
      if current.author == author { fails Refusal.missing } else { fails Refusal.not_yours }
    }
  } else {
    fails Refusal.missing
  }

  claim before Waits.report(_, shown, _) { saved.editions.row(shown)?.author == author }

  (latest, latest_edition) = saved.editions.latest(name) else fail Refusal.missing
  id: EditionId = (name, number else latest.1)
  found = saved.editions.get(id)
  if (found else latest_edition).author != author { fail Refusal.not_yours }
  edition = found else fail Refusal.missing
  protocol.listing(saved.waits.report(id, edition.story.value))
}
