// Serves a reader: answers their commands, and sends pieces in between.
import codec
import cores
import net
import tasks
import server/listener { Connection }
import ./delivery { Delivery, Piece }
import ./media { Media }
import ./protocol { ReaderCommand }
import ./readings { Hold, Reading, Readings }
import ./refusal { Refusal }
import ./session { Session }
import ./state { database, loss_of, save }

// How many confirmations may share one write to the disk.
const max_batch_size = 64

pub fn begin(edit connection: Connection, story: Str, media: Media) {
  token = codec.hex(Random.bytes(16))
  address = readings.address_key(connection.address())
  (hold, reading) = save((state, tx) => {
    (edition, _) = state.editions.latest(story) else fail Refusal.no_reading
    state.readings.add(token, Reading { edition, address, used_at: tx.now }, edit state.waits)
    state.waits.count_arrival(edition, :opening)
    state.readings.open(token, edit state.waits, tx.now)
  })

  serve(edit connection, hold, reading, media)
}

pub fn resume(edit connection: Connection, token: Str, media: Media) {
  claim before serve(_, _, resumed, _) {
    any Readings.open(_, asked, _, _) returned opened {
      asked == token and identical(opened.1, resumed)
    }
  }

  (hold, reading) = save((state, tx) => state.readings.open(token, edit state.waits, tx.now))
  serve(edit connection, hold, reading, media)
}

pub fn update(edit connection: Connection, token: Str, media: Media) {
  claim before serve(_, _, moved, _) {
    any Readings.open_in_latest(_, asked, _, _, _) returned opened {
      asked == token and identical(opened.1, moved)
    }
  }

  (hold, reading) = save((state, tx) => {
    state.readings.open_in_latest(token, state.editions, edit state.waits, tx.now)
  })

  serve(edit connection, hold, reading, media)
}

fn serve(edit connection: Connection, hold: Hold, reading: Reading, media: Media) {
  var session = open_session(hold, reading)
  connection.send("OK {session.hold.token}\n{session.scene_line()}")
  deliver(edit connection, edit session, media) catch ending {
    count_unfinished_wait(hold)
    fail ending
  }
}

// Looking ahead can take a tenth of a second in the widest story. Here and in `run_command`, it's
// done in `cores.compute` so that other readers aren't held up.
fn open_session(hold: Hold, reading: Reading) -> Session {
  saved = database.state()

  // Since the reading was opened, an UPDATE on another connection may have let a sweep take this.
  if saved.editions.get(reading.edition) is none { saved.readings.check_hold(hold) }
  now = Clock.monotonic()
  cores.compute(() => Session(saved.value, hold, reading, now)) else fail Refusal.down
}

// If this can't be saved, the wait is counted when the reading is resumed.
fn count_unfinished_wait(hold: Hold) {
  as_cleanup(() => {
    save((state, tx) => {
      state.readings.check_hold(hold)
      state.readings.abandon_wait(hold.token, edit state.waits, tx.now)
    })
  }) catch _ {}  // The reader is told only why their connection ended.
}

fn deliver(edit connection: Connection, edit session: Session, media: Media) {
  // Every piece that goes out is the one just picked, so `next_piece`'s claims cover it.
  claim before send_piece(_, _, sent, _) {
    last Delivery.next_piece returned picked and picked == sent
  }

  loop {
    // Commands come first, so that a choice redirects the very next piece.
    connection.mark_idle()
    if not has_command(edit connection) and session.delivery.next_piece() is some(piece) {
      send_piece(edit connection, edit session, piece, media)
      connection.flush()  // `send` holds its output back while there's part of a line to read.
    } else {
      answer_commands(edit connection, edit session)
    }
  }
}

// `wait_for_input_or` has to be given a key, and `has_command` wants only input.
const never_woken = tasks.Notify.new()

// Takes in what has arrived, and returns whether the next line can be read without waiting.
fn has_command(edit connection: Connection) -> Bool {
  // This is a read that doesn't wait. It's needed because a read fails once the server is shutting
  // down, and a peek doesn't, so without it pieces would go on until the window was full.
  _ = connection.wait_for_input_or(never_woken, 0s, () => false)

  // That read misses what's in the socket just after a `read_line_or`, or behind part of a line.
  while protocol.is_unfinished(connection.buffered()) {
    if Net.peek(connection.socket) is not :has_input { return false }
    connection.fill_buffer()
  }

  true
}

// Runs the next command, and any confirmations that have arrived behind it. None is answered until
// it's on disk.
fn answer_commands(edit connection: Connection, edit session: Session) {
  claim before Connection.send(_, _) { save returned _ and Session.save_to returned _ }
  claim before run_command(_, _) { not save called }

  var replies = ""
  for _ in 0..max_batch_size {
    command = read_command(edit connection, session.hold)
    replies += run_command(edit session, command)
    if not protocol.starts_with_confirmation(connection.buffered()) { break }
  }

  save((state, tx) => session.save_to(edit state, tx.now))
  session.mark_saved()
  connection.send(replies)
  connection.flush()
}

// Fails as soon as the connection loses its reading, even if the reader is silent.
fn read_command(edit connection: Connection, hold: Hold) -> ReaderCommand {
  loop {
    database.state().readings.check_hold(hold)
    line = connection.read_line_or(
      protocol.max_line_size,
      loss_of(hold.token),
      () => not database.state().readings.is_held_by(hold),
    )
    return protocol.parse_reader_command(line else continue)
  }
}

// Returns the reply.
fn run_command(edit session: Session, command: ReaderCommand) -> Text {
  saved = database.state()
  now = Clock.monotonic()
  if command is not :choose(_) { return session.answer(command, saved.habits, now) }

  outcome = cores.compute(() => {
    var next = copy session
    (next.answer(command, saved.habits, now), next)
  })

  (reply, redirected) = outcome else fail Refusal.down
  session = redirected
  reply
}

fn send_piece(edit connection: Connection, edit session: Session, piece: Piece, media: Media) {
  // A connection that has lost its reading doesn't know what has been confirmed since.
  claim before Connection.send(_, _) {
    any Readings.check_hold(_, checked) returned _ { checked == old session.hold }
  }

  // A piece's message has the checked bytes of just the piece that was picked.
  spec picked = (old session.delivery.story).assets[piece.asset]
  claim before protocol.piece_message(named, index, _, bytes) {
    named == picked
      and index == piece.index
      and any Media.read_piece(_, _, file, at) returned checked {
        file == picked.file and at == piece.index and checked == bytes
      }
  }

  claim before Connection.send(_, sent) {
    (last protocol.piece_message returned message and message == sent)
      or (last protocol.lost_line returned line and line.bytes == sent)
  }

  database.state().readings.check_hold(session.hold)

  asset = session.delivery.story.assets[piece.asset]
  checksum = database.state().uploads.checksum_of_piece(asset.file, piece.index)
  contents = media.read_piece(database.state().uploads, asset.file, piece.index) catch failure {
    Log.line("can't read piece {piece.index} of file {asset.file}: {failure}")
    session.delivery.give_up(piece)
    return connection.send(protocol.lost_line(asset))
  }

  connection.send(protocol.piece_message(asset, piece.index, checksum, contents))
}
