// Serves a reader: answers their commands, and sends pieces in between.
import tasks
import server/listener { Connection }
import ./delivery { Delivery, Piece, Progress }
import ./lookahead { Picks }
import ./media { Media }
import ./protocol
import ./refusal { Refusal }
import ./session { Session }
import ./state { database }

pub fn begin(edit connection: Connection, story: Str, media: Media) {
  (_, edition) = database.state().editions.latest(story) else fail Refusal.missing
  var session = Session { delivery: Delivery(edition.story, Progress {}, _ => Picks {}) }
  connection.send(
    "OK\n" + protocol.scene_line(session.delivery.story.value, session.delivery.place)
  )
  loop {
    // Commands come first, so that a choice redirects the very next piece.
    connection.mark_idle()
    if not has_input(edit connection) and session.delivery.next_piece() is some(piece) {
      send_piece(edit connection, edit session, piece, media)
    } else {
      connection.send(run_next_command(edit connection, edit session))
    }
  }
}

const never_woken = tasks.Notify.new()

fn has_input(edit connection: Connection) -> Bool {
  connection.wait_for_input_or(never_woken, 0s, () => false) is :input
}

// Returns the reply.
fn run_next_command(edit connection: Connection, edit session: Session) -> Text {
  command = protocol.parse_reader_command(connection.read_line(protocol.max_line_size))
  session.run(command) catch reason { protocol.refusal_line(reason) }
}

fn send_piece(edit connection: Connection, edit session: Session, piece: Piece, media: Media) {
  asset = session.delivery.story.assets[piece.asset]
  checksum = database.state().uploads.checksum_of_piece(asset.file, piece.index)
  contents = media.read_piece(asset, piece.index, checksum) catch failure {
    Log.line("can't read piece {piece.index} of file {asset.file}: {failure}")
    session.delivery.give_up(piece)
    return connection.send(protocol.lost_line(asset))
  }

  connection.send(protocol.piece_message(asset, piece.index, checksum, contents))
}
