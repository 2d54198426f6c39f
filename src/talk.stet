// Greets each connection, and hands it on once it has said who it is.
import json
import net
import server/auth_throttle
import server/config
import server/listener { Connection }
import ./authors
import ./media { Media }
import ./protocol
import ./readers
import ./refusal { Refusal }
import ./state { database }
import ./uploads

pub const options: listener.Options = listener.Options {
  idle_timeout: 1h,  // A reader may spend a long time on one scene.
  read_timeout: 60s,
  request_read_timeout: uploads.max_upload_time,
  shutdown_timeout: 4s,
  memory_per_connection: 256 << 10,
}

pub fn handle_connection(edit connection: Connection, tokens: config.Tokens, media: Media) {
  greet(edit connection, tokens, media) catch Refusal(reason) {
    connection.send(protocol.refusal_line(reason))
  }
}

fn greet(edit connection: Connection, tokens: config.Tokens, media: Media) {
  claim before authors.serve(_, served, _) {
    last auth_throttle.verify_token_text returned verdict
      and verdict is :valid(name)
      and name == served
  }

  claim before readers.update(_, moved, _) {
    last protocol.parse_greeting returned greeting and greeting is :update(asked) and asked == moved
  }

  loop {
    connection.mark_idle()
    match protocol.parse_greeting(connection.read_line(protocol.max_line_size)) {
      :stories => connection.send(list_stories())
      :read(story) => return readers.begin(edit connection, story, media)
      :resume(token) => return readers.resume(edit connection, token, media)
      :update(token) => return readers.update(edit connection, token, media)
      :author(token) => {
        author = sign_in(connection, token, tokens)
        connection.send("OK\n")
        return authors.serve(edit connection, author, media)
      }
    }
  }
}

fn list_stories() -> Text {
  titles = database.state().editions.titles()
  protocol.listing(titles.map((name, title) => "{name} {json.quote(title)}"))
}

// Returns the author's name.
fn sign_in(connection: Connection, token: Str, tokens: config.Tokens) -> Text {
  match auth_throttle.verify_token_text(connection.socket, token, tokens) {
    :valid(author) => author
    :invalid => fail Refusal.denied
    :try_later => fail Refusal.down
  }
}

pub fn send_goodbye(socket: net.Conn, reason: listener.EndReason) {
  match reason {
    :full => _ = Net.write(socket, "ERR down\n")
    :too_long => _ = Net.write(socket, "ERR malformed\n")
    :draining | :idle | :stopped(_) | :closed | :aborted => {}
  }
}
