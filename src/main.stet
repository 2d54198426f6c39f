// AUTHORS=name:token,… server --listen HOST:PORT [--data DIR]
//
// Sends a branching story's files ahead of its readers. README.md has the protocol.
import cli
import net
import system
import tasks
import server/config
import server/listener
import server/saved_state
import ./authors
import ./editions { Editions }
import ./leftovers { Leftovers }
import ./media { Media }
import ./promises
import ./readers
import ./readings { Readings }
import ./state { database, save }
import ./sweep
import ./talk
import ./waits { Waits }

// Publishing and reports are reached only by way of `authors.serve`, and the claims there.
claim never uses Editions.publish except [authors.serve]
claim never uses authors.report_waits except [authors.serve]
claim never uses Waits.report except [authors.report_waits]

// A reading is moved only by way of `talk.greet`, and the claim there.
claim never uses Readings.open_in_latest except [readers.update]
claim never uses readers.update except [talk.greet]

// This key for a client changes at each restart, so only the listener's own reads may go by it.
claim never uses listener.Connection.source except [listener.Connection.read_exact]

data Options is cli.Cli {
  listen: net.Address,  // where readers and authors connect
  data: cli.File?,      // the folder that holds everything saved (data by default)
}

fn run_listener(address: net.Address, tokens: config.Tokens, files: Media) {
  has_listened = listener.serve(
    address.host,
    address.port,
    talk.options,
    port => Console.line("listening on {address.line_with_port(port)}"),
    connection => talk.handle_connection(edit connection, tokens, files),
    talk.send_goodbye,
    background: () => {
      _ = tasks.all(() => sweep.run_regularly(files), () => leftovers.clear_promptly(files))
    },
  )
  if not has_listened { tasks.quit(1) }
}

// README.md lists the exit codes, most of which come from the libraries.
fn main() {
  system.private_file_modes()  // so that this machine's other users can't read what it saves
  options = cli.read<Options>("server")
  tokens = config.tokens_from_env("AUTHORS")
  data: Path = options.data?.path() else "data"
  with saved_state.Store = database.open_in("{data}/store") {
    files = media.open("{data}/media")
    save((state, tx) => {
      tx.allow_when_full()
      state.readings.count_shares()
    })

    with Leftovers = database.state().uploads.unfinished() {
      database.upkeep().run(() => run_listener(options.listen, tokens, files))
    }
  }
}
