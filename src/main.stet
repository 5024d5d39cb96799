// virtual-set --listen HOST:PORT [--data DIR]
//
// A scene database for a virtual film set. TOKENS names the crew, as in `ann:TOKEN,bo:TOKEN`.
import cli
import net
import system
import tasks
import server/config
import server/listener
import server/saved_state
import ./state { database }
import ./sweeping
import ./talk

data Options is cli.Cli {
  listen: net.Address,  // where clients connect
  data: cli.File?,      // the folder that holds the set (data by default)
}

// A commit is one change, and can remove any number of objects.
const store_options = saved_state.Options { max_change_bytes: system.no_limit }

fn serve(address: net.Address, crew: config.Tokens) {
  sweeping.sweep()  // in case the last run ended during a close
  has_listened = listener.serve(
    address.host,
    address.port,
    talk.options,
    port => Console.line("listening on {address.line_with_port(port)}"),
    connection => talk.handle_connection(edit connection, crew),
    talk.send_goodbye,
  )
  if not has_listened { tasks.quit(1) }
}

fn main() {
  system.private_file_modes()  // so that this machine's other users can't read what it saves
  options = cli.read<Options>("virtual-set")
  crew = config.tokens_from_env("TOKENS")
  folder: Path = options.data?.path() else "data"
  with saved_state.Store = database.open_in(folder, store_options) {
    database.upkeep().run(() => serve(options.listen, crew))
  }
}
