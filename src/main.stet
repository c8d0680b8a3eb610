// [TOKENS=name:token,…] preheat --listen HOST:PORT [--data DIR]
//
// Learns how each house warms and cools, and says when to start heating it. README.md has the
// protocol.
import cli
import net
import system
import tasks
import server/config
import server/listener
import server/saved_state
import ./calls
import ./house
import ./sign_in
import ./state { database }
import ./talk

// Only `calls.fit` offers a house a model, so its claims are about every model that's adopted.
claim never uses house.House.consider except [calls.fit]

data Options is cli.Cli {
  listen: net.Address,  // where gateways connect
  data: cli.File?,      // the folder that holds the readings and models (data by default)
}

fn serve(address: net.Address, tokens: config.Tokens?) {
  has_listened = listener.serve(
    address.host,
    address.port,
    talk.options,
    port => Console.line("listening on {address.line_with_port(port)}"),
    connection => talk.handle_connection(edit connection, tokens),
    talk.send_goodbye,
  )
  if not has_listened { tasks.quit(1) }
}

fn main() {
  system.private_file_modes()  // The readings show when people are at home.
  options = cli.read<Options>("preheat")
  tokens = sign_in.read_tokens(options.listen)
  folder: Path = options.data?.path() else "data"

  // An upload rewrites each day that it touches, and 60 with a reading every second take 200 MB.
  saving = saved_state.Options { max_change_bytes: system.no_limit }
  with saved_state.Store = database.open_in(folder, saving) {
    database.upkeep().run(() => serve(options.listen, tokens))
  }
}
