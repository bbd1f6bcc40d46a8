// jackets --listen HOST:PORT [--data DIR]
//
// A field console that plans the plaster jackets of one quarry. README.md lists the commands.
import cli
import net
import system
import tasks
import server/listener
import server/saved_state
import ./quarry { database }
import ./talk

data Options is cli.Cli {
  listen: net.Address,  // where consoles connect
  data: cli.File?,      // the folder that holds the quarry (data by default)
}

fn main() {
  system.private_file_modes()
  options = cli.read<Options>("jackets")
  folder: Path = options.data?.path() else "data"
  with saved_state.Store = database.open_in(folder) {
    database.upkeep().run(() => serve(options.listen))
  }
}

fn serve(address: net.Address) {
  has_listened = listener.serve(
    address.host,
    address.port,
    talk.options,
    port => Console.line("listening on {address.line_with_port(port)}"),
    connection => talk.handle_connection(edit connection),
    talk.send_goodbye,
  )
  if not has_listened { tasks.quit(1) }
}
