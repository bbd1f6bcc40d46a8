// Handles one connection. A change gets its reply only once it's safely on disk.
import cores
import error
import net
import server/listener
import server/rules
import ./commands
import ./protocol
import ./quarry { database }
import ./refusal { Refusal }
import ./reports

const max_line_size = 4_096

// A mapper leaves the console open while measuring the next bone.
pub const options: listener.Options = listener.Options { idle_timeout: 1h, shutdown_timeout: 4s }

pub fn handle_connection(edit connection: listener.Connection) {
  var is_first_line = true
  loop {
    connection.mark_idle()
    line = connection.read_line(max_line_size).utf8_lossy()
    if line.is_blank() { continue }

    reply = respond(line) catch refusal {
      // A client that begins with something else speaks another protocol, so its later lines
      // mustn't run as commands. After that, an unknown command is just a typing mistake.
      if is_first_line and refusal.code is :unknown {
        return connection.send(frame(refusal.reply()))
      }

      refusal.reply()
    }

    connection.send(frame(reply))
    is_first_line = false
  }
}

fn respond(line: Str) -> Text {
  answer = match protocol.parse(line) {
    :query(query) => {
      // A huge jacket's map takes seconds to draw, and other consoles shouldn't wait for it.
      quarry = database.state()
      cores.compute(() => reports.run(quarry, query)) else fail refusal.busy()
    }
    :search(jacket) => reports.search(database.state(), jacket)
    :command(command) => save(command)
  }

  "OK {answer}"
}

fn save(command: protocol.Command) -> Text {
  database.change(
    rules.no_caller(),
    (quarry, _) => commands.run(edit quarry, command),
  ) catch error.Error(failure) {
    Log.line("can't save a change: {failure}")
    if failure.had_no_effect() { fail Refusal(:down, "nothing was saved") }
    fail Refusal(:unsure, "it may have been saved")
  }
}

// An empty line ends each reply.
fn frame(reply: Str) -> Text { "{reply}\n\n" }

pub fn send_goodbye(socket: net.Conn, reason: listener.EndReason) {
  match reason {
    :full => _ = Net.write(socket, frame("ERR full too many consoles are connected"))
    :too_long => _ = Net.write(socket, frame("ERR bad a line holds {max_line_size} bytes"))
    :draining | :idle | :stopped(_) | :closed | :aborted => {}
  }
}
