// Handles one connection: it answers each request, and sends the board.
import net
import tasks
import server/listener
import ./refusal { Refusal }
import ./request
import ./state { database }
import ./view

const max_line_size = 1024

pub const options: listener.Options = listener.Options {
  shutdown_timeout: 4s,
  request_read_timeout: 60s,
  files_per_connection: 0,
  limits: tasks.Limits { cpu: :per_slice(10s), memory: 16 << 20 },
}

pub fn handle_connection(edit connection: listener.Connection) {
  connection.mark_idle()
  first = request.parse(connection.read_line(max_line_size)) catch Refusal(reason) {
    return connection.send("ERR {reason.name}\n")
  }

  :join(_, _) = first
  connection.send("OK\n")
  send_lines(edit connection, view.board_lines(database.state().board))
}

fn send_lines(edit connection: listener.Connection, lines: [Text]) {
  connection.send("{lines.join("\n")}\n")
}

pub fn send_goodbye(socket: net.Conn, reason: listener.EndReason) {
  match reason {
    :full => _ = Net.write(socket, "BYE full\n")
    :too_long => _ = Net.write(socket, "BYE line_too_long\n")
    :draining => _ = Net.write(socket, "BYE shutting_down\n")
    :idle | :stopped(_) | :closed | :aborted => {}
  }
}
