// Handles one connection: it reads each line, carries it out, and sends the replies.
import net
import tasks
import server/listener
import ./command
import ./references { References }
import ./refusal { Refusal }

// This has room for the largest references.
const memory_per_connection = 32 << 20

pub const options: listener.Options = listener.Options {
  shutdown_timeout: 4s,
  files_per_connection: 0,
  memory_per_connection,
  limits: tasks.Limits { cpu: :per_slice(10s), memory: 2 * memory_per_connection },
}

pub fn handle_connection(edit connection: listener.Connection) {
  var references = References(), line_number = 0
  loop {
    connection.mark_idle()  // A shutdown doesn't wait for a connection that is between requests.
    line = connection.read_line(command.max_line_size)
    line_number += 1

    // Clients send without waiting for replies, so what follows a refused line can't be trusted.
    {
      :reference(reference) = command.parse(line)
      references.add(reference)
    } catch Refusal(refusal) {
      return connection.send("error {line_number} {refusal.message()}\n")
    }

    connection.send("ok\n")
  }
}

// The listener calls this whenever a connection ends, unless handle_connection returned normally.
pub fn send_goodbye(socket: net.Conn, reason: listener.EndReason) {
  word = match reason {
    :full => "full"
    :idle => "idle"
    :draining => "shutting_down"
    :too_long => "too_long"
    :stopped(_) | :closed | :aborted => return
  }

  _ = Net.write(socket, "bye {word}\n")
}
