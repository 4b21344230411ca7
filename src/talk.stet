// Handles one connection: it reads each line, carries it out, and sends the replies.
import net
import tasks
import server/listener
import ./command
import ./session { Session }

// This has room for the largest references, a fit of them and the widest row.
const memory_per_connection = 32 << 20

pub const options: listener.Options = listener.Options {
  shutdown_timeout: 4s,
  idle_timeout: 2h,  // The probe may stay at one spot for an hour.
  read_timeout: 60s,
  request_read_timeout: 60s,
  files_per_connection: 0,
  memory_per_connection,
  limits: tasks.Limits { cpu: :per_slice(10s), memory: 2 * memory_per_connection },
}

pub fn handle_connection(edit connection: listener.Connection) {
  var session = Session()
  loop {
    connection.mark_idle()  // A shutdown doesn't wait for a connection that is between requests.
    line = connection.read_line(command.max_line_size)
    next = session.handle(line, reply => {
      connection.send(reply)
      let_others_run()
    })

    if next is :close { return }
    let_others_run()
  }
}

// A client with a backlog of spots, or of rows, would otherwise keep the core to itself.
fn let_others_run() {
  if not tasks.yield_now() { fail listener.EndReason.aborted }
}

// The listener calls this whenever a connection ends, unless handle_connection returned normally.
pub fn send_goodbye(socket: net.Conn, reason: listener.EndReason) {
  word = match reason {
    :full => "full"
    :idle => "idle"
    :draining => "shutting_down"
    :too_long => "too_long"
    :stopped(_) | :closed | :aborted => return
  }

  _ = Net.write(socket, "bye {word}\n")
}
