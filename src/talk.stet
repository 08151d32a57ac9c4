// Handles one connection. A write gets its reply only once it's safely on disk.
import error
import net
import server/listener
import server/rules
import ./commands
import ./protocol
import ./rejection { Rejection }
import ./staff { Roster, User }
import ./state { database }

const max_line_size = 8_192

pub const options: listener.Options = listener.Options {
  idle_timeout: 15m,
  request_read_timeout: 30s,
  shutdown_timeout: 10s,
  files_per_connection: 0,
}

pub fn handle_connection(edit connection: listener.Connection, roster: Roster) {
  connection.mark_idle()
  first_line = connection.read_line(max_line_size)
  user = {
    (role, token) = protocol.parse_login(first_line)
    roster.sign_in(connection.socket, role, token)
  } catch reason {
    return connection.send(refusal(reason))
  }

  connection.send("OK\n")
  serve(edit connection, user)
}

fn serve(edit connection: listener.Connection, user: User) {
  loop {
    connection.mark_idle()  // A shutdown doesn't wait for a connection that is between requests.
    line = connection.read_line(max_line_size)
    reply = respond(user, line) catch e {
      match e {
        // The client may be speaking another protocol, so its later lines mustn't run as commands.
        Rejection(:unknown) => return connection.send(refusal(:unknown))
        Rejection(reason) => refusal(reason)
        error.Error(failure) => {
          Log.line("the store failed: {failure}")
          refusal(if failure.had_no_effect() { :not_saved } else { :unsure })
        }
      }
    }

    connection.send(reply)
  }
}

pub fn send_goodbye(socket: net.Conn, reason: listener.EndReason) {
  match reason {
    :full => _ = Net.write(socket, refusal(:full))
    :too_long => _ = Net.write(socket, refusal(:too_long))
    :draining | :idle | :stopped(_) | :closed | :aborted => {}
  }
}

fn refusal(reason: Rejection) -> Text { "ERR {reason.words()}\n" }

fn respond(user: User, line: [u8]) -> Text {
  command = protocol.parse(line)
  database.change(rules.no_caller(), (state, _) => commands.run(edit state, user, command))
}
