// Handles one connection. A write gets its reply only once it's safely on disk.
import backoff
import error
import net
import server/listener
import server/rules
import server/saved_state
import server/store
import ./calendar
import ./commands
import ./loading
import ./protocol { Query, Row }
import ./queries
import ./quotas
import ./rejection { Rejection }
import ./staff { Roster, User }
import ./state { database }

const max_line_size = 8_192
const max_read_attempts = 5

pub const options: listener.Options = listener.Options {
  idle_timeout: 15m,
  request_read_timeout: 30s,
  shutdown_timeout: 10s,
  files_per_connection: 0,
  memory_per_connection: 16 << 20,  // It holds a load's rows until COMMIT.
}

pub fn handle_connection(edit connection: listener.Connection, roster: Roster) {
  // The payroll isn't read or changed for a stranger, so nothing that they're told depends on it.
  claim never uses saved_state.Store except [serve]
  claim before serve(_, user) {
    last Roster.sign_in returned signed_in and identical(signed_in, user)
  }

  // Blank lines aren't skipped yet, or a stranger could keep a connection by sending them.
  connection.mark_idle()
  first_line = connection.read_line(max_line_size)
  user = {
    (role, token) = protocol.parse_login(first_line)
    roster.sign_in(connection.socket, role, token)
  } catch reason {
    return connection.send(refusal(reason))
  }

  connection.send("OK\n")
  serve(edit connection, user)
}

fn serve(edit connection: listener.Connection, user: User) {
  loop {
    reply = respond(edit connection, user) catch e {
      match e {
        listener.EndReason(reason) => fail reason
        // The client may be speaking another protocol, so its later lines mustn't run as commands.
        Rejection(:unknown) => return connection.send(refusal(:unknown))
        Rejection(reason) => refusal(reason)
        loading.Refused(refused) => list_problems(refused.problems)
        error.Error(failure) => {
          Log.line("the store failed: {failure}")
          refusal(if failure.had_no_effect() { :not_saved } else { :unsure })
        }
      }
    }

    connection.send(reply)
  }
}

pub fn send_goodbye(socket: net.Conn, reason: listener.EndReason) {
  claim never uses saved_state.Store  // A stranger may get this too.

  match reason {
    :full => _ = Net.write(socket, refusal(:full))
    :too_long => _ = Net.write(socket, refusal(:too_long))
    :draining | :idle | :stopped(_) | :closed | :aborted => {}
  }
}

fn refusal(reason: Rejection) -> Text { "ERR {reason.words()}\n" }

fn list_problems(problems: [loading.Problem]) -> Text {
  problems.map(it => "row {it.row} {it.reason.words()}\n").join("") + refusal(:refused)
}

// Skips blank lines.
fn next_line(edit connection: listener.Connection) -> List<u8> {
  loop {
    connection.mark_idle()  // A shutdown doesn't wait for a connection that is between lines.
    line = connection.read_line(max_line_size)
    if not line.trim().is_empty() { return line }
  }
}

// Reads one request, carries it out and returns the reply.
fn respond(edit connection: listener.Connection, user: User) -> Text {
  match protocol.parse(next_line(edit connection)) {
    :begin => {
      connection.send("OK\n")
      rows = read_load(edit connection) else return "OK\n"
      counts = database.change(rules.no_caller(), (state, tx) => {
        loading.apply(edit state, rows, calendar.latest_today(tx.now))
      })

      "OK added {counts.added} repeated {counts.repeated}\n"
    }
    :query(query) => answer(query)
    :command(command) => database.change(
      rules.no_caller(),
      (state, tx) => commands.run(edit state, user, command, tx.now),
    )
    :close(period, snapshot) => database.change(
      rules.no_caller(),
      (state, tx) => commands.close(edit state, user, period, snapshot, tx.now),
    )
  }
}

// The store may end a long read, as it does when it compacts its files. The whole read then starts
// again from the latest state, so that its answer still shows one moment.
fn answer(query: Query) -> Text {
  var retries = backoff.Backoff.new(max_attempts: max_read_attempts)
  loop {
    return store.read_state(
      database.state(),
      state => queries.run(state, query),
    ) catch error.Error(failure) {
      if backoff.is_retryable(failure) and retries.wait() { continue }
      fail failure
    }
  }
}

// Returns the rows up to COMMIT, or none after ROLLBACK. Rows get no replies, so a client can send
// a whole file before it reads.
fn read_load(edit connection: listener.Connection) -> List<Row>? {
  var rows = List<Row>(), has_too_many = false
  loop {
    match protocol.parse_in_load(next_line(edit connection)) {
      :row(row) => if rows.size < quotas.max_rows_per_load {
        rows.push(row)
      } else {
        has_too_many = true
      }
      :commit => if has_too_many { fail Rejection.too_many_rows } else { return rows }
      :rollback => return none
    }
  }
}
