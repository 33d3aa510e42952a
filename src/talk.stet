// Handles one connection. A write gets its reply only once it's safely on disk, and a read sees
// only what's on disk.
import error
import net
import server/listener
import server/rules
import server/store
import ./access { Caller, Tokens }
import ./commands
import ./protocol { Command }
import ./queries
import ./rejection { Rejection }
import ./state { State, database }
import ./steps

const max_line_size = 1_024
const max_batch_size = 256

// Every other writer waits for a change, so a costly batch is saved in several.
const turn_length = 50ms

pub const options: listener.Options = listener.Options {
  idle_timeout: 10m,
  request_read_timeout: 30s,
  shutdown_timeout: 4s,
  files_per_connection: 0,
  memory_per_connection: 256 << 10,  // a batch of commands, or a page of a list
}

pub fn handle_connection(edit connection: listener.Connection, tokens: Tokens) {
  connection.mark_idle()
  (role, token) = protocol.parse_sign_in(connection.read_line(max_line_size))
    else return connection.send("ERR denied\n")
  caller = tokens.sign_in(connection.socket, role, token) catch reason {
    return connection.send("ERR {reason.name}\n")
  }

  connection.send("OK\n")
  loop {
    connection.mark_idle()  // A shutdown doesn't wait for a connection that is between requests.
    line = connection.read_line(max_line_size)
    reply = respond(edit connection, caller, line) catch e {
      match e {
        // The client may be speaking another protocol, so its later lines mustn't run as commands.
        Rejection(:unknown) => return connection.send("ERR unknown\n")
        Rejection(reason) => "ERR {reason.name}"
        error.Error(failure) => {
          Log.line("can't use the store: {failure}")
          return connection.send("ERR down\n")
        }
      }
    }

    connection.send("{reply}\n")
  }
}

pub fn send_goodbye(socket: net.Conn, reason: listener.EndReason) {
  match reason {
    :full => _ = Net.write(socket, "ERR busy\n")
    :too_long => _ = Net.write(socket, "ERR long\n")
    :draining | :idle | :stopped(_) | :closed | :aborted => {}
  }
}

fn respond(edit connection: listener.Connection, caller: Caller, line: [u8]) -> Text {
  match protocol.parse(caller, line, Clock.now()) {
    :query(query) => store.read_state(database.state(), state => queries.run(state, query))
    :command(first) => {
      // Commands that have already arrived share one wait for the disk.
      var batch: List<Command> = [first]
      while batch.size < max_batch_size {
        batch.push(take_waiting_command(edit connection, caller) else break)
      }

      save(batch).join("\n")
    }
  }
}

// Consumes the next line only if it has fully arrived, and is a valid command.
fn take_waiting_command(edit connection: listener.Connection, caller: Caller) -> Command? {
  end = try connection.buffered().first_items(max_line_size).find('\n')
  request = protocol.parse(caller, connection.buffered()[..end], Clock.now()) catch _ {
    return none
  }

  :command(command) = request else return none
  connection.skip(end + 1)
  command
}

// Returns a reply for each command.
fn save(batch: [Command]) -> List<Text> {
  var replies = List<Text>()
  while replies.size < batch.size {
    rest = batch[replies.size..]
    replies.append(database.change(rules.no_caller(), (state, _) => take_turn(edit state, rest)))
  }

  replies
}

// Runs the first command, and as many more as there's time for. Returns their replies. A step
// toward a costly SENT has no reply and ends the turn, so the next turn begins with that SENT
// again.
fn take_turn(edit state: State, batch: [Command]) -> List<Text> {
  claim if (old state).is_valid() { state.is_valid() }

  deadline = Clock.monotonic() + turn_length
  var replies = List<Text>()
  for command in batch {
    if command is :sent(sending) and steps.first_step(state, sending) is some(step) {
      _ = commands.run(edit state, :sent(step))
      break
    }

    replies.push(commands.run(edit state, command))
    if Clock.monotonic() >= deadline { break }
  }

  replies
}
