// Handles one connection: it signs the client in, and then answers its requests.
import error
import net
import tasks
import server/auth_throttle
import server/config
import server/listener
import server/state_machine
import ./engine { Command, Engine }
import ./protocol { Request }
import ./state { Refusal }
import ./timer { Key }

pub const options: listener.Options = listener.Options {
  shutdown_timeout: 4s,
  files_per_connection: 0,
  limits: tasks.Limits { cpu: :per_slice(10s), memory: 16 << 20 },
}

pub fn handle_connection(edit connection: listener.Connection, tokens: config.Tokens) {
  owner = sign_in(edit connection, tokens) else return
  loop {
    connection.mark_idle()  // A shutdown doesn't wait for a connection that is between requests.
    line = connection.read_line(protocol.max_line_size)

    // The client may be speaking some other protocol, so its later lines mustn't run as requests.
    request = protocol.parse_request(line) else return connection.send("BYE syntax\n")
    respond(edit connection, owner, request)
  }
}

// Answers the first line, and returns the client's name if it had a valid token.
fn sign_in(edit connection: listener.Connection, tokens: config.Tokens) -> Text? {
  connection.mark_idle()
  token = protocol.parse_hello(connection.read_line(protocol.max_line_size)) else {
    connection.send("BYE syntax\n")
    return none
  }

  match auth_throttle.verify_token_text(connection.socket, token, tokens) {
    :valid(name) => {
      connection.send("OK\n")
      return name
    }
    :invalid => connection.send("BYE denied\n")
    :try_later => connection.send("BYE unavailable\n")
  }

  none
}

fn respond(edit connection: listener.Connection, owner: Str, request: Request) {
  match request {
    :set(id, deadline, payload) =>
      connection.send(execute(:set(Key { owner, id }, deadline, payload)))
    :list => send_pending(edit connection, owner)
    :invalid => connection.send("ERR invalid\n")
  }
}

fn send_pending(edit connection: listener.Connection, owner: Str) {
  var last_id = ""
  loop {
    page = engine.pending_after(owner, last_id) catch _ {
      return connection.send("ERR unavailable\n")
    }

    connection.send(page.map(timer => protocol.pending_line(timer)).join(""))
    if page.size < engine.page_size { return connection.send("OK\n") }
    last_id = page[page.size - 1].key.id
  }
}

fn execute(command: Command) -> Text {
  state_machine.execute(Engine, command) catch e {
    return match e {
      Refusal(reason) => "ERR {reason.name}\n"
      error.Error(failure) => failure_reply(failure)
    }
  }

  "OK\n"
}

fn failure_reply(failure: error.Error) -> Text {
  if failure.had_no_effect() { "ERR unavailable\n" } else { "ERR uncertain\n" }
}

// The listener calls this whenever a connection ends, unless handle_connection returned normally.
pub fn send_goodbye(socket: net.Conn, reason: listener.EndReason) {
  line = match reason {
    :full => "BYE unavailable\n"
    :draining => "BYE shutdown\n"
    :idle => "BYE idle\n"
    :too_long => "BYE too_long\n"
    :stopped(_) | :closed | :aborted => return
  }

  _ = Net.write(socket, line)
}
