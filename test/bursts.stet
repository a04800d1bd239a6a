// Clients that set many timers and finish with them, for test/room.stet and slow/room.stet.
import ./harness { Client, far, on_fresh_server, sign_in }

const burst_size = 50_000

// What becomes of a burst's timers.
pub type Fate =
  | cancelled
  | one_kept
  | fired
  | fired_later
  | half_cancelled
  | moved_and_cancelled
  | repeated_to_the_end
  | cancelled_while_waiting

fn for_each_job(line: fn(Text) -> Text) -> List<Text> {
  List.filled_by(burst_size, i => line("job{i}"))
}

// Sends the requests, and reads until they've all been accepted and `line_count` timers have fired.
// Returns the ACKs for their batches.
fn fire(edit client: Client, requests: [Text], line_count: Int) -> List<Text> {
  var acks = List<Text>(), sent = 0, ok_count = 0, fired_count = 0
  while ok_count < requests.size or fired_count < line_count {
    if ok_count == sent {
      group = requests[sent..].first_items(1_000)
      client.send(group.map(request => "{request}\n").join(""))
      sent += group.size
    }

    line = client.read_line()
    match line.words().list() {
      ["OK"] => ok_count += 1
      ["BATCH", number, _] => acks.push("ACK {number}")
      ["FIRED" | "DUE", ..] => fired_count += 1
      else => panic("a request got {line}")
    }
  }

  acks
}

pub fn burst(name: Str, fate: Fate) {
  var client = sign_in(name)
  sets = for_each_job(id => "SET {id} {far}")
  cancels = for_each_job(id => "CANCEL {id}")
  moves = for_each_job(id => "MOVE {id} 0")
  half = burst_size / 2
  last_requests = match fate {
    :cancelled => sets + cancels
    :one_kept => sets + cancels[1..]
    :fired => fire(edit client, for_each_job(id => "SET {id} 0"), burst_size)
    :fired_later => fire(edit client, sets + moves, burst_size)
    :half_cancelled => fire(edit client, sets + cancels[..half] + moves[half..], half)
    :moved_and_cancelled => sets + for_each_job(id => "MOVE {id} {far + 1}") + cancels
    :repeated_to_the_end => fire(edit client, for_each_job(id => "REPEAT {id} 0 1 2")[..half], half)
    :cancelled_while_waiting =>
      cancels[..half] + fire(edit client, for_each_job(id => "REPEAT {id} 0 {far} 2")[..half], half)
  }

  client.run_all(last_requests.size, i => last_requests[i])
}

pub fn every_burst_fits(client_count: Int, fate: Fate) {
  on_fresh_server("{client_count}-{fate.name}", () => {
    for i in 0..client_count { burst("c{i}", fate) }
  })
}
