// Fills the built server's memory with timers, and checks that only SET and REPEAT are then
// refused, and that MOVEs don't fill it. A simulated server has no memory limit, so the other tests
// can't.
import tasks
import ./harness { Client, Setup, far, sign_in, with_server }

const all_names: List<Text> = ["c0", "c1", "c2", "c3", "c4", "c5"]
const group_size = 100

// Starts the server with that much memory, and runs `stage` as its only client.
fn as_only_client<E>(folder: Str, memory: Str, tick: Str, stage: fn(edit Client) fails E) {
  with_server(Setup { folder, memory, tick }, () => {
    var client = sign_in()
    stage(edit client)
  })
}

// Sets timers until one is refused, and returns the ids of those that were set, in order.
fn fill_memory(edit client: Client, verb: Str, arguments: Str) -> List<Text> {
  var set = List<Text>()
  for first in 0..100_000 by group_size {
    ids = List.filled_by(group_size, i => (first + i).zero_pad(64))
    client.send(ids.map(id => "{verb} {id} {arguments}\n").join(""))
    for id in ids {
      match client.read_line() {
        "OK" => set.push(id)
        "ERR unavailable" => {}
        else => panic("a {verb} got the wrong reply")
      }
    }

    if set.size < first + group_size { return set }
  }

  panic("the memory never filled")
}

fn only_new_timers_are_refused() {
  as_only_client("refusals", "64M", "24h", client => {
    client.send("SET tea 1\nSET egg {far}\n")
    client.expect_lines(["OK", "OK"])
    _ = fill_memory(edit client, "SET", "{far} {"p".repeat(1_000)}")
  })

  // A server that has just filled up gets some room back as it frees its buffers. With a slightly
  // lower limit, it's short of memory throughout.
  as_only_client("refusals", "60M", "100ms", client => {
    client.expect_lines(["BATCH 1 1", "FIRED tea 1"])
    client.send("SET more {far}\nACK 1\nCANCEL egg\nSET more {far}\nREPEAT more {far} 1 1\n")
    client.expect_lines(["ERR unavailable", "OK", "OK", "ERR unavailable", "ERR unavailable"])
  })
}

// The clients fill the memory together, then all list their timers, and then all take their
// batches.
fn every_timer_is_listed_and_sent(names: [Text], payload_size: Size) {
  folder = "{names.size}-{payload_size}"
  payload = "p".repeat(payload_size)
  var ids = List<List<Text>>()
  with_server(Setup { folder, memory: "32M", tick: "24h" }, () => {
    ids = tasks.map(names, name => {
      var client = sign_in(name)
      fill_memory(edit client, "SET", "1 {payload}")
    })
  })

  with_server(Setup { folder, memory: "30M", tick: "24h" }, () => {
    _ = tasks.map_index(names.size, i => {
      var client = sign_in(names[i])
      client.expect_list(ids[i].size, at => "PENDING {ids[i][at]} 1 {payload}")
    })
  })

  with_server(Setup { folder, memory: "30M", tick: "100ms" }, () => {
    _ = tasks.map_index(names.size, i => {
      var client = sign_in(names[i])
      client.expect_line("BATCH 1 {ids[i].size}")
      for id in ids[i] { client.expect_line("FIRED {id} 1 {payload}") }
      client.acknowledge(1)
    })
  })
}

fn expect_all_due(edit client: Client, number: Int, ids: [Text], payload: Str) {
  client.expect_line("BATCH {number} {ids.size}")
  for id in ids {
    line = client.read_line()
    if not line.starts_with("DUE {id} ") or not line.ends_with(" {payload}") {
      panic("expected {id} to be due, got {line.first_bytes(90)}")
    }
  }
}

// The memory is filled with timers that haven't fired, which is when they're smallest. They're then
// all due on every tick, and are all waiting when the server is restarted.
fn timers_go_on_repeating(payload_size: Size) {
  folder = "repeating-{payload_size}"
  payload = "p".repeat(payload_size)
  var ids = List<Text>()
  as_only_client(folder, "32M", "24h", client => {
    client.send("SET egg {far}\n")
    client.expect_line("OK")
    ids = fill_memory(edit client, "REPEAT", "1 1 forever {payload}")
  })

  as_only_client(folder, "30M", "24h", client => {
    client.send("SET more {far}\nCANCEL egg\nREPEAT more {far} 1 1\nCANCEL egg\n")
    client.expect_lines(["ERR unavailable", "OK", "ERR unavailable", "ERR unknown"])
  })

  for first in [1, 6] {
    as_only_client(folder, "30M", "100ms", client => {
      for number in first..first + 5 {
        expect_all_due(edit client, number, ids, payload)
        client.acknowledge(number)
      }

      expect_all_due(edit client, first + 5, ids, payload)
    })
  }
}

// The watchdog goes round that many deadlines.
fn a_watchdog_fills_no_memory(deadline_count: Int) {
  as_only_client("watchdog-{deadline_count}", "32M", "100ms", client => {
    client.send("SET dog {far}\n")
    client.expect_line("OK")
    client.run_all(500_000, i => "MOVE dog {far + 1 + i % deadline_count}")
    client.send("SET cat {far}\n")
    client.expect_line("OK")
  })
}

// Small timers are the hardest, since their entries in the heap are the most of what they take.
fn timers_move_in_a_full_memory() {
  var ids = List<Text>()
  as_only_client("moves", "32M", "24h", client => {
    ids = fill_memory(edit client, "SET", "{far}")
  })

  as_only_client("moves", "30M", "24h", client => {
    client.send("SET more {far}\nMOVE {ids[0]} 5\n")
    client.expect_lines(["ERR unavailable", "OK"])
    client.run_all(3 * ids.size, i => "MOVE {ids[i % ids.size]} {i / ids.size}")
    client.expect_list(ids.size, i => "PENDING {ids[i]} 2")
  })
}

fn main() {
  for deadline_count in [500_000, 2] { a_watchdog_fills_no_memory(deadline_count) }
  timers_move_in_a_full_memory()
  only_new_timers_are_refused()
  for payload_size in [1, 4_096] { timers_go_on_repeating(payload_size) }
  for names in [all_names[..1], all_names[..]] {
    for payload_size in [1, 1_000, 4_096] { every_timer_is_listed_and_sent(names, payload_size) }
  }
}
