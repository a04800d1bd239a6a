// Makes and reads backlogs of batches, for test/backlog.stet and slow/backlog.stet.
import ./harness { Client, check, sign_in }

// Returns the number of the next batch, or none for an OK. A batch has to have one line, for the id
// that make_backlog gave it.
pub fn read_batch_or_ok(edit worker: Client) -> Int? {
  line = worker.read_line()
  if line == "OK" { return none }
  ["BATCH", word, "1"] = line.words().list() else panic("{line} isn't a batch or an OK")
  number = word.to_int() else panic("{line} has no number")
  check(
    worker.read_line().starts_with("FIRED j{number - 1} 0 "),
    "batch {number} would have its timer",
  )
  number
}

pub fn make_backlog(count: Int, payload_size: Int) {
  var worker = sign_in()
  for i in 0..count {
    worker.send("SET j{i} 0 {"p".repeat(payload_size)}\n")
    worker.expect_line("OK")
    check(read_batch_or_ok(edit worker) == i + 1, "each timer would have its own batch")
  }
}

// A new connection is sent no batch, and its LIST has just these lines.
pub fn expect_only_pending(lines: [Text]) {
  var worker = sign_in()
  worker.expect_list(lines.size, i => lines[i])
}
