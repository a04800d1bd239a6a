// For clients that follow a script (`stet doc test_peers`).
import test_peers { Step }
import ./setup { port }

pub fn dial(after_ms: Int) -> Step { Step { after_ms, action: :dial(port) } }

pub fn next_line(edit received: List<u8>) -> Text? {
  (try test_peers.read_line(edit received)).utf8_lossy()
}
