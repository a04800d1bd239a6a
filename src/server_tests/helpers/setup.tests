// What all of the server's tests have in common. Its clients are ann and bob.
import system { FakeEnv }

// A deadline that no test reaches.
pub const far = 4_000_000_000_000

pub const port = 8090
pub const tokens = "ann:ann-0123456789abcdef,bob:bob-0123456789abcdef"

pub fn hello(name: Str) -> Text { "HELLO {name}-0123456789abcdef\n" }

// The server's settings, for a test that calls main itself instead of using scene.tests.
pub fn environment() -> FakeEnv {
  FakeEnv {
    vars: Map.of_pairs([("TOKENS", tokens)]),
    arguments: ["--listen", "127.0.0.1:{port}"],
    trusts_arguments: true,
  }
}
