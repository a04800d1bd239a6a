// What all of the server's tests have in common. Its clients are ann and bob.

// A deadline that no test reaches.
pub const far = 4_000_000_000_000

pub const port = 8090
pub const tokens = "ann:ann-0123456789abcdef,bob:bob-0123456789abcdef"

pub fn hello(name: Str) -> Text { "HELLO {name}-0123456789abcdef\n" }
