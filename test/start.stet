// Starts that have to fail, and who may read the data.
import file_details
import io
import ./harness { Setup, check, expect_failed_start, far, sign_in, with_server }

fn check_private(path: Path) {
  details = file_details.metadata(path, follow: false) else panic("{path} is missing")
  check(details.mode & 0o077 == 0, "only its owner would have access to {path}")
}

fn main() {
  setup = Setup { folder: "data", tick: "100ms" }
  expect_failed_start(Setup { ..setup, tick: "0ms" }, 2)
  expect_failed_start(Setup { ..setup, folder: "missing", needs_data: true }, 2)

  with_server(setup, () => {
    var client = sign_in()
    client.send("SET tea {far}\n")
    client.expect_line("OK")
    expect_failed_start(Setup { ..setup, port_offset: 1 }, 3)
    client.expect_list(1, _ => "PENDING tea {far}")
  })

  files = io.list_names("data")
  check(not files.is_empty(), "the data would be in its folder")
  check_private("data")
  for name in files { check_private("data/{name}") }

  for name in files { io.save("data/{name}", "damaged ".repeat(100)) }
  expect_failed_start(setup, 4)
}
