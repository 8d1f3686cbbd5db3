// The server's settings, and its limits on every route.
import server/scenarios { run_command }
import ../main
import ./helpers { officer, with_server }

with scenarios

test "the server doesn't start without an ADMIN_TOKEN of at least 16 bytes" {
  setting = each("", "ADMIN_TOKEN={"x".repeat(15)}")
  scenarios.run(main.main, autostart: false, () => {
    ended = run_command(setting)
    expect ended.exit_code == 2 and ended.stderr.contains("ADMIN_TOKEN")
  })
}

test "a body has up to 65,536 bytes" {
  (size, status) = each((65_536, 201), (65_537, 413))
  with_server(() => {
    expect officer().post("/departments", `{"name":"Tai"}`.pad_end(size)).status() == status
  })
}
