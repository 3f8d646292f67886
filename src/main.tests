// Tests how the server starts. The rest of what it does is tested in src/scenes.
import server/scenarios { run_command }
import ./scenes/scene { with_server }

test "the server doesn't start with a time limit that isn't 1 to 3600 seconds" with scenarios {
  seconds = each("0", "3601", "soon", "-1", "1.5", "''")
  with_server(() => {
    expect run_command("--listen 127.0.0.1:8091 --turn-seconds {seconds}").exit_code == 2
  })
}
