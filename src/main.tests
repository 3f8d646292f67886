// Tests how the server starts. The rest of what it does is tested in src/scenes.
import server/scenarios { run_command }
import ./scenes/scene { say, with_server }

test "the server doesn't start with a time limit that isn't 1 to 3600 seconds" with scenarios {
  seconds = each("0", "3601", "soon", "-1", "1.5", "''")
  with_server(() => {
    expect run_command("--listen 127.0.0.1:8091 --turn-seconds {seconds}").exit_code == 2
  })
}

test "a second server on the same port gives up, and the first carries on" with scenarios {
  with_server(() => {
    second = run_command("--listen 127.0.0.1:8090")
    expect second.exit_code == 1 and second.stdout == ""
    expect say("ann", "join ann") == "ann joins table bazaar. Seated: ann.\n"
  })
}
