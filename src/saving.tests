// The application saves a shared file, by renaming a new one over it, while a command runs.
import io
import sim
import system
import server/scenarios { main_host, run_command, write_file }
import ./helpers { build, states, with_site }

with scenarios

fn save(path: Str) {
  main_host().run_function(() => io.save(system.any_path(path), "saved"))
}

test "a deploy succeeds whenever a shared file is saved" {
  with_site(() => {
    write_file("site/flip.json", `{"shared": ["state.json"]}`)
    write_file("site/shared/state.json", "old")
    build("one")
    operation = each(1..=300)
    (deployed, saved) = sim.pause_at_file_operation(
      operation,
      1m,
      () => run_command("site deploy build"),
      _ => save("site/shared/state.json"),
    )
    if operation == 300 { expect saved is none }  // So no operation was left out.
    expect deployed.exit_code == 0 and states() == [:proven]
  })
}
