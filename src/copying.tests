import sim
import server/scenarios { CommandResult, main_host, run_command, wait, write_file }
import ./helpers { build, read_through, states, with_releases, with_site }

with scenarios

// Returns the mode that a release has for a file or folder that was built with this one.
fn deployed_mode(name: Str, built_mode: Int) -> Int {
  build("one")
  main_host().run_function(() => file_details.chmod(system.any_path("build/{name}"), built_mode))
  expect run_command("site deploy build").exit_code == 0
  main_host().run_function(() => {
    deployed = file_details.metadata(system.any_path("site/current/{name}"), false)
    (deployed else panic("it was deployed")).mode
  })
}

test "set-id and sticky bits are dropped" {
  with_site(() => {
    expect deployed_mode(each("app", "lib"), each(0o4751, 0o2751, 0o1751)) == 0o751
  })
}

test "the owner gets every right to a folder, but a file stays read-only" {
  with_site(() => {
    (name, mode) = each(("lib", 0o755), ("app", 0o555))
    expect deployed_mode(name, 0o555) == mode
  })
}

// Rewrites a file of the build just before this file operation of a deploy.
fn deploy_beside_rewrite(operation: Int, was: Str, now: Str) -> CommandResult {
  write_file("build/bundle", was)
  sim.pause_at_file_operation(
    operation,
    1m,
    () => run_command("site deploy build"),
    _ => {
      wait(1s)
      main_host().run_function(() => io.open_to_write("build/bundle").write_at(0, now))
    },
  ).0
}

test "a file that changes while it's read stops the deploy, and is never deployed half changed" {
  with_releases(1, () => {
    was = "a".repeat(300_000)  // This takes more than one read.
    now = "b".repeat(was.size)
    var refusal_count = 0, operation = 0
    while read_through("site/current/bundle") != was {  // Until the rewrite comes after the copy.
      operation += 1
      had = states()
      result = deploy_beside_rewrite(operation, was, now)
      if result.exit_code == 0 {
        is_whole = read_through("site/current/bundle") is some(copied) and [was, now].has(copied)
        expect is_whole
      } else {
        expect result.exit_code == 2 and result.stderr.contains("changed") and states() == had
        refusal_count += 1
      }
    }

    expect refusal_count > 0
  })
}
