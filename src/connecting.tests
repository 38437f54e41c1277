import file_details
import server/scenarios { main_host, run_command, write_file }
import ./helpers {
  build, checks_run, deploy, kill_during, live_version, make_folder, make_link, names_in,
  read_through, remove_tree, roll_back, set_keep, start_until_check, states, with_releases,
  with_site,
}

with scenarios

test "a release whose shared path is cut before the flip never goes live" {
  with_site(() => {
    build("one")
    process = start_until_check("unit", "site deploy build")
    remove_tree("site/releases/1/public/uploads")
    make_folder("site/releases/1/public/uploads")
    expect process.wait_for_exit(1m) == 1 and process.stderr().contains("public/uploads")
    expect states() == [:rejected] and checks_run() == ["lint 1", "unit 1"]
    expect not names_in("site").has("current")
  })
}

test "a release whose shared path is cut after the flip is replaced by the last proven one" {
  with_releases(1, () => {
    process = start_until_check("smoke", "site deploy build")
    remove_tree("site/releases/2/public/uploads")
    expect process.wait_for_exit(1m) == 1 and process.stderr().contains("public/uploads")
    expect states() == [:proven, :rejected] and checks_run().last() == "smoke 1"
    expect read_through("site/current/public/uploads/cat.png") == "cat"
  })
}

test "a rollback connects a release that's older than the setting" {
  with_site(() => {
    write_file("site/flip.json", "\{}")
    expect deploy("one") == 0
    set_keep(5)
    expect deploy("two") == 0 and roll_back() == 0
    expect read_through("site/current/public/uploads/cat.png") == "cat"
  })
}

test "a rollback says so if the shared folder has gone, and doesn't make it" {
  with_releases(2, () => {
    remove_tree("site/shared/public/uploads")
    result = run_command("site rollback")
    expect result.exit_code == 3 and result.stderr.contains("public/uploads")
    expect live_version() == "1" and states() == [:proven, :rejected]
    expect names_in("site/shared/public") == []
  })
}

test "a rollback keeps the release's own files at its shared paths, and names each one" {
  with_site(() => {
    write_file("site/flip.json", "\{}")
    for name in [".env", "secrets"] {
      write_file("build/{name}", "old")
      write_file("site/shared/{name}", "new")
    }

    expect deploy("one") == 0
    write_file("site/flip.json", `{"shared": [".env", "public/uploads", "secrets"]}`)
    expect deploy("two") == 0 and read_through("site/current/.env") == "new"

    result = run_command("site rollback")
    expect result.exit_code == 3 and states() == [:proven, :rejected]
    expect read_through("site/current/public/uploads/cat.png") == "cat"
    for name in [".env", "secrets"] {
      expect result.stderr.contains(name) and read_through("site/current/{name}") == "old"
    }
  })
}

test "a path that can't be connected doesn't stop a rollback" {
  with_releases(3, () => {
    remove_tree("site/releases/2/public/uploads")
    main_host().run_function(() => file_details.chmod("site/releases/2/public", 0o555))
    expect roll_back() == 3 and live_version() == "2"
    expect states() == [:proven, :proven, :rejected]
  })
}

test "on the way back, a path is connected before the checks and tested after them" {
  with_releases(2, () => {
    remove_tree("site/releases/1/public/uploads")
    process = start_until_check("smoke", "site rollback", exit_code: each(0, 1))
    expect read_through("site/current/public/uploads/cat.png") == "cat"
    remove_tree("site/releases/1/public/uploads")
    expect process.wait_for_exit(1m) == 3 and process.stderr().contains("public/uploads")
  })
}

test "a deploy goes on after a recovery that leaves a path unconnected" {
  with_releases(2, () => {
    make_link("../lib", "site/releases/1/public/uploads")
    kill_during("smoke", "site rollback")
    expect deploy("3") == 0 and states() == [:proven, :rejected, :proven]
  })
}
