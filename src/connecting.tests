// Runs whole commands on releases whose shared paths are cut, or have to be connected. Tests that
// call shared_paths.stet directly belong in shared_paths.tests.
import file_details
import server/scenarios { HostProcess, kill, main_host, run_command, start_command, write_file }
import ./helpers {
  build, checks_run, deploy, describe_folder, fail_next, kill_during, live_version, make_folder,
  make_link, names_in, read_through, remove_tree, roll_back, set_keep, start_until_check, states,
  with_releases, with_site,
}

with scenarios

test "a release whose shared path is cut before the flip never goes live" {
  with_site(() => {
    build("one")
    process = start_until_check("unit", "site deploy build")
    remove_tree("site/releases/1/public/uploads")
    make_folder("site/releases/1/public/uploads")
    expect process.wait_for_exit(1m) == 1 and process.stderr().contains("public/uploads")
    expect states() == [:rejected] and checks_run() == ["lint 1", "unit 1"]
    expect not names_in("site").has("current")
  })
}

test "a release whose shared path is cut after the flip is replaced by the last proven one" {
  with_releases(1, () => {
    process = start_until_check("smoke", "site deploy build")
    remove_tree("site/releases/2/public/uploads")
    expect process.wait_for_exit(1m) == 1 and process.stderr().contains("public/uploads")
    expect states() == [:proven, :rejected] and checks_run().last() == "smoke 1"
    expect read_through("site/current/public/uploads/cat.png") == "cat"
  })
}

test "a rollback connects a release that's older than the setting" {
  with_site(() => {
    write_file("site/flip.json", "\{}")
    expect deploy("one") == 0
    set_keep(5)
    expect deploy("two") == 0 and roll_back() == 0
    expect read_through("site/current/public/uploads/cat.png") == "cat"
  })
}

test "a rollback says so if the shared folder has gone, and doesn't make it" {
  with_releases(2, () => {
    remove_tree("site/shared/public/uploads")
    result = run_command("site rollback")
    expect result.exit_code == 3 and result.stderr.contains("public/uploads")
    expect live_version() == "1" and states() == [:proven, :rejected]
    expect names_in("site/shared/public") == []
  })
}

test "a rollback keeps the release's own files at its shared paths, and names each one" {
  with_site(() => {
    write_file("site/flip.json", "\{}")
    for name in [".env", "secrets"] {
      write_file("build/{name}", "old")
      write_file("site/shared/{name}", "new")
    }

    expect deploy("one") == 0
    write_file("site/flip.json", `{"shared": [".env", "public/uploads", "secrets"]}`)
    expect deploy("two") == 0 and read_through("site/current/.env") == "new"

    result = run_command("site rollback")
    expect result.exit_code == 3 and states() == [:proven, :rejected]
    expect read_through("site/current/public/uploads/cat.png") == "cat"
    for name in [".env", "secrets"] {
      expect result.stderr.contains(name) and read_through("site/current/{name}") == "old"
    }
  })
}

test "a path that can't be connected doesn't stop a rollback" {
  with_releases(3, () => {
    remove_tree("site/releases/2/public/uploads")
    main_host().run_function(() => file_details.chmod("site/releases/2/public", 0o555))
    expect roll_back() == 3 and live_version() == "2"
    expect states() == [:proven, :proven, :rejected]
  })
}

test "on the way back, a path is connected before the checks and tested after them" {
  with_releases(2, () => {
    remove_tree("site/releases/1/public/uploads")
    process = start_until_check("smoke", "site rollback", exit_code: each(0, 1))
    expect read_through("site/current/public/uploads/cat.png") == "cat"
    remove_tree("site/releases/1/public/uploads")
    expect process.wait_for_exit(1m) == 3 and process.stderr().contains("public/uploads")
  })
}

test "a deploy goes on after a recovery that leaves a path unconnected" {
  with_releases(2, () => {
    make_link("../lib", "site/releases/1/public/uploads")
    kill_during("smoke", "site rollback")
    expect deploy("3") == 0 and states() == [:proven, :rejected, :proven]
  })
}

// The rest crosses what may be at a shared path with each way for a release to become live.

type Standing = connected | vacant | cut

table Layout             | standing: Standing {
  as_deployed            | :connected
  absolute_link          | :connected
  parent_links_to_shared | :connected
  shared_links_here      | :connected
  nothing                | :vacant
  no_parent              | :vacant
  empty_folder           | :vacant
  empty_file             | :cut
  hidden_file            | :cut
  folder_in_folder       | :cut
  dangling_link          | :cut
  link_to_itself         | :cut
  link_to_empty_folder   | :cut
  link_to_other_shared   | :cut
  parent_is_file         | :cut
  parent_links_out       | :cut
  parent_links_to_empty  | :cut
  shared_is_gone         | :cut
}

fn arrange(layout: Layout, number: Int) {
  parent = "site/releases/{number}/public"
  path = "{parent}/uploads"
  if layout is not :as_deployed | :shared_is_gone { remove_tree(path) }
  make_folder("outside/public/uploads")
  match layout {
    :as_deployed | :nothing => {}
    :absolute_link => make_link("/here/site/shared/public/uploads", path)
    :parent_links_to_shared => make_link("../../shared/public", parent)
    :shared_links_here => {
      make_folder(path)
      make_link("/here/{path}", "site/shared/public/uploads")
    }
    :no_parent => remove_tree(parent)
    :empty_folder => make_folder(path)
    :empty_file => write_file(path, "")
    :hidden_file => write_file("{path}/.keep", "")
    :folder_in_folder => make_folder("{path}/2027")
    :dangling_link => make_link("nowhere", path)
    :link_to_itself => make_link("uploads", path)
    :link_to_empty_folder => make_link("/here/outside/public/uploads", path)
    :link_to_other_shared => make_link("/here/site/shared/public", path)
    :parent_is_file => {
      remove_tree(parent)
      write_file(parent, "")
    }
    :parent_links_out => make_link("/here/outside", parent)
    :parent_links_to_empty => make_link("/here/outside/public", parent)
    :shared_is_gone => remove_tree("site/shared/public/uploads")
  }
}

fn shows_shared_files() -> Bool {
  kept = describe_folder("site/shared/public/uploads")
  not kept.is_empty() and describe_folder("site/current/public/uploads") == kept
}

type Stage = before_flip | after_flip | after_kill

test "a release is proven exactly if it shows the shared files" {
  layout = each(Layout.all)
  stage = each(Stage.all)
  with_releases(1, () => {
    check = if stage == :before_flip { "unit" } else { "smoke" }
    var process = start_until_check(check, "site deploy build")
    arrange(layout, 2)
    if stage == :after_kill {
      kill()
      process = start_command("site recover")
    }

    exit_code = process.wait_for_exit(1m)
    if layout.standing == :connected {
      expect exit_code == 0 and states() == [:proven, :proven] and shows_shared_files()
      return
    }

    expect states() == [:proven, :rejected] and live_version() == "1"
    expect run_command("site status").stdout.contains("public/uploads")
    expect checks_run().has("smoke 2") == (stage != :before_flip)
    expect exit_code == if layout == :shared_is_gone and stage != :before_flip { 3 } else { 1 }
  })
}

table Cause       | command: Str   | exit_code: Int {
  rollback        | "rollback"     | 0
  failed_trial    | "deploy build" | 1
  killed_trial    | "recover"      | 1
  killed_rollback | "prune"        | 0
  abandoned_trial | "recover"      | 0
  lost_link       | "recover"      | 0
}

// On a site with one release, runs a command that goes back to it, and calls `first` before it gets
// that far.
fn go_back(cause: Cause, first: fn()) -> HostProcess {
  match cause {
    :rollback => expect deploy("2") == 0
    :failed_trial => {
      process = start_until_check("smoke", "site {cause.command}", exit_code: 1)
      first()
      return process
    }
    :killed_trial | :abandoned_trial => {
      kill_during("smoke", "site deploy build")
      if cause == :killed_trial {
        fail_next("smoke")
      } else {
        make_link("releases/1", "site/current")
      }
    }
    :killed_rollback => {
      expect deploy("2") == 0
      kill_during("smoke", "site rollback")
    }
    :lost_link => remove_tree("site/current")
  }

  first()
  start_command("site {cause.command}")
}

test "going back shows the shared files or says why not, and only fills a vacant path" {
  layout = each(Layout.all)
  cause = each(Cause.all)
  with_releases(1, () => {
    var outside = (List<Text>(), List<Text>()), release = List<Text>()
    process = go_back(cause, () => {
      arrange(layout, 1)
      outside = (describe_folder("outside"), describe_folder("site/shared"))
      release = describe_folder("site/releases/1")
    })

    exit_code = process.wait_for_exit(1m)
    expect live_version() == "1" and states()[0] == :proven and checks_run().last() == "smoke 1"
    expect (describe_folder("outside"), describe_folder("site/shared")) == outside
    if layout.standing != :vacant { expect describe_folder("site/releases/1") == release }

    expect shows_shared_files() == (layout.standing != :cut)
    expect exit_code == if layout.standing == :cut { 3 } else { cause.exit_code }
    expect process.stderr().contains("public/uploads") == (layout.standing == :cut)
  })
}
