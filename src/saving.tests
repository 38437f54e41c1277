// The application saves a shared file, by renaming a new one over it, while a command runs.
import file_details
import io
import sim
import system
import server/scenarios { main_host, run_command, write_file }
import ./helpers {
  build, deploy, make_link, read_through, remove_tree, start_until_check, states, with_site,
}

with scenarios

fn save(path: Str) {
  main_host().run_function(() => io.save(system.any_path(path), "saved"))
}

test "a deploy succeeds whenever a shared file is saved" {
  with_site(() => {
    write_file("site/flip.json", `{"shared": ["state.json"]}`)
    write_file("site/shared/state.json", "old")
    build("one")
    operation = each(1..=300)
    (deployed, saved) = sim.pause_at_file_operation(
      operation,
      1m,
      () => run_command("site deploy build"),
      _ => save("site/shared/state.json"),
    )
    if operation == 300 { expect saved is none }  // So no operation was left out.
    expect deployed.exit_code == 0 and states() == [:proven]
  })
}

const kept = "site/shared/config/state.json"

table Layout             | is_connected: Bool {
  as_deployed            | true
  absolute_link          | true
  parent_links_to_shared | true
  shared_links_out       | true
  both_link_out          | true
  link_becomes_file      | true
  link_is_swapped        | true
  parent_is_swapped      | true
  own_copy               | false
  link_to_neighbor       | false
  link_to_draft          | false  // It's the same file as the shared one becomes, but never at once.
}

// Returns the rename that saves the shared file, whose new version is ready.
fn arrange(layout: Layout, number: Int) -> (Text, Text) {
  own = "site/releases/{number}/config/state.json"
  for path in ["disk/state.json", "disk/v2/state.json", "site/shared/config/other.json"] {
    write_file(path, "old")
  }

  draft = "site/shared/new"
  write_file(draft, "saved")
  if layout is :shared_links_out | :both_link_out | :link_becomes_file | :link_is_swapped {
    make_link("/here/disk/state.json", kept)
  }

  match layout {
    :as_deployed | :shared_links_out | :link_becomes_file => {}
    :absolute_link => make_link("/here/{kept}", own)
    :parent_links_to_shared => make_link("../../shared/config", "site/releases/{number}/config")
    :both_link_out => make_link("../../../../disk/state.json", own)
    :link_is_swapped => make_link("/here/disk/v2/state.json", draft)
    :parent_is_swapped => {
      make_link("/here/disk", "site/shared/config")
      make_link("/here/disk/v2", draft)
    }
    :own_copy => {
      remove_tree(own)
      write_file(own, "old")
    }
    :link_to_neighbor => make_link("../../../shared/config/other.json", own)
    :link_to_draft => make_link("/here/{draft}", own)
  }

  match layout {
    :shared_links_out | :both_link_out => (draft, "disk/state.json")
    :parent_is_swapped => (draft, "site/shared/config")
    else => (draft, kept)
  }
}

fn with_shared_file(scene: fn()) {
  with_site(() => {
    write_file("site/flip.json", `{"shared": ["config/state.json"], "checks_after": ["smoke"]}`)
    write_file(kept, "old")
    expect deploy("one") == 0
    scene()
  })
}

test "whenever a shared file is saved, a path counts as connected exactly if it is" {
  set_time_limit(120s)
  layout = each(Layout.all)
  is_trial = each(true, false)
  operation = each(1..=70)
  with_shared_file(() => {
    if not is_trial { expect deploy("two") == 0 }
    process =
      start_until_check("smoke", if is_trial { "site deploy build" } else { "site rollback" })
    (from, to) = arrange(layout, if is_trial { 2 } else { 1 })
    (exit_code, _) = sim.pause_at_file_operation(
      operation,
      1m,
      () => process.wait_for_exit(1m),
      _ => {
        // So no operation before the verdict was left out.
        if operation == 70 { expect states()[1] != :tried and is_trial }
        main_host().run_function(() => io.rename(system.any_path(from), system.any_path(to)))
      },
    )

    expect exit_code == if layout.is_connected { 0 } else if is_trial { 1 } else { 3 }
    expect (states()[1] == :proven) == (is_trial and layout.is_connected)
    expect process.stderr().contains("connected") == not layout.is_connected
  })
}

test "a hard link is connected until the shared file is saved" {
  with_shared_file(() => {
    process = start_until_check("smoke", "site deploy build")
    own: Path = "site/releases/2/config/state.json"
    main_host().run_function(() => {
      io.remove(own)
      file_details.make_hard_link(system.any_path(kept), own)
    })

    is_saved = each(false, true)
    if is_saved { save(kept) }
    expect process.wait_for_exit(1m) == if is_saved { 1 } else { 0 }
    expect read_through("site/current/config/state.json") == read_through(kept)
  })
}
