// Writes through a shared path between generated commands and hand edits.
import io
import system
import server/scenarios { main_host, write_file }
import ./helpers { deploy, make_link, remove_tree, roll_back, set_keep, with_site }

with scenarios

// A check, the application or a person may do any of these to the live release.
type Edit = remove_link | link_to_own_folder | link_parent_to_own_folder

type Step = deploy | rollback | change(Edit)
type Steps = List<Step> where it.size <= 6

fn change_live_release(change: Edit) {
  for folder in ["public", "own/more"] {
    main_host().run_function(() => io.make_folders(system.any_path("site/current/{folder}")))
  }

  match change {
    :remove_link => remove_tree("site/current/public/uploads")
    :link_to_own_folder => make_link("../own/more", "site/current/public/uploads")
    :link_parent_to_own_folder => make_link("own", "site/current/public")
  }
}

// Saves a file as the application would, and returns where it really is.
fn upload(name: Str) -> Text {
  main_host().run_function(() => {
    io.make_folders(system.any_path("site/current/public/uploads"))
    path = system.any_path("site/current/public/uploads/{name}")
    io.save(path, name)
    io.real_path(path)
  })
}

fn exists(path: Str) -> Bool {
  main_host().run_function(() => io.exists(system.any_path(path)))
}

test "no command removes what was saved through a shared path" (
  is_shared_late: Bool,
  steps: Steps,
) {
  set_time_limit(120s)
  with_site(() => {
    if is_shared_late { write_file("site/flip.json", "\{}") }
    expect deploy("first") == 0
    set_keep(1)
    var uploads = List<Text>()
    for index, step in steps + [:deploy, :deploy] {
      match step {
        :deploy => expect deploy("{index}") == 0
        :rollback => _ = roll_back()
        :change(change) => {
          change_live_release(change)
          uploads.retain(path => exists(path))  // The edit itself may have removed some.
        }
      }

      expect uploads.filter(path => not exists(path)) == []
      uploads.push(upload("{index}.png"))
    }
  })
}
