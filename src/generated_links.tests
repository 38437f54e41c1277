// Generated links between a few folders of a fake disk, for reach.tests and prune.tests.
import file_details
import io
import system

// A link's folders are positions in the list that a test passes to `lay_out`.
const place_count = 6
pub type Place = Int where 0 <= it < place_count

// What a link's target has after its folder. A link is called first or second.
pub table Ending | path: Str          | goes_up: Bool {
  folder         | ""                 | false
  file           | "/cat.png"         | false
  first          | "/first"           | false
  second         | "/second"          | false
  parent         | "/.."              | true
  roundabout     | "/first/../second" | true
}

pub data Link { place: Place, is_first: Bool, leads_to: Place, ending: Ending, is_absolute: Bool }

// The places are below `top`, which is an absolute path.
pub fn lay_out(links: [Link], top: Str, places: [Str; place_count]) {
  for made in links {
    place = places[made.place]
    to_top = if made.is_absolute { "{top}/" } else { "../".repeat(place.count("/") + 1) }
    at = "{top}/{place}/{if made.is_first { "first" } else { "second" }}"
    link(at, "{to_top}{places[made.leads_to]}{made.ending.path}")
  }
}

// Replaces any file or link at `at`.
pub fn link(at: Str, target: Str) {
  io.remove(system.any_path(at))
  file_details.make_symlink(system.any_path(target), system.any_path(at))
}
