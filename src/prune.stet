// Removes old releases.
import error
import ./history { Number }
import ./output { say }
import ./reach { Reach }
import ./site { Site }

pub fn prune(site: Site) {
  snapshot = site.snapshot()
  surplus = snapshot.surplus(site.config.keep)
  var stuck_count = 0
  if not surplus.is_empty() {
    reach = site.find_reach(snapshot.in_use(site.config.keep))
    for number in surplus {
      // One that can't be removed mustn't make all the later ones pile up.
      prune_release(site, reach, number) catch e {
        say("can't prune release {number}: {e}")
        stuck_count += 1
      }
    }
  }

  site.empty_trash()
  if stuck_count > 0 { fail error.other("some releases couldn't be pruned") }
}

fn prune_release(site: Site, reach: Reach, number: Number) {
  if site.is_reached(reach, number) {
    return say("keeping release {number}, since a shared path or a release in use reaches it")
  }

  if site.find_unshared(number) is some(path) {
    return say("keeping release {number}, since it has files at {path} that aren't in shared/")
  }

  // The search may have been slow, and a person can move the link without the lock.
  if not site.snapshot().is_surplus(number, site.config.keep) { return }
  site.discard(number)
  say("pruned release {number}")
}
