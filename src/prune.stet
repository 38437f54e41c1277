// Removes old releases.
import error
import ./history { Number }
import ./output { say }
import ./reach { Reach }
import ./site { Site }
import ./snapshot { Retention }

pub fn prune(site: Site) {
  config = site.config
  retention = Retention { keep: config.keep, max_age_days: config.max_age_days, now: Clock.now() }
  snapshot = site.snapshot()
  surplus = snapshot.surplus(retention)
  var stuck_count = 0
  if not surplus.is_empty() {
    reach = site.find_reach(snapshot.in_use(retention))

    // The lowest numbers go first, so removing one never changes how `keep` counts for the rest.
    for number in surplus {
      // One that can't be removed mustn't make all the later ones pile up.
      prune_release(site, retention, reach, number) catch e {
        say("can't prune release {number}: {e}")
        stuck_count += 1
      }
    }
  }

  site.empty_trash()
  if stuck_count > 0 { fail error.other("some releases couldn't be pruned") }
}

fn prune_release(site: Site, retention: Retention, reach: Reach, number: Number) {
  if site.is_reached(reach, number) {
    return say("keeping release {number}, since a shared path or a release in use reaches it")
  }

  if site.find_unshared(number) is some(path) {
    return say("keeping release {number}, since it has files at {path} that aren't in shared/")
  }

  // The search may have been slow, and a person can move the link without the lock.
  snapshot = site.snapshot()
  if not snapshot.is_surplus(number, retention) { return }
  site.discard(number)
  if retention.has_expired(snapshot.history.releases[number - 1]) {
    say("pruned release {number}, which had expired")
  } else {
    say("pruned release {number}")
  }
}
