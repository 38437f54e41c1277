// Removes old releases.
import error
import ./history { Number }
import ./output { say }
import ./reach { Reach }
import ./site { Site }
import ./snapshot { Retention, Snapshot, is_older_than }

pub fn prune(site: Site) {
  // A release that would stay without `max_age_days` only goes if the clock says it has expired.
  claim before Site.discard(_, number) {
    last Site.snapshot returned seen
      and last Clock.now returned now
      and seen.history.releases.get(number - 1) is some(release)
      and (is_superseded(seen, release, site.config.keep)
        or is_older_than(release, site.config.max_age_days, now))
  }

  // It doesn't write the history, so no release's state or reason changes.
  claim never uses files except [files.read, Site.discard, Site.empty_trash]

  config = site.config
  retention = Retention { keep: config.keep, max_age_days: config.max_age_days, now: Clock.now() }
  snapshot = site.snapshot()
  surplus = snapshot.surplus(retention)
  var stuck_count = 0
  if not surplus.is_empty() {
    reach = site.find_reach(snapshot.in_use(retention))

    // The lowest numbers go first, so removing one never changes how `keep` counts for the rest.
    for number in surplus {
      // One that can't be removed mustn't make all the later ones pile up.
      prune_release(site, retention, reach, number) catch e {
        say("can't prune release {number}: {e}")
        stuck_count += 1
      }
    }
  }

  site.empty_trash()
  if stuck_count > 0 { fail error.other("some releases couldn't be pruned") }
}

fn prune_release(site: Site, retention: Retention, reach: Reach, number: Number) {
  if site.is_reached(reach, number) {
    return say("keeping release {number}, since a shared path or a release in use reaches it")
  }

  if site.find_unshared(number) is some(path) {
    return say("keeping release {number}, since it has files at {path} that aren't in shared/")
  }

  // The search may have been slow, and a person can move the link without the lock.
  snapshot = site.snapshot()
  if not snapshot.is_surplus(number, retention) { return }
  site.discard(number)
  if retention.has_expired(snapshot.history.releases[number - 1]) {
    say("pruned release {number}, which had expired")
  } else {
    say("pruned release {number}")
  }
}

spec fn is_superseded(seen: Snapshot, release: history.Release, keep: Int) -> Bool {
  releases = seen.history.releases
  newer_proven_count = releases.count(
    other => other.number > release.number
      and other.state == :proven
      and seen.on_disk.has(other.number)
  )

  (release.state == :proven and newer_proven_count >= keep)
    or (release.state == :rejected and release.number < releases.size)
}
