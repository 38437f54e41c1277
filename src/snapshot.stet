// The history beside what's really on the disk, and the decisions that follow from the two.
import ./history { History, Number }

pub data Snapshot {
  history: History,
  on_disk: Set<Int>,  // The releases that have a folder. A folder is there whole or not at all.
  live: Number?,      // The release that the link names, unless the link or that folder is missing.
}

pub fn Snapshot.can_roll_back_to(self, number: Number) -> Bool {
  @history.state_of(number) == :proven and @on_disk.has(number) and @live != number
}

// Returns the newest proven release, apart from the live one and those that have been removed.
pub fn Snapshot.rollback_target(self) -> Number? {
  claim if result is some(target) {
    @history.state_of(target) == :proven and @on_disk.has(target) and @live != target
  }

  claim every release in @history.releases {
    if release.state == :proven and @on_disk.has(release.number) and @live != release.number {
      result is some(target) and target >= release.number
    }
  }

  @history.releases.last_where(release => @can_roll_back_to(release.number))?.number
}

// Returns where going back ends. A link that's on a proven release has arrived, so repeating this
// after a kill doesn't go back any further.
pub fn Snapshot.way_back(self) -> Number? {
  if @live is some(live) and @history.state_of(live) == :proven { live } else { @rollback_target() }
}
