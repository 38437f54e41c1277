import ./history { State }

// Returns a snapshot whose releases have these states, and are all on the disk.
fn snapshot_with(states: [State], live: Number?) -> Snapshot {
  var history = History.new(), on_disk = Set<Int>()
  for state in states {
    number = history.next_number()
    history.add_prepared(number, "build", Moment.epoch())
    on_disk.add(number)
    if state is :tried | :proven { history.mark_tried(number) }
    if state is :proven { history.mark_proven(number) }
    if state is :rejected { history.reject(number, "a check failed") }
  }

  Snapshot { history, on_disk, live, has_link: live is not none }
}

test "rollback skips every release that isn't proven" {
  skipped = each(State.prepared, State.tried, State.rejected)
  expect snapshot_with([:proven, :proven, skipped, :proven], 4).rollback_target() == 2
}

test "rollback skips a release whose folder is gone" {
  var snapshot = snapshot_with([:proven, :proven, :proven], 3)
  _ = snapshot.on_disk.swap_remove(2)
  expect snapshot.rollback_target() == 1
}

test "there's no rollback target until a second release is live" {
  expect snapshot_with([], none).rollback_target() is none
  expect snapshot_with([:rejected, :proven], 2).rollback_target() is none
}

test "a link that was moved to an older release leaves the newest proven one as the target" {
  expect snapshot_with([:proven, :proven, :proven], 1).rollback_target() == 3
}

test "going back ends at the rollback target, however often it's repeated" {
  expect snapshot_with([:proven, :proven, :rejected], each(3, 2)).way_back() == 2
}

test "the repair follows from where the link is" {
  expect snapshot_with([:proven, :tried], 2).next_repair() == :finish_trial(2)
  expect snapshot_with([:proven, :tried], 1).next_repair() == :abandon_trial(2)
  expect snapshot_with([:proven, :prepared], 1).next_repair() == :reject(2)
  expect snapshot_with([:tried], none).next_repair() == :reject(1)
  expect snapshot_with([:proven], none).next_repair() == :go_back
}

test "a link that was moved by hand is left alone" {
  expect snapshot_with([:proven, :proven, :rejected], each(1, 3)).next_repair() is none
}

fn keeping(keep: Int) -> Retention {
  Retention { keep, max_age_days: none, now: Moment.epoch() + 10_000 * 24h }
}

test "only proven releases count toward those that are kept" {
  snapshot = snapshot_with([:proven, :proven, :rejected, :proven, :proven, :rejected, :rejected], 5)
  expect snapshot.surplus(keeping(3)) == [1, 3, 6]
  expect snapshot.surplus(keeping(1)) == [1, 2, 3, 6]
}

test "a live release is kept even if it's old or rejected" {
  expect snapshot_with([:proven, :rejected, :proven, :proven], 2).surplus(keeping(1)) == [1, 3]
}

test "a release expires only once more than its days have passed" {
  snapshot = snapshot_with([:proven, :proven, :proven, :tried, :prepared, :rejected], 3)
  age = each(-1000h, 0s, 48h, 48h + 1us, 1000h)
  surplus = snapshot.surplus(Retention { keep: 5, max_age_days: 2, now: Moment.epoch() + age })
  if age > 48h { expect surplus == [1, 6] } else { expect surplus.is_empty() }
}

test "a huge age limit expires nothing" {
  retention = Retention { ..keeping(5), max_age_days: each(106_751_992, 1 << 51, Int.max_value()) }
  expect snapshot_with([:proven, :proven, :proven], 3).surplus(retention).is_empty()
}
