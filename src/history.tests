fn two_prepared() -> History {
  var history = History.new()
  for source in ["one", "two"] {
    history.add_prepared(history.next_number(), source, Moment.epoch())
  }

  history
}

test "a release is prepared, tried and then proven" {
  var history = two_prepared()
  history.mark_tried(2)
  expect history.state_of(2) == :tried
  history.mark_proven(2)
  expect history.releases.map(release => release.state) == [:prepared, :proven]
  expect history.state_of(3) is none and history.next_number() == 3
}

test "a release keeps the reason that it was first rejected for" {
  var history = two_prepared()
  history.reject(1, "a check failed")
  history.reject(1, "rolled back")
  expect history.releases[0].rejection == "a check failed"
}

test "a saved history whose numbers have a gap isn't read" {
  saved = json.encode(two_prepared())
  expect json.try_decode<History>(saved) == two_prepared()
  expect json.try_decode<History>(saved.replace(`"number":2`, `"number":3`)) is none
}
