// Describes a site for a person to read.
import printf
import ./history { Number, Release }
import ./plan { Forecast }
import ./snapshot { Snapshot }

pub fn describe(snapshot: Snapshot, is_busy: Bool) -> Text {
  var text = describe_link(snapshot)
  if is_busy {
    text.add("another run is changing this site\n")
  } else if snapshot.next_repair() is some(repair) {
    text.add("needs recovery: {repair}\n")
  }

  if not snapshot.history.releases.is_empty() { text.add("\n") }

  width = "{snapshot.history.releases.size}".size
  for release in reverse snapshot.history.releases {
    text.add("{"{release.number}".pad_start(width)}  {describe_release(snapshot, release)}\n")
  }

  text
}

pub fn describe_forecast(forecast: Forecast) -> Text {
  lines = forecast.rejections.map(number => "reject: {number}\n")
  lines.join("") + describe_link(forecast.afterward)
}

fn describe_link(snapshot: Snapshot) -> Text {
  "live: {number_or_none(snapshot.live)}\nrollback target: {number_or_none(snapshot.rollback_target())}\n"
}

fn number_or_none(number: Number?) -> Text { number.map(known => "{known}") else "none" }

fn describe_release(snapshot: Snapshot, release: Release) -> Text {
  (to_the_second, _) = "{release.prepared_at}".cut('.')
  var line = "{release.state.name.pad_end(8)}  {to_the_second}Z  {release.source}"
  if release.rejection is some(reason) { line.add("  ({reason})") }
  if not snapshot.on_disk.has(release.number) { line.add("  [removed]") }
  printf.replace_control_chars(line)
}
