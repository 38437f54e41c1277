// The team's settings for a site, from its flip.json.
import error
import io
import json { Json }

pub type SharedPath = Text
  where is_plain_path(it), "has to be a path inside the release, such as public/uploads"

// The shell would take a blank line for a check that passed.
pub type Check = Text where not it.is_blank() and not it.has(0), "has to be a shell command"

pub type Positive = Int where it >= 1

pub data Config {
  shared: List<SharedPath> = [],
  checks_before: List<Check> = [],
  checks_after: List<Check> = [],
  check_timeout_seconds: Positive? = none,
  keep: Positive = 5,  // How many proven releases pruning leaves.
  max_age_days: Positive? = none,
} where not has_overlap(shared), "one shared path can't repeat another, or be inside it"

pub Config is Json

pub fn Config.check_timeout(self) -> Duration {
  @check_timeout_seconds.map(seconds => Duration.from_seconds(seconds)) else forever
}

fn is_plain_path(path: Str) -> Bool {
  not path.has(0) and path.split('/').all(name => name is not "" | "." | "..")
}

fn has_overlap(paths: [SharedPath]) -> Bool {
  paths.any(outer => paths.count(inner => "{inner}/".starts_with("{outer}/")) > 1)
}

// An unknown name is refused, since a misspelled one would silently leave something out.
fn parse(text: [u8]) -> Config { json.decode_strict<Config>(text) }

// The file has to be there, so that a mistyped folder is never taken for a site.
pub fn load(site_path: Path) -> Config {
  path: Path = "{site_path}/flip.json"
  parse(io.read(path)) catch json.Error(e) { fail error.other("{path}: {e}") }
}

test "a shared path stays inside the release" {
  expect parse(`{"shared": ["public/uploads", "public/uploads2", ".env"]}`).shared.size == 3
  path = each("", "/etc", "..", "a/../..", "a/", "a//b", "./a", `a\u0000`)
  expect parse("\{\"shared\": [\"{path}\"]}") fails json.Error { .. }
}

test "shared paths don't overlap" {
  expect parse(each(`{"shared": ["a", "a"]}`, `{"shared": ["a/b", "a"]}`)) fails json.Error { .. }
}

test "a misspelled setting is refused" { expect parse(`{"share": []}`) fails json.Error { .. } }

test "the age limit is a whole number of 1 or more" {
  expect parse("\{}").max_age_days is none and parse(`{"max_age_days": 1}`).max_age_days == 1
  value = each("0", "-1", "1.5", `"7"`, "true")
  expect parse("\{\"max_age_days\": {value}}") fails json.Error { .. }
}

test "a blank check is refused" {
  expect parse(`{"checks_after": [" "]}`) fails json.Error { .. }
}
