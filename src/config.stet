// The team's settings for a site, from its flip.json.
import error
import io
import json { Json }

pub type SharedPath = Text
  where is_plain_path(it), "has to be a path inside the release, such as public/uploads"

pub data Config { shared: List<SharedPath> = [] }
  where not has_overlap(shared), "one shared path can't repeat another, or be inside it"

pub Config is Json

fn is_plain_path(path: Str) -> Bool {
  not path.has(0) and path.split('/').all(name => name is not "" | "." | "..")
}

fn has_overlap(paths: [SharedPath]) -> Bool {
  paths.any(outer => paths.count(inner => "{inner}/".starts_with("{outer}/")) > 1)
}

// An unknown name is refused, since a misspelled one would silently leave something out.
fn parse(text: [u8]) -> Config { json.decode_strict<Config>(text) }

// The file has to be there, so that a mistyped folder is never taken for a site.
pub fn load(site: Path) -> Config {
  path: Path = "{site}/flip.json"
  parse(io.read(path)) catch json.Error(e) { fail error.other("{path}: {e}") }
}

test "a shared path stays inside the release" {
  expect parse(`{"shared": ["public/uploads", "public/uploads2", ".env"]}`).shared.size == 3
  path = each("", "/etc", "..", "a/../..", "a/", "a//b", "./a", `a\u0000`)
  expect parse("\{\"shared\": [\"{path}\"]}") fails json.Error { .. }
}

test "shared paths don't overlap" {
  expect parse(each(`{"shared": ["a", "a"]}`, `{"shared": ["a/b", "a"]}`)) fails json.Error { .. }
}

test "a misspelled setting is refused" { expect parse(`{"share": []}`) fails json.Error { .. } }
