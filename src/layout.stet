// The folder that a team deploys to:
//
//     flip.json           the team's settings
//     current -> releases/7
//     releases/7/         a complete release
//     shared/             what releases link to, such as uploads
//     .flip/history.json
//     .flip/incoming/     the release that's being copied
//     .flip/next          the link that's about to replace current
//     .flip/trash-3/      a release that's being removed
import ./history { Number }

pub const link_name = "current"
pub const releases_folder = "releases"
pub const history_file = ".flip/history.json"
pub const incoming_folder = ".flip/incoming"
pub const trash_prefix = ".flip/trash-"
pub const old_trash_folder = ".flip/trash"  // An earlier version may have left this.

// Returns where a release is, from the site's top.
pub fn release_folder(number: Number) -> Text { "{releases_folder}/{number}" }

// The same place as a Path. It spells the folder out, since a Text in a Path is taken for data,
// which can only fill one name and has its own rules for links.
pub fn release_path(site_path: Path, number: Number) -> Path { "{site_path}/releases/{number}" }
