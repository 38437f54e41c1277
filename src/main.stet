// flip SITE COMMAND
import cli
import io
import ./site
import ./status

// Deploys to a site by flipping its link `current` between release folders.
data Options { site: cli.File, action: Action }

type Action =
  | status  // show the live release, its rollback target and the history

Options is cli.Cli { site as "SITE", action as "COMMAND" }

fn run(path: Path, action: Action) {
  match action {
    :status => io.write_stdout(status.describe(site.read_snapshot(path)))
  }
}

fn main() -> u8 {
  options = cli.read<Options>("flip") catch e { return cli.report(e) }
  run(options.site.path(), options.action) catch e { return io.report(2, "flip: {e}") }
  0
}
