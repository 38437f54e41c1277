# flip

A deploy command for Linux. It copies a built folder to a new release, connects shared paths such as
uploads, runs your checks, flips the link `current`, and checks again. If that fails, it goes back
to the newest proven release.

Build it with `stet release -o out/flip`, and put `out` on your PATH.

## Using it
A site is a folder with a `flip.json`. Point your web server at its `current`.

```sh
mkdir -p site/shared/public/uploads build
cat > site/flip.json <<'END'
{
  "shared": ["public/uploads"],
  "checks_before": ["test -s index.html"],
  "checks_after": ["grep -q Hello \"$FLIP_SITE/current/index.html\""],
  "check_timeout_seconds": 300,
  "keep": 5
}
END

echo 'Hello' > build/index.html;       flip site deploy build  # Release 1 is proven.
echo 'Oops' > build/index.html;        flip site deploy build  # 2 is rejected, and 1 is live again.
echo 'Hello again' > build/index.html; flip site deploy build  # 3 is proven.
flip site rollback                                             # 3 is rejected, and 1 is live.
flip site status
```

| Command | What it does |
|-|-|
| `deploy BUILD` | Copies the build (*prepared*), runs `checks_before` (*tried*), flips, and runs `checks_after` (*proven*). A failed check makes it *rejected*. If it succeeds, it prunes. |
| `rollback` | Rejects the live release, flips to the newest proven one, and runs `checks_after` there. |
| `recover` | After a kill, finishes the trial or goes back. `deploy`, `rollback` and `prune` recover by themselves. |
| `prune` | Removes old releases. It keeps the live one, its rollback target, the newest `keep` proven ones, the latest one, and any that a link in `shared/` leads into or through. |
| `status` | Shows the live release, its rollback target and the history. It changes nothing. |

| Setting | Default | Meaning |
|-|-|-|
| `shared` | none | Files or folders that each release gets as a link into `shared/`, in place of whatever the build has there. Each must already exist in `shared/`, and may be a link to another disk. |
| `checks_before`, `checks_after` | none | Lines for `/bin/sh`. They run in order in the release's folder, with `FLIP_SITE` (an absolute path) and `FLIP_RELEASE` (its number) set. `checks_after` run after every flip, even one that goes back, so a restart belongs there. They have to be safe to repeat. |
| `check_timeout_seconds` | no limit | A check that takes longer is killed with all that it started, and has failed. |
| `keep` | 5 | How many proven releases pruning leaves. |

| Exit code | Meaning |
|-|-|
| 0 | It's done. |
| 1 | The release on trial was rejected, and isn't live. |
| 2 | The command was refused, or a file operation failed. `status` says whether the site needs recovery. |
| 3 | The live release failed its checks: either the one that it went back to, or one with no proven release behind it. |

NOTES.md has the finer rules.

## What's proved, and what's tested
Proved, for any history and any results from the disk and the checks:
- The rollback target is the newest release that's proven, on the disk and not live.
- The link is only flipped to a release whose `checks_before` have just passed, to the rollback
  target, or to the proven release that it already names.
- A release is marked tried, or proven, only when each of its checks for that step has just exited
  with 0.
- No change to the history forgets a release, skips its trial or undoes a rejection.
- Recovery sees work to do whenever a release is undecided, going back is unfinished, or the link is
  missing and could be restored. It never picks a proven release to reject as interrupted.
- Pruning never discards the live release or its rollback target, as read just beforehand, or a
  release that the search of `shared/` reported.

Only tested: reading the link, the folders and the history; the search of `shared/`; the file
operations that copy, flip and remove; running the shell; that the repairs do their job; and that
runs exclude each other. That the link always names a complete release is tested on a simulated
disk, with a kill, a power cut or a disk error at each file operation, and by killing the real
program. The search compares folders by inode, to notice a bind mount, but no test makes one.

Checked at run time: the settings, the numbering in a saved history, and that a release is in the
right state for each change to it.
