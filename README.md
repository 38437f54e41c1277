# flip

flip is a deploy command for a small team whose application runs from a folder on a Linux machine.
You point your web server at one link, called `current`. Each deploy copies your built folder to a
new release, runs your checks, and flips that link to it in one step, so the link never names half a
release. Files such as uploads live outside the releases, and are shared by all of them.

flip remembers which releases passed their checks while they were live, and calls those *proven*.
If a new release fails, or you ask for a rollback, the site goes back to the newest proven one. If a
run is killed, the next one finishes its work or goes back.

## Getting started
Build the program in this folder, and put it on your PATH. The first build takes several minutes,
since it also runs the proofs and the tests.

```sh
stet release -o out/flip
export PATH="$PWD/out:$PATH"
```

The examples below follow on from each other. Run them in order, in an empty folder.

### Set up a site
A site is a folder with a `flip.json`. This one shares a folder of uploads between its releases. It
checks that a release has a page before the flip, and that the live page says Hello after it.

```sh
mkdir -p site/shared/public/uploads build
cat > site/flip.json <<'END'
{
  "shared": ["public/uploads"],
  "checks_before": ["test -s index.html"],
  "checks_after": ["grep -q Hello \"$FLIP_SITE/current/index.html\""],
  "check_timeout_seconds": 300,
  "keep": 5
}
END
```

### Deploy
Give `deploy` your built folder. After this, `site/current` leads to release 1.

```console
$ echo 'Hello' > build/index.html
$ flip site deploy build
flip: prepared release 1
flip: flipped to release 1
flip: release 1 is proven
```

A release that fails a check is *rejected*, and the site goes back by itself.

```console
$ echo 'Oops' > build/index.html
$ flip site deploy build
flip: prepared release 2
flip: flipped to release 2
flip: rejecting release 2: the check `grep -q Hello "$FLIP_SITE/current/index.html"` exited with 1 after the flip
flip: went back to release 1
```

### Roll back
If a release passes its checks but turns out to be bad, `rollback` rejects it and goes back to the
newest proven one. Here that's release 1, since 2 was rejected. A rejection is final.

```console
$ echo 'Hello again' > build/index.html
$ flip site deploy build
flip: prepared release 3
flip: flipped to release 3
flip: release 3 is proven
flip: pruned release 2
$ flip site rollback
flip: rejecting release 3: rolled back
flip: went back to release 1
$ cat site/current/index.html
Hello
```

That deploy also *pruned* release 2, which means that it removed a folder that was no longer needed.

At any time, `flip site status` shows which release is live, what became of the others, and where a
rollback would go. That release is called the *rollback target*.

## Commands and settings
Each command is run as `flip SITE COMMAND`.

| Command | What it does |
|-|-|
| `deploy BUILD` | Copies the build (*prepared*), runs `checks_before` (*tried*), flips, and runs `checks_after` (*proven*). A failed check makes it *rejected*. If it succeeds, it prunes. |
| `rollback` | Rejects the live release, flips to the newest proven one, and runs `checks_after` there. |
| `rollback --to N` | Rejects every release newer than N, and the live one unless that's N. It's refused unless N is proven and has a folder. |
| `reject N...` | Rejects these releases, live or not. It's refused if one isn't in the history, or if no proven release with a folder would be left. |
| `recover` | After a kill, finishes the trial or goes back. `deploy`, `rollback`, `reject` and `prune` recover by themselves. |
| `prune` | Removes old releases. It keeps the live one, its rollback target, the newest `keep` proven ones, and any that a link in those or in `shared/` leads into or through. It also keeps the latest one, and any that has files of its own at a shared path. Neither `keep` nor being the latest saves a release that has [expired](#expiry). |
| `status` | Shows the live release, its rollback target and the history. It changes nothing. |

| Setting | Default | Meaning |
|-|-|-|
| `shared` | none | Files or folders that each release gets as a link into `shared/`, in place of whatever the build has there. Each must already exist in `shared/`, and may be a link to another disk. |
| `checks_before`, `checks_after` | none | Lines for `/bin/sh`. They run in order in the release's folder, with `FLIP_SITE` (an absolute path) and `FLIP_RELEASE` (its number) set. `checks_after` run after every flip, even one that goes back, so a restart belongs there. They have to be safe to repeat. |
| `check_timeout_seconds` | no limit | A check that takes longer is killed with all that it started, and has failed. |
| `keep` | 5 | How many proven releases pruning leaves. |
| `max_age_days` | no limit | A whole number of 1 or more. Pruning removes releases that are older than this, as [Expiry](#expiry) describes. |

| Exit code | Meaning |
|-|-|
| 0 | It's done. |
| 1 | The release on trial was rejected, and isn't live. |
| 2 | The command was refused, or a file operation failed. `status` says whether the site needs recovery. |
| 3 | The release that it went back to failed its checks or has an unconnected shared path, or there was no proven release to go back to. `recover`, `prune`, `reject` and `rollback --to` also exit with 3 if they end with a rejected release live. So do `recover` and `prune` if they end with no release live, though `current` exists or the history has a proven release. They leave the link as it is, and `prune` still prunes. |

### Backing out several releases
`rollback --to` and `reject` are judged on the site as it's found, and a refusal changes nothing.
Otherwise all of the rejections are saved at once, before any recovery. If the live release is among
them, the site goes back with one flip, to the newest proven release that's left. If a tried release
is among them, the application may be running it even though it isn't live. So the site goes back as
`recover` would have, staying on the live release if that's proven, and `checks_after` run once.
Otherwise the link stays and no check runs, except as recovery requires. Both say if no rollback
target is left, and neither prunes. After a kill, just repeat the command.

These two, and a plain `rollback`, take:

| Option | Meaning |
|-|-|
| `--reason TEXT` | What `status` shows for each release that's newly rejected. It can't be blank. The default is "rolled back", or for `reject`, "rejected by hand". A release that's already rejected keeps its first reason. |
| `--dry-run` | Prints what would happen, since a rejection is final. It changes nothing and runs no check. It's refused if the real request would be, or if the site needs recovery. |

This adds releases 4, 5 and 6 to the site above, and asks what going back to 4 would do.

```console
$ for _ in 4 5 6; do flip site deploy build 2> /dev/null; done
$ flip site rollback --to 4 --dry-run
reject: 6
reject: 5
live: 4
rollback target: 1
```

### Expiry
A release has *expired* once more than `max_age_days` days, of 24 hours each, have passed since it
was prepared. That's the time that `status` shows, whatever the dates of its files. A release with a
time in the future hasn't expired.

`prune` and a successful deploy remove expired releases, even those that `keep` would leave and a
rejected one that's the latest, and say "pruned release 3, which had expired". Being young doesn't
save a release from `keep`. However old they are, pruning keeps the live release, its rollback
target, and any release that has files of its own at a shared path. It also keeps what's linked to
from those two, from `shared/` or from an unexpired release that `keep` leaves.

Expiry isn't a rejection. The release keeps its state and its reason, and `status` marks it as
removed once it has been pruned.

### Shared paths
A shared path is *connected* if it leads to the same existing file or folder as its name in
`shared/` does. A release on trial is rejected unless they're all connected once `checks_before`
pass, and again once `checks_after` pass. A file in `shared/` can be saved at any time, even by
renaming a new one over it. But such a rename in the release replaces its link, which cuts the path.

Before the site goes back to a proven release, each shared path is connected where that release has
nothing or an empty folder. Anything else is left there. If a path is still unconnected after the
checks, the release stays live and proven, and the command names the path and exits with 3.

### Output
What checks print appears as it's printed, on the same stream. What can't be written, as after
`| head` or on a full disk, is dropped, and changes no verdict or exit code.

A reader that's slow, or has stopped, doesn't hold up a check. Up to 256 MiB of each stream is kept
for it, and past that the oldest is dropped, with no mark where it was. A finished command exits
once its reader has taken nothing for a second. A shell named `flip-output`, which uses `tail` and
`cat`, then passes on the rest, and stays for as long as anything that a check left running may
print.

### Limits
| Limit | What you can do |
|-|-|
| No space is reserved, so a full disk may refuse a `rollback`, a `reject`, or a `prune` that has to recover first. | Try `prune`, which otherwise needs no room. If that's refused, free a little space by hand, and run the command again. To be ready, keep a spare file on that disk to delete. |
| No list of a release's files is kept. A release that someone has edited or emptied is still a rollback target, and a file that leaves the build during the copy is left out. | Let the build finish first. Have your checks test the files, as with `sha256sum -c` on a list in the build. Remove a damaged release's whole folder, and a rollback skips it. |
| A release's folder can't be a link. If `current` names a proven release that has a link to a folder in its place, every command, even `status`, names it, changes nothing and exits with 2. A link there that leads to no folder, or one in place of any other release, means that the release has gone. | Remove the link at `releases/N`, and move the folder back there. To give that release up instead, just remove that link, and run `recover`. To free room, move the whole site, or what's in `shared/`. |
| Pruning follows a link into `/proc` no further. So one to `/dev/stdout`, `/dev/stderr` or `/etc/mtab` doesn't hold it up, but a release that's only reached through `/proc`, as by `/proc/1/root/...`, isn't kept. | Link to a release by a path that doesn't go through `/proc`. |
| Pruning only protects a release's own files at a path that's in `shared` now. If you take a path out of that setting, a release that was kept for its files there can be pruned with them, without warning. | Move those files out before you change the setting. |
| Pruning can't see the links on a linked disk that's away. So it can remove a release that one of them leads into. | Have the disk in place before you deploy or prune. |
| Pruning doesn't search a folder outside the releases that a release links to, or `releases/` itself, as with `prev -> ..`. So it can remove a release whose files are only reached that way. | Link straight into the release that's needed, or put the link in `shared/`. |
| A failed check's whole line is printed, and is saved in `.flip/history.json`, which anyone can read under the usual umask. | Keep secrets out of those lines. Have a check read them from a file or a variable. |
| The copy keeps no file's group or ACL, even if `releases/` is set-gid. So the web server may lose its access, and the deployer's group may gain rights that the ACL gave to others. | Set the group or the ACL in `checks_before`. |
| Checks have no default time limit, even during recovery. One that hangs holds up the site's next deploy too. | Set `check_timeout_seconds`. If a run is already stuck, stop it, set that, and run it again. After a killed trial, `rollback` also skips that release's checks. |

NOTES.md has the finer rules.

## What's proved, and what's tested
Stet's compiler proves these things about flip, for any history and whatever the disk and your
checks answer:
- The link is only flipped to a release that has just passed `checks_before`, or back to a proven
  one.
- A release only becomes proven if all of your checks passed, its shared paths were found connected,
  and the link named it at the start and the end of `checks_after`.
- The rollback target is the newest proven release that has a folder and isn't live. No command
  undoes a rejection.
- Pruning never removes the live release, its rollback target, or a release that was found to be
  linked to. Finding those links is only tested.
- A dry run changes no file of the site.

So the proofs mostly say what flip can't do. That it gets its job done is only tested: that the copy
is complete, that a good release goes live, that one which fails is rejected, that the site then
goes back, and that old or expired releases are removed. So is ending on a whole release after a
kill or a power cut. The proofs also rely on flip reading its command line, its settings, the link
and the folders correctly, and on Stet's runtime.

### The proofs in detail
Below, an *undecided* release is one that's still prepared or tried, as after a kill.

| About | Proved | Only tested |
|-|-|-|
| The link | It's only flipped to a release whose `checks_before` have just passed, to the rollback target, or to the proven release that it already names. Going back reads the history again after any rejection. A flip first makes sure that the release's folder exists. A new release is synced to the disk after those checks, and before it's marked tried. | That the copy is complete, and that nothing but a flip touches the link. |
| Checks | A release is marked tried, or proven, only when each of its checks for that step has just exited with 0. Each is run by `/bin/sh` in that release's folder. | Their order, their variables and their time limit. |
| Passing while live | `checks_after` only start once the link has been flipped to their release, or seen to name it. A release is proven only if the link still names it after them. The link isn't watched in between. | |
| Shared paths | A release is marked tried, or proven, only if each shared path was found connected after that step's checks. The site doesn't go back to a release without first trying to connect it. That can only make folders and links, and remove an empty folder. | Telling whether a path is connected, that connecting works and stays inside the release, and reporting what's left. |
| Rollback | The target is the newest release that's proven, on the disk and not live. Apart from undecided releases, a plain `rollback` only rejects the live one. It doesn't do that if there's no target, or if the history says that the site was already going back. | |
| `rollback --to` and `reject` | The releases that you name are accepted exactly when the table of commands says so, and nothing is changed before then. The first save rejects them all, before any flip or check, and leaves a proven release with a folder. Nothing else is rejected unless it's undecided. If the live release or a tried one is among them, that save also says that the site is going back, and there's at most one flip and one round of checks. Neither prunes. | Which reason is saved, and that repeating the command after a kill finishes it. |
| A dry run | It changes no file of the site, and it's refused if the site needs recovery. Otherwise, for `rollback --to` and `reject`, it accepts the same releases as the real command. For `--to N`, it works out that N would be live. | That what it prints matches the real command, that it's refused when a plain `rollback` would be, and that it runs no check. |
| The history | No change to it forgets a release, skips its trial or undoes a rejection, and a verdict changes only its own release. A disk error while reading it isn't taken for an empty history. | That what's saved is read back the same, and that a damaged file is refused. |
| A kill | The trial, or the going back, is saved before the link moves, unless a failed trial's rejection can't be saved. Going back isn't marked finished until the checks have run after its flip. | |
| Recovery | It only succeeds once no release is undecided, going back is finished, and there's a live release if there's a proven one to go to. Nothing is copied or pruned before then. It only rejects undecided releases, and doesn't flip away from a proven release that it has just seen live. `recover`, `prune`, `reject` and `rollback --to` don't count as done if they last saw a rejected release live. Nor do `recover` and `prune` if they last saw none live, unless there was no link and no proven release. | That each repair does its job, so that recovery ends, and that it goes back at most once. Seeing that a moved release is still live, and refusing that site. |
| Pruning | It never removes the live release or its rollback target, and looks again at which those are before each removal. It never removes a release that was found to be linked to, or to have files of its own at a shared path. Besides releases, it only removes `.flip/incoming`, `.flip/trash` and `.flip/trash-N`, where N is a number. | Finding those links and files, and so that everything reached through a shared path is kept. |
| `keep` and expiry | Pruning only removes a proven release that has at least `keep` newer proven ones on the disk, a rejected one that isn't the latest, or one whose time in the history is more than `max_age_days` ago. Nothing expires without that setting, or with a time in the future. Pruning never saves the history, so it changes no state or reason. | That the time in the history is when the release was prepared, the word "expired", and which commands prune. |
| Two runs | A run gets an exclusive lock before it changes the site, and takes it only once. | That the lock is held to the end, and keeps others out. |
| The copy | A copied file is never given a set-id or sticky bit. | Its contents, its other permissions, folders, links and noticing a file that changes. |

All of these rely on reading the command line, the settings, the link and the folders correctly,
which is only tested. So are the exit codes, and that a failed deploy rejects only its own release.

### The tests
- Deploy, rollback, reject, recovery and pruning run on a simulated disk, with a kill, a power cut
  or a disk error at each file operation, and two commands run at once. The site is also replaced by
  another at each file operation of a deploy, a plain rollback and a prune.
- Generated series of commands, dry runs, kills, hand edits and jumps of the clock are compared with
  a plain model.
- Commands are run on two releases in many mixes of states, with their folders or the link lost or
  moved.
- On generated links, pruning has to leave `shared/`, `current` and the releases that are kept for a
  rollback showing the same files.
- Whatever may be at a shared path is crossed with each stage of a trial, and each cause of going
  back. Each way to link to a shared file is crossed with a save at each moment of that test.
- Files that are saved through a shared path have to outlast generated commands and edits.
- The scripts in test/ run the real program with a real shell, real kills, a large site, links into
  `/proc` and a shared file that's saved nonstop. They also repeat the same commands with closed,
  full and unread outputs. That the output changes nothing is only tested.
- The search compares folders by inode, to notice a bind mount. No test makes one, so a folder
  that's moved after the search stands in for it.

Some things are checked on every run instead: the settings, the numbering in a saved history, that a
release is in the right state for each change to it, and that the site's path still leads to the
folder that was locked.
