# Reviews

## 2027-01-06, at 28bc76f
Three bugs, none of which loses data. Each case below was seen with the built program, on a new site
with an `index.html` in its build.

### Bugs, worst first
1. **A log that's linked to standard output stops all pruning, and so expiry too.**
   - Input: `{"keep": 1, "shared": ["log"]}`, and `ln -s /dev/stdout site/shared/log/app.log`, as is
     usual in a container. Deploy five times, and run `prune`.
   - Right: 1, 2 and 3 go, and it exits with 0. The link works, and leads to no release. NOTES.md
     only holds pruning up for a folder that can't be read, and this user can read them all.
   - Seen: all five stay. `prune` says `"/proc/self": access is denied` and exits with 2, even as
     root. A deploy warns and exits with 0, so the releases pile up, expired or not, until the link
     is removed. Links to /dev/stderr and /etc/mtab do the same. The same link in a build is fine.
2. **Recovery goes back twice, and so restarts the application twice.**
   - Input: `{"checks_after": ["echo restart $FLIP_RELEASE; test ! -e slow || sleep 3"]}`. Deploy,
     and then `touch build/slow; timeout 1 flip site deploy build; rm site/current`. Run `recover`.
   - Right: one flip, and `restart 1` once. Rule 4 in NOTES.md says that it never goes back twice
     for one request. `reject 2`, which "goes back as `recover` would have", does it once.
   - Seen: "went back to release 1" and `restart 1` twice, with exit code 0. The link does end in
     the right place. A plain `rollback` does the same, and so does `recover` if the killed
     release's folder was removed in place of the link.
3. **A release can't be pruned if the command is run from inside it.**
   - Input: `{"keep": 1}`. Deploy, and `cd site/current`. From there, deploy twice more and run
     `prune`, all with absolute paths.
   - Right: 1 goes, and it exits with 0. None of the stated reasons to keep a release applies.
   - Seen: 1 stays, with "Limits: denied a write to …" and "access is denied". The deploy warns, and
     `prune` exits with 2. From another folder it works.

### For the owner to decide
These could hurt a user, though README.md or NOTES.md allows them or is silent. Should any change?

| Case | What happened |
|-|-|
| Release 1 has the only copy of some uploads at a shared path, so pruning keeps it. That path is then taken out of `shared`. | The next `prune` removed it, uploads and all, with no warning. |
| The live release links to a folder outside the site, which has a link into release 1. | A deploy pruned 1 and exited with 0. That file was then gone from the live site. |
| `shared/uploads` is a link to another disk, which has a link into release 1. That disk's folder is away during a `prune`. | It pruned 1 and exited with 0. With the disk back, the file was gone. |
| A link in `shared/` leads into a leftover `.flip/trash-7`. | `prune` removed the files, and said nothing. |
| 1 and 2 have expired. The live release links to one file in 2, and another file in 2 links into 1. | `prune` kept 2 and removed 1. `rollback --to 2` then put a release with a broken link live, and exited with 0. |
| The rollback target's folder has been emptied, and no check looks at its files. | `rollback` put the empty folder live, and exited with 0. |
| The link is moved by hand from a bad 5 to 3. | `rollback` rejected 3 for good, and put 5 live. |
| The link is moved away and back during `checks_after`. | A bad release was proven by a check that read the good one. |
| `.env` was part of the build before it was shared. | Those releases are never pruned, however old, even if their `.env` is the same as the shared one. |
| The live release's folder is moved elsewhere, with a link left at `releases/3`. The site still works. | `status` called it removed, and `prune` flipped the site back to 2 and exited with 0. |
| A check leaves a program running, and doesn't redirect its output. | `flip site deploy build \| cat` didn't end until that program did. |
| A link in `shared/` has a name of over 255 bytes in its target, or an old release has a loop of links at a shared path. | Pruning warns every time. The first stops all of it, and the second keeps that release. |

Two more stated limits weren't tried again, since the owner has settled them: a full disk can refuse
a rollback, and a check that hangs holds up the site.

### Tried, with nothing wrong
- Expiry at 5 s either side of the limit and in the future, with an expired live release and target,
  and with bad, repeated and huge values of the setting.
- `recover`, and each kind of `rollback` and `reject`, after a killed trial whose release isn't live.
  Misplaced `--dry-run`, and empty or odd arguments.
- Names with spaces, line ends and bytes that aren't UTF-8. Files from 1938 and 2255, a build 300
  folders deep, and a file of 1 GiB.
- A site, build, `shared/` and `flip.json` reached through links. Deploying the site to itself. An
  empty history, and one cut short.
- Checks that ignore SIGTERM, start a session or a daemon, read the terminal or leave a named pipe.
  SIGKILL, `nohup`, six deploys at once, and uploads that come and go during pruning.
- Pruning 998 expired releases from a history of 10,000, which took 4.5 s.

Not tried: a user other than root, a bind mount, a really full disk or a power cut.

## 2027-01-07, at aeb2859
A second look at the same code, where the first didn't go. Three more bugs, none of which loses
data. Only the first is likely to hurt. Each case was seen with the built program, set up as above.

### Bugs, worst first
1. **A good release is sometimes rejected if a shared file is being saved by a rename.**
   - Input: `{"shared": ["state.json"]}`, with that file in `shared/`, and no checks. Deploy again
     and again beside `(cd site/shared; while :; do echo {} > new; mv new state.json; done)`.
   - Right: every deploy exits with 0. Nothing touches the release's link, and at every moment it
     leads to the same existing file as `shared/state.json`, which README.md calls connected.
   - Seen: 7 of 1,000 deploys exited with 1, with "the shared path state.json wasn't connected".
     Four of those had already gone live, and the site went back. With a Python loop as the writer
     it was 27 of 500, and 11 of 300 rollbacks exited with 3 for the same false reason. At about 100
     saves a second it was 1 deploy in 500, and at 10 a second it was none. Writing the file in
     place never did it.
2. **A site can't be changed if its path goes through `current`.**
   - Input: deploy twice, and run `flip site/current/../.. rollback`, as a script that's shipped in
     the release might from its own path.
   - Right: it goes back to 1. That path is the site, and `status` accepts it. So does `rollback`
     with `../..` from inside `site/current`.
   - Seen: "access is denied", advice to edit package.stet, and exit code 2. `deploy` and a dry run
     are refused too. Nothing is changed.
3. **A plain `rollback` with no target isn't refused, if a deploy was killed just before its flip.**
   - Input: deploy, and then run
     `strace -e inject=symlinkat:signal=KILL:when=1 flip site deploy build`. `status` now shows 2 as
     tried, `live: 1` and `rollback target: none`. Run `rollback`.
   - Right: it exits with 2 and changes nothing. NOTES.md says that it's "refused, even after a
     killed trial, which it leaves for `recover`".
   - Seen: it rejected 2, said "went back to release 1" and exited with 0. That does no harm, so it
     may be the note that should change.

### For the owner to decide
These could hurt a user too, and aren't in the table above. Should any change?

| Case | What happened |
|-|-|
| The live release has a link to the folder of releases, `prev -> ..`, and serves `prev/1/old.js`. | A deploy pruned 1 and exited with 0. That file was then gone from the live site. |
| 2 is live, and the deploy of 3 is killed as in bug 3, so it never went live. The operator runs `rollback` to get rid of 2. | It rejected only 3, said "went back to release 2" and exited with 0. So 2 was still live and proven. |
| The only proven release's folder is removed, so `current` leads nowhere. | `recover` and `prune` printed nothing and exited with 0, with the site down. |
| A shared path is a link to the top of another disk, whose `lost+found` the deployer can't read. That's how ext4 comes, for anyone but root. | The deploy warned, pruned nothing and exited with 0. A link in `shared/` to a key in a closed folder did the same. |
| A check has a token in its line, `flip.json` has mode 600, and the check fails. | The whole line was printed, and saved in `history.json`, which had mode 644. |
| A file of the build is private, with an ACL that lets just `www-data` read and write it. Another has mode 640 and the group `www-data`. | `www-data` had no access to either copy. The first had no ACL and mode 660, so the deployer's group gained those rights. A set-gid `releases/` didn't pass on its group either. |
| The rollback target's folder can't be read. | `rollback` rejected the live release, left it live and exited with 2. `recover` and `deploy` then failed the same way. `rollback --to` an older release got the site out. |
| `rollback --to 3 --to 1` | It took the last, and rejected 2 and 3 for good. |
| The build has a sparse file of 2 GiB, which takes no room. | It took the full 2 GiB in the release. |

### A fault that seems to be the toolchain's
A check that exited with 1 was taken to have passed, and its release was proven, when the runtime's
read of the check's exit status from its `stet-exec` helper was made to fail. With
`{"checks_before": ["true"], "checks_after": ["test ! -e bad"]}`, deploy, `touch build/bad`, and run
`strace -f -b execve -e inject=read:error=ENOMEM:when=19 flip site deploy build`. The count may
differ on another machine: it's the read of 19 bytes from a socket. I found no way to cause this
without `strace`, so it isn't counted as a bug. Killing the helper didn't, and nor did 600 bad
deploys under a storm of signals.

### Tried, with nothing else wrong
- The real program with an error at each call of 29 kinds to the system, or a kill at each one that
  writes, in a good deploy, a bad one, a rollback and a prune: 5,040 runs. No release was left
  partial, no shared file was lost, and `recover` always ended on a proven release. Three runs hung
  when a `close` was skipped, which Linux doesn't do.
- Root without its right to ignore permissions, standing in for another user: read-only builds and
  releases, an unreadable shared file, and closed folders above the site and at the working folder.
- Fifteen odd names for the site and the build, other spellings of its path, a deleted working
  folder, deploying `current`, and a site in another's `shared/` that's deployed by its check.
- A check's variables, signals and descriptors. A daemon from one check when the next times out, a
  check that prints forever, huge time limits, and a run that's stopped for longer than its limit.
- `status` over 2,000 times beside deploys and a prune. Low limits on open files and on file size.
- A build of 100,000 files (6 s), 300,000 uploads with 50,000 links (3 s), and five kept releases
  that each have 30,000 files and 18,000 links (13 s a deploy, against 3 s for the first).

Still not tried: a real second user, `sudo` in a check, a mount, a really full disk or a power cut.
