# Reviews

## 2027-01-06, at 28bc76f
Three bugs, none of which loses data. Each case below was seen with the built program, on a new site
with an `index.html` in its build.

### Bugs, worst first
1. **A log that's linked to standard output stops all pruning, and so expiry too.**
   - Input: `{"keep": 1, "shared": ["log"]}`, and `ln -s /dev/stdout site/shared/log/app.log`, as is
     usual in a container. Deploy five times, and run `prune`.
   - Right: 1, 2 and 3 go, and it exits with 0. The link works, and leads to no release. NOTES.md
     only holds pruning up for a folder that can't be read, and this user can read them all.
   - Seen: all five stay. `prune` says `"/proc/self": access is denied` and exits with 2, even as
     root. A deploy warns and exits with 0, so the releases pile up, expired or not, until the link
     is removed. Links to /dev/stderr and /etc/mtab do the same. The same link in a build is fine.
2. **Recovery goes back twice, and so restarts the application twice.**
   - Input: `{"checks_after": ["echo restart $FLIP_RELEASE; test ! -e slow || sleep 3"]}`. Deploy,
     and then `touch build/slow; timeout 1 flip site deploy build; rm site/current`. Run `recover`.
   - Right: one flip, and `restart 1` once. Rule 4 in NOTES.md says that it never goes back twice
     for one request. `reject 2`, which "goes back as `recover` would have", does it once.
   - Seen: "went back to release 1" and `restart 1` twice, with exit code 0. The link does end in
     the right place. A plain `rollback` does the same, and so does `recover` if the killed
     release's folder was removed in place of the link.
3. **A release can't be pruned if the command is run from inside it.**
   - Input: `{"keep": 1}`. Deploy, and `cd site/current`. From there, deploy twice more and run
     `prune`, all with absolute paths.
   - Right: 1 goes, and it exits with 0. None of the stated reasons to keep a release applies.
   - Seen: 1 stays, with "Limits: denied a write to …" and "access is denied". The deploy warns, and
     `prune` exits with 2. From another folder it works.

### For the owner to decide
These could hurt a user, though README.md or NOTES.md allows them or is silent. Should any change?

| Case | What happened |
|-|-|
| Release 1 has the only copy of some uploads at a shared path, so pruning keeps it. That path is then taken out of `shared`. | The next `prune` removed it, uploads and all, with no warning. |
| The live release links to a folder outside the site, which has a link into release 1. | A deploy pruned 1 and exited with 0. That file was then gone from the live site. |
| `shared/uploads` is a link to another disk, which has a link into release 1. That disk's folder is away during a `prune`. | It pruned 1 and exited with 0. With the disk back, the file was gone. |
| A link in `shared/` leads into a leftover `.flip/trash-7`. | `prune` removed the files, and said nothing. |
| 1 and 2 have expired. The live release links to one file in 2, and another file in 2 links into 1. | `prune` kept 2 and removed 1. `rollback --to 2` then put a release with a broken link live, and exited with 0. |
| The rollback target's folder has been emptied, and no check looks at its files. | `rollback` put the empty folder live, and exited with 0. |
| The link is moved by hand from a bad 5 to 3. | `rollback` rejected 3 for good, and put 5 live. |
| The link is moved away and back during `checks_after`. | A bad release was proven by a check that read the good one. |
| `.env` was part of the build before it was shared. | Those releases are never pruned, however old, even if their `.env` is the same as the shared one. |
| The live release's folder is moved elsewhere, with a link left at `releases/3`. The site still works. | `status` called it removed, and `prune` flipped the site back to 2 and exited with 0. |
| A check leaves a program running, and doesn't redirect its output. | `flip site deploy build \| cat` didn't end until that program did. |
| A link in `shared/` has a name of over 255 bytes in its target, or an old release has a loop of links at a shared path. | Pruning warns every time. The first stops all of it, and the second keeps that release. |

Two more stated limits weren't tried again, since the owner has settled them: a full disk can refuse
a rollback, and a check that hangs holds up the site.

### Tried, with nothing wrong
- Expiry at 5 s either side of the limit and in the future, with an expired live release and target,
  and with bad, repeated and huge values of the setting.
- `recover`, and each kind of `rollback` and `reject`, after a killed trial whose release isn't live.
  Misplaced `--dry-run`, and empty or odd arguments.
- Names with spaces, line ends and bytes that aren't UTF-8. Files from 1938 and 2255, a build 300
  folders deep, and a file of 1 GiB.
- A site, build, `shared/` and `flip.json` reached through links. Deploying the site to itself. An
  empty history, and one cut short.
- Checks that ignore SIGTERM, start a session or a daemon, read the terminal or leave a named pipe.
  SIGKILL, `nohup`, six deploys at once, and uploads that come and go during pruning.
- Pruning 998 expired releases from a history of 10,000, which took 4.5 s.

Not tried: a user other than root, a bind mount, a really full disk or a power cut.
