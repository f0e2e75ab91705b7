# Reviews
Since these reviews, the first one's bugs 1 and 2 have been fixed, and so have the second's three bugs and its first gap. The rest still stand.

## 2027-01-07, at 801279d
Four bugs, all about modes or owners. None loses content. The server ran as root with umask 022, and where it says so, with fewer capabilities. It wasn't run as another user.

### What was tried
- About 11,000 random pairs of trees on a real disk, with repeated content, hard links, links, special bits, several owners and protected paths. Each was previewed, run, and run again with up to three kills or failed system calls. Contents, modes and lists always agreed. Owners differed in 93 (bug 2).
- Odd names, times and owners, ACLs, a stranger, bad lines, a repeat, eight callers at once, a journal that's cut short or gone, the folder replaced while in use, and pushing the server's folder and its parent into it.
- 50,000 files that are hard-linked or all alike, 10,000 that are 200 folders deep, and 2,000 protected paths. Each took 16 s or less. slow/largest.py passed, with 384 s for its slowest run and a peak of 4.6 GB.

### Bugs, worst first
**1. A private file that's only renamed can become readable by all, after an interrupted run.**
- Input: list `a` holding `secret` and a 20 MiB `z` to an empty server. Send the first batch, and hang up at the second `NEED`. Put `a` on the server by hand, holding `secret`, with 0600 and owner 1001. Then list only `b`, holding `secret`.
- Right: `b` is 0600 and 1001's, as it is without the interrupted run. README.md says "At any other path, a moved file keeps its mode".
- Seen: `DONE 1 0` and `moved a b`, but `b` is 0644 and root's.
- It also happens with no edit on the server. It has `key` (0600, with a second hard link outside the folder) holding `one`, and `ro/b` (0644) holding `two`. `ro` is 0555, and the server has no CAP_DAC_OVERRIDE. A listing of just `ro/b` holding `one` gets `ERR disk`, and `key` is still there with 0600. A listing of `ro/b` holding `two` and `key2` holding `one` then gets `moved key key2`, and `key2` is 0644.

**2. A kill alone can give one user's file to another.**
- Input: the server has `a` (owner 1001) and `b` (owner 1002), both 0600 and holding `one`. List `a2` and `b/b`, both holding `one`. Kill the server once `b` has been set aside, as by starting it under `strace -f -e inject=renameat2:signal=KILL:when=2`. Start it again, and send the same listing.
- Right: `a2` is 1001's and `b/b` is 1002's, as they are without the kill. NOTES.md says "A file that's renamed keeps its owner, group and times".
- Seen: the list has `moved a a2` and `moved b b/b`, but `a2` is 1002's and `b/b` is 1001's. Each user is shut out of their own file, and can write the other's.

**3. A root server that may not change others' modes takes both files of a swap out of the folder, and can't finish.**
- Input: run the server as root without CAP_FOWNER, as in a container that drops all capabilities. It has `a` (0644) holding `one` and `b` (0755) holding `two`, both 1001's, in a folder that it may write. The listing swaps them.
- Right: `DONE 2 0`, with `a` at 0644 and `b` at 0755, as README.md promises for a server that isn't root. Failing that, a refusal that leaves both files in place.
- Seen: `ERR disk denied .mirror/held/1.755`, and neither file is in the folder. A repeat and a restart end the same way. Listing the old tree brings them back.

**4. Changing a file whose mode shuts out its owner blocks every later run.** Such modes are rare.
- Input: the server has no CAP_DAC_OVERRIDE or CAP_DAC_READ_SEARCH, like one that isn't root. It has `a` (0044, owner 1001) holding `x`, which it can read. The listing has `a` holding `y`.
- Right: `DONE 1 1`, or a refusal of this run alone.
- Seen: `ERR disk denied .mirror/held/1.644`. So does each later listing or preview, even one of the tree as it stands, and even after a restart.

### For the owner to decide
Each was reproduced. README.md or NOTES.md allows it, but it could hurt.
- **A path keeps its bits, but not whom they're for.** After a swap of `alice` and `bob`, both 0600, each belongs to the other user. A changed 0640 file went from 1001's, in group 50, to root's, in root's group.
- **Losing an ACL can widen access.** A 0600 file with an ACL that lets one user write shows as 0660. After a change it's a plain 0660, which the whole group can read and write. A moved file also brings its own ACL, so a user who could read `pub` can read the 0640 path that it replaces.
- **Any change to the listing after `ERR disk` can expose a secret** (the first open question in NOTES.md). `secret` (0600) was being moved to `secret.old` and given new content. The retry listed one unrelated file more, and `secret` ended at 0644. Losing the journal among the steps also left a swap with its modes exchanged, though README.md says that the journal needs no backup.
- **More files now escape `--max-loss`.** The ticket keeps the rule that a set-aside file isn't lost, but every moving file whose mode changes is now set aside. With `--max-loss 0`, a swap of a 0600 and a 0644 file ended in `ERR disk`. An empty listing then previewed as `PLAN 0 0 0`, got `DONE 0 0`, and destroyed both.
- **Renaming a private folder opens it.** A 0700 folder came back as 0755 under its new name, with its 0644 files readable by all. A copy of a 0600 file is 0644 too, as the ticket asks.
- **What's done during the steps can be undone without a word,** even with `--max-loss 0`. A `chmod 600` and an edit to a file that was about to be replaced were both lost. A folder that was put in a moving file's place was deleted with its content, and had no line in the list. A link that was put above a protected path was removed.
- **An edit during a run that keeps a file's size and time** ended in `DONE` with the trees unequal.
- **Protecting a link doesn't protect its target.** With `--protect latest`, a run removed the `v1/` that it pointed to.

## 2027-01-07, a second review, at f904ae7
Three more bugs. The code is the same as above, so those four still stand, and they weren't tried again. The server ran as root on ext4 with umask 022, and where it says so, with no capabilities. It wasn't run as another user, or on a disk that was really full.

### What was tried
- Changes to the caller's folder during a push and before a retry, files restored on the server during a run, and protected paths that keep coming and going.
- About 82,000 runs of random listings, mostly each unlike the last, with hard links, special bits, hang-ups and failed system calls. Each was previewed first. Nothing panicked, and every finished run had the right contents, bytes and kept permissions. A new listing's list was always its preview's.
- A million moves, cut off by a kill and then by SIGTERM. The next start finished them in 3 minutes and 4.2 GB, and the repeat gave the whole list. Also a 5 GiB file, paths of 4,096 bytes and 2,048 levels, and a server with only 128 file descriptors.
- A caller who falls silent at each stage, one who trickles a listing, a 33-minute transfer, 600 strangers during a run, and a caller who races a restart.
- Content that looks like HTTP, TLS or this protocol, odd `--protect` names and tokens, and folders that `push` can't read. All of those behaved.

### Bugs, worst first
**1. Renaming a folder while `push` scans removes its files from the server, and `push` reports success.**
- Input: both sides have `a/` with 100 files, and `m/` with 200 folders of 100 files. The server has no `--max-loss`. Start `push`, and 20 ms later run `mv work/a work/z`. Any delay from 5 to 40 ms did it here.
- Right: no change, 100 moves, or a failure that changes nothing, as when `push` finds that a file it's about to read has gone. The caller had those files all along. SPEC.md says "A file that was only renamed costs no content bytes", and that the trees match after a finished run.
- Seen: `removed a/0` to `removed a/99`, `100 changes, 0 bytes of content sent`, exit 0 and no warning. The server has an empty `a/` and no `z/`, which the caller never had. The next push sends all 100 files again. Moving one file from `a/` to `z/` does the same to that file. `--max-loss 0` does refuse the run.

**2. If the caller's copy of a protected file changes before a retry, the run loses its permissions, its list and its approval.**
- Input: the server has `--protect local` and no capabilities. It has `secret` (0600) holding `one`, and an empty folder `z` (0555). The caller has `secret.old` holding `one`, `secret` holding `two`, `z/n` and `local/log`. The push gets `ERR disk`. Make the server's `z` writable, add a byte to the caller's `local/log`, and push again.
- Right: `secret` is 0600, and the list has `moved secret secret.old`, as they do without that byte. NOTES.md says "A listed path that's protected, or in `.mirror`, is ignored without a word", so this is the same run, and rules 6, 9, 13 and 15 apply. A log or a local setting is just what gets protected, and it changes without the caller's doing.
- Seen: `secret` is 0644, and the list has only `added secret` and `added z/n`.
- A kill does it too. The server has `--protect local --max-loss 0`, and `a`, `b` and `junk`. The caller has `a` and `b` swapped, and `local/log`. Preview, approve, and kill the server among the steps, as by `strace -f -e inject=renameat2:signal=KILL:when=2`. Restart it, change the caller's `local/log`, and repeat `push --approve MARK`. That gets `ERR stale preview again`, though README.md asks only that no unprotected path has changed. A plain push then says `0 changes`, so nobody is ever told that `junk` was removed. Without the change to `local/log`, the repeat gives all three lines. A hang-up before `THANKS` ends the same way.

**3. A file that's created during a run can be taken for a deleted one, so the run puts wrong content in place and says `DONE`.** It takes files with the same size and time, as in an archive with fixed times.
- Input: the server has `--max-loss 0`, `a` holding `one` and `b` holding `two`. Run `touch -d 2020-01-01 copy/a copy/b; tar -C copy -cf saved.tar b a`. List both as they are, and a new `n`. At the `NEED`, run `rm copy/a copy/b; tar -C copy -xf saved.tar`, after which `ls -i` shows that each has the other's inode number. Then send the piece.
- Right: `DONE 1 3` and `added n`, with `a` and `b` left alone (rule 3). The known limit is about an edit that keeps a file's size and time, but here neither path's content ever changed.
- Seen, three times of three: `DONE 3 3`, `moved b a`, `moved a b` and `added n`. The run itself has left `a` holding `two`, and `b` holding `one`.
- It gets past the limit too. The server has `a` holding `one`, and the listing has `x` holding `one`, and a new `n`. At the `NEED`, delete `a`, and write `mine` holding `MY!`, with `a`'s time. That should get `ERR loss 1 0`, and does if `mine` gets a new inode number. If it gets `a`'s, the reply has `moved mine x`, and `x` holds `MY!`.

### For the owner to decide
Each was reproduced. Nothing in the spec or the notes rules it out, but it could hurt.
- **A restart carries out a run that failed, however long ago, and may never report it.** A run got `ERR disk` before it had changed the tree. Someone then wrote `week/work`. With no `--max-loss`, the next start deleted that, and logged only "finished an interrupted run". The next push had another listing, so no list ever named the file.
- **Like files can change hands with no interruption.** `alice/` and `bob/` had the same `.profile`, and were renamed to `smith/` and `jones/`. Each `.profile` went to the other's folder, with its owner and mode, while their other files went to the right one.
- **A new file ignores its folder's group and default ACL.** In a 2770 folder of group 50, whose default ACL gives others nothing, a file made by hand is 0660 in group 50. A pushed one is 0644 in root's group, so the team can't edit it.
- **The server doesn't close a `.mirror` that has been opened.** After `chmod -R a+rX` on the folder and a restart, a 0600 file's new content waited in `.mirror/held` at 0644, where anyone could read it.
- **Protecting a path after a crash can destroy a set-aside file.** A swap of `a` and `b` was killed, and the server restarted with `--protect a --max-loss 0`. It deleted the only copy of `b`'s old content. The repeat still listed `moved b a`, though `a` never changed.
- **A folder that the caller replaces with a link is removed from the server,** with its files. `push` exits with 0, and its warning says only "skipped".
- **A second server may start on a folder inside the first's.** A push to the outer one removed the inner one's journal and its protected file.
- **`ERR disk` can be hard to act on.** Adding `z/n` to a read-only `z` gives `denied .mirror/held/…`, and neither the reply nor the log names `z`. At 500 KB/s, a write that failed during a batch reached `push` only as "the session was reset".
- **A damaged journal stops the server from starting.** After one flipped bit it exits with 4, and says to restore a backup, which README.md says isn't needed.
