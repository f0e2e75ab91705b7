# Reviews

## 2027-01-07, at 801279d
Four bugs, all about modes or owners. None loses content. The server ran as root with umask 022, and where it says so, with fewer capabilities. It wasn't run as another user.

### What was tried
- About 11,000 random pairs of trees on a real disk, with repeated content, hard links, links, special bits, several owners and protected paths. Each was previewed, run, and run again with up to three kills or failed system calls. Contents, modes and lists always agreed. Owners differed in 93 (bug 2).
- Odd names, times and owners, ACLs, a stranger, bad lines, a repeat, eight callers at once, a journal that's cut short or gone, the folder replaced while in use, and pushing the server's folder and its parent into it.
- 50,000 files that are hard-linked or all alike, 10,000 that are 200 folders deep, and 2,000 protected paths. Each took 16 s or less. slow/largest.py passed, with 384 s for its slowest run and a peak of 4.6 GB.

### Bugs, worst first
**1. A private file that's only renamed can become readable by all, after an interrupted run.**
- Input: list `a` holding `secret` and a 20 MiB `z` to an empty server. Send the first batch, and hang up at the second `NEED`. Put `a` on the server by hand, holding `secret`, with 0600 and owner 1001. Then list only `b`, holding `secret`.
- Right: `b` is 0600 and 1001's, as it is without the interrupted run. README.md says "At any other path, a moved file keeps its mode".
- Seen: `DONE 1 0` and `moved a b`, but `b` is 0644 and root's.
- It also happens with no edit on the server. It has `key` (0600, with a second hard link outside the folder) holding `one`, and `ro/b` (0644) holding `two`. `ro` is 0555, and the server has no CAP_DAC_OVERRIDE. A listing of just `ro/b` holding `one` gets `ERR disk`, and `key` is still there with 0600. A listing of `ro/b` holding `two` and `key2` holding `one` then gets `moved key key2`, and `key2` is 0644.

**2. A kill alone can give one user's file to another.**
- Input: the server has `a` (owner 1001) and `b` (owner 1002), both 0600 and holding `one`. List `a2` and `b/b`, both holding `one`. Kill the server once `b` has been set aside, as by starting it under `strace -f -e inject=renameat2:signal=KILL:when=2`. Start it again, and send the same listing.
- Right: `a2` is 1001's and `b/b` is 1002's, as they are without the kill. NOTES.md says "A file that's renamed keeps its owner, group and times".
- Seen: the list has `moved a a2` and `moved b b/b`, but `a2` is 1002's and `b/b` is 1001's. Each user is shut out of their own file, and can write the other's.

**3. A root server that may not change others' modes takes both files of a swap out of the folder, and can't finish.**
- Input: run the server as root without CAP_FOWNER, as in a container that drops all capabilities. It has `a` (0644) holding `one` and `b` (0755) holding `two`, both 1001's, in a folder that it may write. The listing swaps them.
- Right: `DONE 2 0`, with `a` at 0644 and `b` at 0755, as README.md promises for a server that isn't root. Failing that, a refusal that leaves both files in place.
- Seen: `ERR disk denied .mirror/held/1.755`, and neither file is in the folder. A repeat and a restart end the same way. Listing the old tree brings them back.

**4. Changing a file whose mode shuts out its owner blocks every later run.** Such modes are rare.
- Input: the server has no CAP_DAC_OVERRIDE or CAP_DAC_READ_SEARCH, like one that isn't root. It has `a` (0044, owner 1001) holding `x`, which it can read. The listing has `a` holding `y`.
- Right: `DONE 1 1`, or a refusal of this run alone.
- Seen: `ERR disk denied .mirror/held/1.644`. So does each later listing or preview, even one of the tree as it stands, and even after a restart.

### For the owner to decide
Each was reproduced. README.md or NOTES.md allows it, but it could hurt.
- **A path keeps its bits, but not whom they're for.** After a swap of `alice` and `bob`, both 0600, each belongs to the other user. A changed 0640 file went from 1001's, in group 50, to root's, in root's group.
- **Losing an ACL can widen access.** A 0600 file with an ACL that lets one user write shows as 0660. After a change it's a plain 0660, which the whole group can read and write. A moved file also brings its own ACL, so a user who could read `pub` can read the 0640 path that it replaces.
- **Any change to the listing after `ERR disk` can expose a secret** (the first open question in NOTES.md). `secret` (0600) was being moved to `secret.old` and given new content. The retry listed one unrelated file more, and `secret` ended at 0644. Losing the journal among the steps also left a swap with its modes exchanged, though README.md says that the journal needs no backup.
- **More files now escape `--max-loss`.** The ticket keeps the rule that a set-aside file isn't lost, but every moving file whose mode changes is now set aside. With `--max-loss 0`, a swap of a 0600 and a 0644 file ended in `ERR disk`. An empty listing then previewed as `PLAN 0 0 0`, got `DONE 0 0`, and destroyed both.
- **Renaming a private folder opens it.** A 0700 folder came back as 0755 under its new name, with its 0644 files readable by all. A copy of a 0600 file is 0644 too, as the ticket asks.
- **What's done during the steps can be undone without a word,** even with `--max-loss 0`. A `chmod 600` and an edit to a file that was about to be replaced were both lost. A folder that was put in a moving file's place was deleted with its content, and had no line in the list. A link that was put above a protected path was removed.
- **An edit during a run that keeps a file's size and time** ended in `DONE` with the trees unequal.
- **Protecting a link doesn't protect its target.** With `--protect latest`, a run removed the `v1/` that it pointed to.
