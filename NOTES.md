# Notes

## Open questions
- Should rule 18 reach further than the server's runs? `push` isn't told what's protected, so it still reads those paths, and fails if one is unreadable, is edited while it's read or is renamed. They also count toward a listing's limits. That's taken to be right, since none of it changes the server or its remembered run.

## Rules that must always hold
1. Reorganizing never destroys my content: no step overwrites or removes content that a later step still needs.
2. A file that I only renamed or copied costs no content bytes.
3. When I'm told that a run is done, the two trees match exactly, apart from protected paths.
4. Protected paths are never touched, and neither is anything outside the folder.
5. Content that was damaged on the way never gets into the folder.
6. An interrupted run carries on. I don't send confirmed pieces again, and the list at the end has all of the run's changes.
7. Nobody without a token changes the folder, and two callers' runs never mix.
8. Once a run's steps have all been carried out, it never overwrites or removes anything more without a line for that in its list.
9. An interruption alone never changes the list that I get.
10. No reply shows where the server keeps its folder.
11. A preview changes nothing. If nothing else changes either, a fresh run then gives just the list and the bytes that it showed.
12. An approved run loses no file, of those that it scanned, that its preview didn't show as lost. An unapproved run takes no step after a scan that finds more to lose than the limit.
13. An interruption alone never makes me approve a run again.
14. A path that holds a file before and after a run has the permissions that I gave it.
15. An interruption alone never changes the permissions that a run ends with.
16. Within the limit that README.md gives, a file that I only rename during a push stays on the server. A folder that nobody is changing is never refused for that.
17. With no caller there, the server never adds a change to a run's list.
18. What I have at a protected path makes no difference to a run, or to its retry.

## Other rules that a user would notice
- The operator names the protected paths, and a caller can't add to them or lift them. A caller needs a token.
- A match means names, contents and folders, and not modes, owners or times. A caller's links and top-level `.mirror` are left out.
- Protecting a link keeps the link alone, since one such as `latest` often points at something that callers should update.
- Within a run, a file whose size and time are unchanged needn't be read again, but only at a path where the run has itself read or put that file. A scan reads a file once for all of its hard links.
- A full disk may refuse any run, even one that only removes files, until the operator frees some room.
- An empty listing is valid, and empties the folder if the limit or an approval allows that.
- A listed path that's protected, or in `.mirror`, is ignored without a word. Protected content is never the source of a copy, so the same content has to be sent if it's wanted elsewhere.
- Listings that differ only in such paths are the same listing, by the paths that are protected at the retry. So are two where only one has a folder above a protected path, and names that path too. A mark still covers that folder, and a run still creates it.
- The folders above a protected path stay while that path exists. A listing that has a file in place of one is refused, and so is any run while a link is in place of one.
- Links, pipes and devices aren't mirrored. `push` skips them with a warning, and the server removes its own without following them.
- A path that holds a file before and after a run keeps its nine permission bits, whatever the umask, and never shows its new content with others. If its content changes, it ends with no set-user-ID, set-group-ID or sticky bit.
- The permissions that count are those at the last scan before the steps begin. A later edit is put right with those at the scan that found it.
- At any other path, a moved file keeps its mode, and a new or copied one gets the server's defaults. So does one that moves away from a path above a protected one, since it's copied and not renamed.
- A file that's listed as moved is the one that moves, whatever content an earlier run left waiting, and however the steps are cut off.
- A file that's renamed keeps its owner, group and times. Permissions don't affect a list, the bytes sent, a loss or a mark.
- The tree doesn't change until all new content has arrived and all copies are made, so the disk needs room for those beside the old files. While the steps run, a reader can see a mix of the two trees, but never part of a file. A moving file can be at neither of its paths for a while.
- A file that a move or a copy overwrites is also listed as removed. Among files with the same content, a move keeps its name if it can.
- One run goes on at a time. Another caller waits 5 s, and then gets `ERR busy`. A caller who is silent for a minute, or takes half an hour over a listing or a batch, loses their turn.
- The server remembers one run. A different listing replaces it, along with its list of changes and any fetched or set-aside content that the new listing doesn't want. One that's refused before or at its first scan, for any reason, replaces nothing.
- A file that cut-off steps have set aside doesn't count as lost. If a different listing moves it to a path that holds no file, it has its own permissions, and not those that the steps gave it.
- For a different listing, a path that cut-off steps left empty held nothing, so a new file there gets the server's defaults.
- A moving file that can't be given its new path's permissions is copied, and the run isn't refused. It then has the server's owner and group, and a new time.
- When cut-off steps are finished, a path that holds a file goes by the new scan's permissions, and any other gets those that the steps would have given it.
- A hard link that's made to a moving file after the scan can end the run with `ERR disk`, rather than have its permissions changed.
- An interruption loses at most one batch, which is about eight pieces' worth of bytes. Three batches in a row that bring nothing intact end the run.
- Whatever cuts the steps off, the server finishes them at its next start, without the caller, if that adds no line to the run's list and the limit or the approval allows it. Otherwise it changes nothing, logs why, and the run waits for a caller. After `ERR disk`, they wait for that start or for the next run.
- Each run reads every unprotected file once, and fails if it can't. What others edit during a run is put right too, unless the edit keeps the file's size and time.
- An edit that comes between a scan and a step can end the run with `ERR disk`, as when a copy's source has changed or a move's destination is taken. A run that's undone five times ends with `ERR unstable`. Either way, the caller can just try again.
- A second server on the same folder refuses to start.
- `lost` lines are sorted as they're written, with their `%XX`.
- A mark covers the unprotected paths of both trees. It doesn't cover whether a protected path exists, what a link points to, or anything in `.mirror`.
- A word that isn't 1 to 64 letters and digits is no mark. After `END` it gets `ERR bad`, and after `--approve` it exits with 2.
- An approval takes the limit's place. A wrong mark, or a loss that the preview didn't count, is stale even within the limit or without one.
- Until its steps begin, an interrupted run needs its mark again. A fresh mark for a remembered run is remembered at once, and the old one is then stale.
