# Notes

## Rules that must always hold
README.md's limits say where the program is known to fall short of these.
1. Reorganizing never destroys my content: no step overwrites or removes content that a later step still needs.
2. A file that I only renamed or copied costs no content bytes. Within the limit that README.md gives, it stays on the server even if I rename it during a push. A folder that nobody is changing is never refused for that.
3. When I'm told that a run is done, the two trees match exactly, apart from protected paths.
4. Protected paths are never touched, and neither is anything outside the folder. What I have at a protected path makes no difference to the server's run, or to its retry.
5. Content that was damaged on the way never gets into the folder.
6. An interrupted run carries on. I don't send confirmed pieces again, and the list at the end has all of the run's changes. An interruption alone never changes that list or the permissions that the run ends with, and never makes me approve the run again.
7. Nobody without a token changes the folder, and two callers' runs never mix.
8. Once a run's steps have all been carried out, it never overwrites or removes anything more without a line for that in its list. With no caller there, the server never adds a line.
9. No reply shows where the server keeps its folder.
10. A preview changes nothing. If nothing else changes either, a fresh run then gives just the list and the bytes that it showed.
11. An approved run loses no file, of those that it scanned, that its preview didn't show as lost. An unapproved run takes no step after a scan that finds more to lose than the limit.
12. A path that holds a file before and after a run has the permissions that I gave it.

## Other rules that a user would notice

### What's mirrored
- A match means names, contents and folders. Modes, owners and times don't affect it, or a list, the bytes sent, a loss or a mark.
- Links, pipes and devices aren't mirrored. `push` skips them with a warning, and the server removes its own without following them.
- An empty listing is valid, and empties the folder if the limit or an approval allows that.
- Each run reads every unprotected file, once for all of its hard links, and fails if it can't.
- A file that a move or a copy overwrites is also listed as removed.
- Among files with the same content, a move keeps its name if it can. The file that's listed as moved is the one that moves, whatever content an earlier run left waiting, and however the steps are cut off.

### Protected paths
- Only the operator names them. A listed path that's protected, or in the top-level `.mirror`, is ignored without a word.
- Protected content is never the source of a copy, so the same content has to be sent if it's wanted elsewhere.
- The folders above a protected path stay while that path exists. A listing that has a file in place of one is refused, and so is any run while a link is in place of one.
- Whether a retry has the same listing goes by the paths that are protected at the retry. It's also the same if only one of the two has a folder above a protected path, and names that path too. A mark still covers that folder, and a run still creates it.

### While a run goes on
- One run goes on at a time. Another caller waits 5 s, and then gets `ERR busy`. A second server on the same folder refuses to start.
- A connection that hasn't signed in takes no turn, and is closed if it says nothing for 10 s. A caller who is silent for a minute, or takes half an hour over a listing or a batch, loses their turn.
- The tree doesn't change until all new content has arrived and all copies are made, so the disk needs room for those beside the old files. A full disk may refuse any run, even one that only removes files.
- While the steps run, a reader can see a mix of the two trees, but never part of a file. A moving file can be at neither of its paths for a while.
- What others edit during a run is put right too. An edit between a scan and a step can end the run with `ERR disk`, as when a copy's source has changed, a move's destination is taken, or a file that needs other permissions has gained a hard link. A run that's undone five times ends with `ERR unstable`. Either way, the caller can just try again.

### Interruptions
- An interruption loses at most one batch, which is about eight pieces' worth of bytes. Three batches in a row that bring nothing intact end the run.
- The server remembers one run. A different listing replaces it, along with its list of changes and any fetched or set-aside content that the new listing doesn't want. One that's refused before or at its first scan, for any reason, replaces nothing.
- After `ERR disk`, the steps wait for the server's next start or for the next run.
- When cut-off steps are finished, a path that holds a file goes by the new scan's permissions, and any other gets those that the steps would have given it.
- If a different listing moves a set-aside file to a path that holds no file, it has its own permissions, and not those that the steps gave it.

### Previews and marks
- `lost` lines are sorted as they're written, with their `%XX`.
- A mark covers the unprotected paths of both trees. It doesn't cover whether a protected path exists, what a link points to, or anything in `.mirror`.
- A word that isn't 1 to 64 letters and digits is no mark. After `END` it gets `ERR bad`, and after `--approve` it exits with 2.
- An approval takes the limit's place. A wrong mark, or a loss that the preview didn't count, is stale even within the limit or without one.
- Until its steps begin, an interrupted run needs its mark again. A fresh mark for a remembered run is remembered at once, and the old one is then stale.
