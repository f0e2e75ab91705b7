# Notes

## Open questions about the spec
- **Who names the protected paths?** The spec doesn't say. Here the server's operator does, and a caller can't add to them or lift them.
- **Who may call?** The spec has no sign-in, but a run deletes files. Here a caller needs a token.
- **What does "match exactly" cover?** A listing has paths, sizes and checksums. So here it's names, contents and folders, and not modes, owners or times.

## Rules that must always hold
1. Reorganizing never destroys my content: no step overwrites or removes content that a later step still needs.
2. A file that I only renamed or copied costs no content bytes.
3. When I'm told that a run is done, the two trees match exactly, apart from protected paths.
4. Protected paths are never touched, and neither is anything outside the folder.
5. Content that was damaged on the way never gets into the folder.
6. An interrupted run carries on. I don't send confirmed pieces again, and the list at the end has all of the run's changes.
7. Nobody without a token changes the folder, and two callers' runs never mix.
