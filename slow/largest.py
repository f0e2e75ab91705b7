#!/usr/bin/env python3
"""Takes the largest listing that the server allows through each kind of run. It takes minutes.

Run it in an empty folder, with the server in PROGRAM, push's folder in BIN and a free PORT.
"""
import os
import sys

sys.dont_write_bytecode = True
sys.path.insert(0, os.path.join(os.path.dirname(__file__), "..", "test"))
from harness import Server, first_reply, mode, preview, push, tree, write

FOLDERS, FILES_IN_EACH = 1000, 999  # a million paths in all
PADDING = "x" * 120  # brings them close to 128 MiB


def folder_modes():
    """Yields each of the server's files, with a mode that the next folder's don't have."""
    for folder in range(FOLDERS):
        for file in range(FILES_IN_EACH):
            yield f"copy/new{folder}/{PADDING}{file}", [0o600, 0o755][folder % 2]


for folder in range(FOLDERS):
    for file in range(FILES_IN_EACH):
        write(f"work/old{folder}/{PADDING}{file}", b"%d %d" % (folder, file))

with Server("--max-loss", "0") as server:
    assert first_reply(f"FOLDER {i}\n" for i in range(1_000_001)).startswith("ERR large ")
    assert push("all new")[-1].startswith("1,000,000 changes, ")
    assert push("no change") == ["0 changes, 0 bytes of content sent"]

    for folder in range(FOLDERS):
        os.rename(f"work/old{folder}", f"work/new{folder}")
    totals, _ = preview("a preview of all moved")
    assert totals == "1,001,000 changes, 0 bytes of content to send, 0 files to lose"
    assert push("all moved")[-1] == "1,001,000 changes, 0 bytes of content sent"

    for path, bits in folder_modes():
        os.chmod(path, bits)
    os.rename("work/new0", "work/spare")
    for folder in range(1, FOLDERS):
        os.rename(f"work/new{folder}", f"work/new{folder - 1}")
    os.rename("work/spare", f"work/new{FOLDERS - 1}")
    assert push("all in rings")[-1] == "999,000 changes, 0 bytes of content sent"
    assert tree("copy") == tree("work")

    # The journal is largest when it has a whole listing and a whole tree of losses.
    for folder in range(FOLDERS):
        for file in range(FILES_IN_EACH):
            write(f"work/new{folder}/{PADDING}{file}", b"%d, %d" % (folder, file))
    totals, mark = preview("a preview of all changed")
    assert totals.endswith(" 999,000 files to lose")
    assert push("all changed", "--approve", mark)[-1].startswith("999,000 changes, ")
    assert all(mode(path) == bits for path, bits in folder_modes())

    assert first_reply([]) == "ERR loss 999000 0\n"
    mark = first_reply([], "PREVIEW").split()[-1]
    assert first_reply([], f"END {mark}") == "DONE 1000000 0\n"
    assert tree("copy") == {}
    print(f"the server's peak memory was {server.peak_megabytes()} MB")
