#!/usr/bin/env python3
"""Renames a folder while the real push reads 20,100 files."""
import glob
import os
import subprocess
import sys
import time

sys.dont_write_bytecode = True
from harness import Server, push, start_push, tree, write

for path in [f"a/{i}" for i in range(100)] + [f"m/{i // 100}/{i}" for i in range(20_000)]:
    write(f"copy/{path}", path.encode())
    write(f"work/{path}", path.encode())

with Server():
    for options in [[], ["--preview"]]:
        for delay in [0, 0.005, 0.02, 0.05, 0.1]:
            caller = start_push(*options, stderr=subprocess.PIPE)
            time.sleep(delay)
            os.rename("work/a", "work/z")
            printed, complaint = caller.communicate()
            if caller.returncode == 0:
                assert "\n102 changes, 0 bytes" in printed or printed.startswith("0 changes")
                assert "lost " not in printed
            else:
                assert caller.returncode == 1 and "the folder changed" in complaint
            assert len(glob.glob("copy/[az]/*")) == 100
            os.rename("work/z", "work/a")
            assert push("after a rename")[-1].endswith(" 0 bytes of content sent")
assert tree("copy") == tree("work")
