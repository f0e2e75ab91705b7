#!/usr/bin/env python3
"""What a simulated disk can't show: real links, odd names, umasks, large files and real kills."""
import os
import shutil
import socket
import sys
from hashlib import sha256

sys.dont_write_bytecode = True
from harness import PORT, TOKEN, Server, mode, preview, push, start_push, tree, wait_until, write


def odd_names_and_links():
    write("outside/precious", b"precious")
    write("copy/keep/secret", b"secret")
    os.symlink("../outside", "copy/door")
    os.symlink("../outside/precious", "copy/window")
    os.mkfifo("copy/pipe")
    write("work/door/precious", b"new")
    write("work/window", b"new")
    write("work/keep/secret", b"overwritten")
    for name in [b"a b\n%41", b"\xff\xfe", "é".encode(), b"n" * 255, b"deep/" * 200 + b"end"]:
        write(b"work/" + name, name)
    os.mkdir("work/empty")

    before = tree("outside"), tree("copy/keep"), os.stat("copy/keep/secret").st_ctime_ns
    with Server("--protect", "keep") as server:
        push("odd names and links")
        server.process.terminate()
        assert server.process.wait(20) == 0
    assert tree("copy", (".mirror", "keep")) == tree("work", ("keep",))
    assert before == (tree("outside"), tree("copy/keep"), os.stat("copy/keep/secret").st_ctime_ns)


def a_path_longer_than_a_caller_can_list():
    os.mkdir("work")
    write("copy/deep/end", b"")
    for _ in range(100):
        os.mkdir("copy/outer")
        os.rename("copy/deep", "copy/outer/" + "n" * 255)
        os.rename("copy/outer", "copy/deep")

    with Server():
        lines = push("a very long path on the server")
    assert lines.pop() == "102 changes, 0 bytes of content sent"
    assert lines.pop() == "removed deep/" + ("n" * 255 + "/") * 100 + "end"
    assert tree("copy") == {}


def a_server_that_asks_for_too_much():
    write("outside/secret", b"secret")
    write("work/listed", b"listed")
    write("work/.mirror/secret", b"secret")
    os.symlink("../outside/secret", "work/link")
    os.mkdir("copy")

    with socket.create_server(("127.0.0.1", PORT)) as listener:
        listener.settimeout(60)
        for path in ["later", ".mirror/secret", "link", "../outside/secret"]:
            caller = start_push()
            with listener.accept()[0] as connection, connection.makefile("rb") as requests:
                connection.settimeout(60)
                requests.readline()
                connection.sendall(b"OK\n")
                assert requests.readline().startswith(b"FILE listed ")
                assert requests.readline() == b"END\n"
                write("work/later", b"secret")
                connection.sendall(f"NEED 1\n{path} 0 6\n".encode())
                assert requests.read(1) == b"", path
            assert caller.wait() == 1
            os.remove("work/later")


def the_largest_piece():
    size = 16 << 20
    content = os.urandom(size + 1)
    with Server("--piece-size", str(size)), socket.create_connection(("127.0.0.1", PORT)) as caller:
        replies = caller.makefile()
        caller.sendall(f"MIRROR {TOKEN}\n".encode())
        assert replies.readline() == "OK\n"
        caller.sendall(f"FILE a 16777217 {sha256(content).hexdigest()}\nEND\n".encode())
        need = [replies.readline() for _ in range(3)]
        assert need == ["NEED 2\n", "a 0 16777216\n", "a 16777216 1\n"]
        for piece in [content[:size], content[size:]]:
            caller.sendall(f"PIECE {sha256(piece).hexdigest()}\n".encode() + piece)
        assert [replies.readline() for _ in range(2)] == ["DONE 1 16777217\n", "added a\n"]
    write("work/a", content)
    assert tree("copy") == tree("work")


def killed_in_a_large_file():
    size = 200 << 20
    write("work/large", os.urandom(1 << 20) * 200)
    incoming = "copy/.mirror/incoming"
    with Server():
        caller = start_push()
        wait_until(lambda: any(entry.stat().st_size > 16 << 20 for entry in os.scandir(incoming)))
    assert caller.wait() == 1

    with Server() as server:
        sent = int(push("the rest of a large file")[-1].split()[2].replace(",", ""))
        assert sent <= size - (16 << 20)
        os.rename("work/large", "work/renamed")
        assert push("its rename") == ["moved large renamed", "1 change, 0 bytes of content sent"]
        assert server.peak_megabytes() < 100
    assert tree("copy") == tree("work")


def killed_in_a_long_ring():
    count = 20_000  # enough that the kill comes before the last step
    for i in range(count):
        write(f"copy/{i}", b"%d" % i)
        write(f"work/{(i + 1) % count}", b"%d" % i)
    with Server():
        caller = start_push()
        wait_until(lambda: os.listdir("copy/.mirror/held"))
    assert caller.wait() == 1

    with Server():
        wait_until(lambda: not os.listdir("copy/.mirror/held"))
        assert tree("copy") == tree("work")
        lines = push("a ring that the server finished alone")
    assert lines.pop() == f"{count:,} changes, 0 bytes of content sent"
    assert sorted(lines) == sorted(f"moved {i} {(i + 1) % count}" for i in range(count))


def permissions_under_a_strict_umask():
    before = {"run.sh": 0o755, "team": 0o666, "set-user": 0o6755, "a": 0o600, "b": 0o444}
    for name, bits in before.items():
        write(f"copy/{name}", name.encode())
        os.chmod(f"copy/{name}", bits)
        write(f"work/{name}", {"a": "b", "b": "a"}.get(name, name.upper()).encode())
    write("work/new", b"TEAM")
    os.link("copy/a", "outside-twin")
    twin, renamed = os.stat("outside-twin"), os.stat("copy/b")

    with Server(umask=0o027):
        push("permissions under a strict umask")
    assert tree("copy") == tree("work")
    after = {name: mode(f"copy/{name}") for name in os.listdir("work")}
    assert after == {**before, "set-user": 0o755, "new": 0o640}
    assert os.stat("outside-twin").st_mode == twin.st_mode
    assert os.path.samestat(os.stat("copy/a"), renamed)
    assert os.stat("copy/a").st_mtime_ns == renamed.st_mtime_ns


def killed_in_a_ring_of_modes():
    count = 20_000
    modes = {f"copy/{i}": [0o600, 0o755, 0o644, 0o444][i % 4] for i in range(count)}
    for i in range(count):
        write(f"copy/{i}", b"%d" % i)
        os.chmod(f"copy/{i}", modes[f"copy/{i}"])
        write(f"work/{(i + 1) % count}", b"%d" % i)

    # The first kill comes as the files are set aside, and the second as they're put back.
    with Server():
        caller = start_push()
        wait_until(lambda: not os.path.exists("copy/0"))
    assert caller.wait() == 1
    assert all(mode(path) == bits for path, bits in modes.items() if os.path.exists(path))
    with Server():
        wait_until(lambda: os.path.exists("copy/0"))
    assert all(mode(path) == bits for path, bits in modes.items() if os.path.exists(path))

    with Server():
        wait_until(lambda: not os.listdir("copy/.mirror/held"))
        totals = push("a ring of modes that was killed twice")[-1]
    assert totals == f"{count:,} changes, 0 bytes of content sent"
    assert tree("copy") == tree("work")
    assert all(mode(path) == bits for path, bits in modes.items())


def killed_in_an_approved_loss():
    count = 20_835
    for i in range(count):
        write(f"copy/{i}", b"%d" % i)
    os.mkdir("work")
    with Server("--max-loss", "100"):
        assert start_push().wait() == 1
        totals, mark = preview("a preview from an empty folder")
        assert totals == "20,835 changes, 0 bytes of content to send, 20,835 files to lose"
        caller = start_push("--approve", mark)
        wait_until(lambda: not os.path.exists("copy/9999"))  # the first to go
    assert caller.wait() == 1

    with Server("--max-loss", "0"):
        wait_until(lambda: os.listdir("copy") == [".mirror"])
        lines = push("a loss that the server finished alone", "--approve", mark)
    assert lines.pop() == "20,835 changes, 0 bytes of content sent"
    assert lines == sorted(f"removed {i}" for i in range(count))


def each_file_is_read_once():
    a, b, linked, new = (os.urandom(1 << 20) * 8 for _ in range(4))
    for name, content in {"a": a, "b": b, "link0": linked}.items():
        write(f"copy/{name}", content)
    for name, content in {"a": b, "b": a, "c": a, "link0": linked, "moved": linked}.items():
        write(f"work/{name}", content)
    for name in ["link1", "link2"]:
        os.link("copy/link0", f"copy/{name}")
    write("work/new", new)

    with Server() as server:
        before = server.megabytes_read()
        push("a swap, a copy, hard links and a new file")

        # Three files are scanned, one is copied, and the new one is read back.
        assert server.megabytes_read() - before == 5 * 8
    assert tree("copy") == tree("work")


for case in [
    odd_names_and_links,
    a_path_longer_than_a_caller_can_list,
    a_server_that_asks_for_too_much,
    the_largest_piece,
    killed_in_a_large_file,
    killed_in_a_long_ring,
    permissions_under_a_strict_umask,
    killed_in_a_ring_of_modes,
    killed_in_an_approved_loss,
    each_file_is_read_once,
]:
    case()
    shutil.rmtree("copy")
    shutil.rmtree("work")
