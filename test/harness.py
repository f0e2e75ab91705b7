"""Runs the built server and push on real folders, for the scripts in test/ and slow/."""
import hashlib
import os
import socket
import subprocess
import time

TOKEN = "0123456789abcdef"
PORT = int(os.environ["PORT"])


class Server:
    def __init__(self, *options, umask=0o022):
        self.process = subprocess.Popen(
            [os.environ["PROGRAM"], "--listen", f"127.0.0.1:{PORT}", "--folder", "copy", *options],
            env={**os.environ, "TOKENS": f"test:{TOKEN}"},
            stdout=subprocess.PIPE,
            umask=umask,
        )
        assert self.process.stdout.readline().startswith(b"listening on ")

    def __enter__(self):
        return self

    def __exit__(self, *_):
        self.process.kill()
        self.process.wait()

    def megabytes_read(self):
        with open(f"/proc/{self.process.pid}/io") as counts:
            return next(int(line.split()[1]) for line in counts if "rchar" in line) >> 20

    def peak_megabytes(self):
        with open(f"/proc/{self.process.pid}/status") as status:
            return next(int(line.split()[1]) for line in status if "VmHWM" in line) // 1024


def start_push(*options, stderr=None):
    return subprocess.Popen(
        [f"{os.environ['BIN']}/push", "--server", f"127.0.0.1:{PORT}", "--folder", "work"]
        + list(options),
        env={**os.environ, "TOKEN": TOKEN},
        stdout=subprocess.PIPE,
        stderr=stderr,
        text=True,
    )


def push(title, *options):
    """Returns the lines that push prints. A run's last has the totals."""
    began = time.monotonic()
    process = start_push(*options)
    lines = process.communicate()[0].splitlines()
    assert process.returncode == 0, title
    print(f"{title}: {lines[-1]}, in {time.monotonic() - began:.1f} s", flush=True)
    return lines


def preview(title):
    """Returns the totals that push --preview prints, and its mark."""
    *_, totals, advice = push(title, "--preview")
    return totals, advice.split()[-1]


def first_reply(listing, ending="END"):
    """Sends the lines of a listing by hand, and returns the first line of the reply."""
    with socket.create_connection(("127.0.0.1", PORT)) as connection:
        replies = connection.makefile()
        connection.sendall(f"MIRROR {TOKEN}\n".encode())
        assert replies.readline() == "OK\n"
        connection.sendall("".join(listing).encode() + f"{ending}\n".encode())
        return replies.readline()


def write(path, content):
    os.makedirs(os.path.dirname(path), exist_ok=True)
    with open(path, "wb") as file:
        file.write(content)


def mode(path):
    return os.lstat(path).st_mode & 0o7777


def tree(top, skip=(".mirror",)):
    """Maps each name below a folder to its checksum or its own tree, without following links."""
    found = {}
    for entry in os.scandir(top):
        if entry.name in skip:
            continue
        if entry.is_dir(follow_symlinks=False):
            found[entry.name] = tree(entry.path, ())
        elif entry.is_file(follow_symlinks=False):
            with open(entry.path, "rb") as file:
                found[entry.name] = hashlib.sha256(file.read()).digest()
        else:
            found[entry.name] = "special"
    return found


def wait_until(condition):
    deadline = time.monotonic() + 300
    while not condition():
        assert time.monotonic() < deadline, "waited too long"
        time.sleep(0.001)
