"""What the scripts that check the built server share. PROGRAM is its path."""
import contextlib
import hmac
import os
import socket
import struct
import subprocess
import sys
import tempfile
import time
import traceback

TABLE_SIZE = 1_000_000

checks = {}


def check(function):
    """Marks a function for run_checks."""
    checks[function.__name__] = function
    return function


def run_checks():
    """Runs the checks that the arguments name, or else all, and reports each. Exits with 1 if any failed."""
    names = sys.argv[1:] or list(checks)
    if unknown := [name for name in names if name not in checks]:
        sys.exit(f"there's no check called {unknown[0]}, only {', '.join(checks)}")

    os.environ["PROGRAM"] = os.path.abspath(os.environ["PROGRAM"])
    failed = []
    for name in names:
        try:
            with tempfile.TemporaryDirectory() as folder, contextlib.chdir(folder):
                checks[name]()
        except Exception:
            traceback.print_exc()
            failed.append(name)
        print(name, "FAILED" if name in failed else "passed", flush=True)
    if failed:
        sys.exit(f"{len(failed)} of {len(names)} checks failed: {', '.join(failed)}")


@contextlib.contextmanager
def running(*options, port=0):
    """Yields the server, a socket that sends to it, and the checker's socket, not yet listening."""
    with socket.socket() as checker, socket.socket(type=socket.SOCK_DGRAM) as udp, open("log", "w") as log:
        checker.bind(("127.0.0.1", 0))
        checker.settimeout(20)
        addresses = ["--listen", f"127.0.0.1:{port}", "--checker", "127.0.0.1:%d" % checker.getsockname()[1]]
        command = [os.environ["PROGRAM"], *addresses, *options]
        with subprocess.Popen(command, stdout=subprocess.PIPE, stderr=log) as server:
            try:
                udp.connect(("127.0.0.1", int(server.stdout.readline().split(b":")[-1])))
                yield server, udp, checker
            finally:
                server.kill()


def logged():
    with open("log") as log:
        return log.read()


def wait_until_logged(text):
    deadline = time.monotonic() + 20
    while text not in logged():
        assert time.monotonic() < deadline, f"never logged: {text}"
        time.sleep(0.01)


def bitmaps(buttons, scans):
    for button in buttons:
        yield from [1 << "123456789*0#".index(button)] * scans + [0] * scans


def key_of(device):
    return device.to_bytes(32, "big")


def sealed(device, sequence, bitmap):
    head = struct.pack(">4sIII", b"KPD2", device, 1, sequence)
    pad = int.from_bytes(hmac.digest(key_of(device), head, "sha256")[:2], "big")
    body = head + struct.pack(">H", bitmap ^ pad)
    return body + hmac.digest(key_of(device), body, "sha256")[:16]


def key_line(device, key=None):
    return f"{device} {(key or key_of(device)).hex()}\n"


def replace_keys(lines):
    with open("keys.new", "w") as keys:
        keys.writelines(lines)
    os.replace("keys.new", "keys")


def list_keypads(devices):
    replace_keys(map(key_line, devices))
