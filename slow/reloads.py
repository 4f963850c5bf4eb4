#!/usr/bin/env python3
"""Reloads the built server at its largest sizes. PROGRAM is its path, and the arguments may name
the checks to run. It needs Linux, and a machine with nothing else to do."""
import collections
import contextlib
import itertools
import multiprocessing
import os
import signal
import socket
import sys
import time

sys.path.insert(0, os.path.join(os.path.dirname(os.path.abspath(__file__)), "..", "test"))
from harness import TABLE_SIZE, bitmaps, check, list_keypads, logged, run_checks, running, sealed, wait_until_logged


def fixed_port():
    with socket.socket(type=socket.SOCK_DGRAM) as probe:
        probe.bind(("127.0.0.1", 0))
        return probe.getsockname()[1]


def socket_state(udp):
    """Returns how many bytes wait in the server's socket, and how many datagrams it has lost."""
    with open("/proc/net/udp") as table:
        row = next(row for row in map(str.split, table) if row[1].endswith(":%04X" % udp.getpeername()[1]))
    return int(row[4].split(":")[1], 16), int(row[-1])


def send_all(udp, datagrams):
    """Sends them no faster than the server reads them."""
    for at in range(0, len(datagrams), 200):
        for datagram in datagrams[at : at + 200]:
            udp.send(datagram)
        while socket_state(udp)[0] > 0:
            pass
    assert socket_state(udp)[1] == 0


@contextlib.contextmanager
def counting(checker):
    """Plays the checker in another process. Afterward, the result counts each device and PIN."""

    def serve(pipe):
        received = b""
        checker.settimeout(1)
        while True:
            try:
                with checker.accept()[0] as connection, connection.makefile("rb") as lines:
                    received += lines.read()
            except TimeoutError:
                if pipe.poll():
                    return pipe.send(received.decode())

    checker.listen()
    pins = collections.Counter()
    ours, theirs = multiprocessing.Pipe()
    process = multiprocessing.get_context("fork").Process(target=serve, args=(theirs,), daemon=True)
    process.start()
    try:
        yield pins
        ours.send("stop")
        pins.update((int(words[0]), words[1]) for words in map(str.split, ours.recv().splitlines()))
    finally:
        process.kill()  # If this check has failed, the next still needs a quiet machine.


def typing(keypads, scans, times):
    """Returns the datagrams of keypads that each type 1234# so many times, after a few idle scans."""
    typed = list(bitmaps("1234#" * times, 3))
    scripts = [[0] * idle + typed + [0] * scans for idle in range(30)]
    return [sealed(device, at, scripts[device % 30][at]) for at in range(scans) for device in range(keypads)]


def send_evenly(udp, datagrams, per_second):
    began_at, sent = time.monotonic(), 0
    while sent < len(datagrams):
        due = min(int((time.monotonic() - began_at) * per_second), sent + 32)
        for datagram in datagrams[sent:due]:
            udp.send(datagram)
        sent = due


def reload_while_typing(listed, keypads, rate, seconds, times, signal_at, port, prepare=lambda udp: None):
    datagrams = typing(keypads, round(rate * seconds), times)
    per_second = keypads * rate
    earlier, later = datagrams[: round(per_second * signal_at)], datagrams[round(per_second * signal_at) :]
    list_keypads(range(listed))
    options = ["--keys", "keys", "--state", "state", "--max-devices", str(listed)]
    with running(*options, "--entry-timeout", "10m", port=port) as (server, udp, checker), counting(checker) as pins:
        prepare(udp)
        send_evenly(udp, earlier, per_second)
        assert socket_state(udp)[1] == 0, "this machine loses scans at this rate, even without a reload"
        server.send_signal(signal.SIGHUP)
        send_evenly(udp, later, per_second)
        wait_until_logged("reloaded the keys")
        lost = socket_state(udp)[1]
    right = collections.Counter({(device, "1234"): times for device in range(keypads)})
    assert pins == right, f"{(right - pins).total()} PINs were lost or wrong, and {lost} scans were lost"


@check
def check_busy_site_with_small_socket():
    reload_while_typing(listed=65_536, keypads=10_000, rate=10, seconds=6, times=1, signal_at=2.5, port=0)


@check
def check_busy_site_with_longest_list():
    reload_while_typing(TABLE_SIZE, keypads=3_000, rate=50, seconds=3.6, times=5, signal_at=1.5, port=fixed_port())


@check
def check_busy_site_while_all_others_are_shut_out():
    def begin_entries_and_unlist(udp):
        send_all(udp, [sealed(device, at, 1) for device in range(3_000, TABLE_SIZE) for at in range(3)])
        list_keypads(range(3_000))

    reload_while_typing(TABLE_SIZE, 3_000, 50, 9, 14, 0.5, fixed_port(), prepare=begin_entries_and_unlist)


@check
def check_dropping_every_entry():
    """Every keypad but 0 has an unfinished entry, which a reload drops, or else SIGTERM does."""
    presses = [sealed(device, 0, 1) for device in range(1, TABLE_SIZE)]
    pounds = [sealed(device, *scan) for device in range(1, TABLE_SIZE, 500) for scan in [(1, 0), (2, 1 << 11)]]
    for has_reload in [True, False]:
        options = ["--keys", "keys", "--state", f"dropped-{has_reload}", "--max-devices", str(TABLE_SIZE)]
        options += ["--debounce", "1", "--entry-timeout", "10m"]
        list_keypads(range(TABLE_SIZE))
        with running(*options, port=fixed_port()) as (server, udp, checker), counting(checker) as pins:
            send_all(udp, presses)
            typed, sequences = 0, itertools.count()
            if has_reload:
                list_keypads(range(1))
                server.send_signal(signal.SIGHUP)
                began_at = time.monotonic()
                while time.monotonic() < began_at + 3 or "reloaded" not in logged():
                    assert time.monotonic() < began_at + 60, "the reload never finished"
                    typed += 1
                    for bitmap in bitmaps("12#", 1):
                        udp.send(sealed(0, next(sequences), bitmap))
                        time.sleep(0.003)
            server.terminate()
            assert server.wait(6) == 0
        assert pins == collections.Counter({(0, "12"): typed}), f"of {typed} PINs, it got {pins}"
        assert "save" not in logged()

        list_keypads(range(TABLE_SIZE))
        with running(*options, port=fixed_port()) as (_, udp, checker), counting(checker) as pins:
            send_all(udp, presses + pounds)
        assert not pins, f"{len(pins)} dropped digits came back"


if __name__ == "__main__":
    run_checks()
