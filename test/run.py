#!/usr/bin/env python3
"""Checks the built server on real sockets, with its largest table. PROGRAM is its path, and the
arguments may name the checks to run."""
import contextlib
import itertools
import os
import re
import select
import signal
import socket
import struct
import subprocess
import time

from harness import (
    TABLE_SIZE, bitmaps, check, key_line, key_of, list_keypads, logged, replace_keys, run_checks, running, sealed,
    wait_until_logged,
)


def datagram(device, sequence, bitmap):
    return struct.pack(">4sIIH", b"KPD1", device, sequence % 2**32, bitmap)


def next_entries(checker):
    """Returns the lines of the next connection, with E for each expiry."""
    connection, _ = checker.accept()
    with connection, connection.makefile() as lines:
        return re.sub(r"(?m)^(\d+ \d+) \d+ ", r"\1 E ", lines.read())


@check
def check_longest_pin_outlasts_shutdown():
    """The checker only starts to listen after the server has been told to stop."""
    pin = ("1234567890" * 26)[:255]
    with running("--debounce", "1", "--max-digits", "255") as (server, udp, checker):
        for sequence, bitmap in enumerate(bitmaps(pin + "#", 1), start=2**32 - 100):
            udp.send(datagram(17, sequence, bitmap))
            time.sleep(0.002)
        udp.send(bytes(65_507))
        wait_until_logged("size=65507")

        server.terminate()
        time.sleep(0.3)
        checker.listen()
        assert next_entries(checker) == f"17 {pin} E pound\n"
        assert server.wait(10) == 0


def type_in(udp, buttons, sequences):
    for bitmap in bitmaps(buttons, 3):
        udp.send(datagram(17, next(sequences), bitmap))


@check
def check_hung_checker_can_tell_a_line_is_old():
    with running() as (_, udp, checker):
        checker.listen()
        began_at = time.time()
        type_in(udp, "1234#", itertools.count())
        with checker.accept()[0] as connection, connection.makefile() as lines:
            accepted_at = time.time()
            time.sleep(7)
            device, digits, expiry, ending = lines.read().split()
        assert (device, digits, ending) == ("17", "1234", "pound")
        assert began_at + 4.999 <= int(expiry) / 1000 <= accepted_at + 5 < time.time()


@contextlib.contextmanager
def paused(server, seconds):
    server.send_signal(signal.SIGSTOP)
    os.waitpid(server.pid, os.WUNTRACED)
    yield
    time.sleep(seconds)
    server.send_signal(signal.SIGCONT)


@check
def check_hold_up():
    """A PIN waits behind as many other scans as are sure to fit in the socket."""
    with running() as (server, udp, checker):
        checker.listen()
        sequences = itertools.count()
        with paused(server, 1.1):
            for device in range(1_000, 1_150):
                udp.send(datagram(device, 0, 0))
            type_in(udp, "1234#", sequences)
        assert not select.select([checker], [], [], 1)[0], "an old PIN was sent"
        wait_until_logged("held up device=17")

        type_in(udp, "56", sequences)
        with paused(server, 0.2):
            type_in(udp, "78#", sequences)
        assert next_entries(checker) == "17 5678 E pound\n"


def build_backlog(udp, checker):
    """Ends more entries than the checker can buffer, before it listens. Returns their lines' size."""
    checker.setsockopt(socket.SOL_SOCKET, socket.SO_RCVBUF, 1024)
    for device in range(1_000, 2_000):
        for sequence, bitmap in enumerate(bitmaps("1#", 1)):
            udp.send(datagram(device, sequence, bitmap))
        time.sleep(0.001)
    checker.listen()
    return 1_000 * len("1000 1 1799314497250 pound\n")


@check
def check_nothing_is_sent_late():
    """A checker takes the start of a backlog and stalls. It never gets the rest."""
    with running("--debounce", "1") as (server, udp, checker):
        backlog_size = build_backlog(udp, checker)
        time.sleep(6)
        server.terminate()
        assert server.wait(10) == 0

        in_time = 0
        while select.select([checker], [], [], 0)[0]:
            connection, _ = checker.accept()
            with connection, contextlib.suppress(ConnectionResetError):
                connection.settimeout(20)
                arrived = connection.recv(1 << 20, socket.MSG_PEEK)
                in_time += len(connection.recv(len(arrived)))
                assert connection.recv(100) == b"", "entries were sent over 6 seconds late"
        assert 0 < in_time < backlog_size, "the checker never stalled"


@check
def check_unread_entries_are_logged():
    """A checker shuts down its side first, as if it had finished, and then closes without reading."""
    with running("--debounce", "1") as (_, udp, checker):
        build_backlog(udp, checker)
        with checker.accept()[0] as connection:
            assert connection.recv(7, socket.MSG_PEEK) == b"1000 1 "
            connection.shutdown(socket.SHUT_WR)
            time.sleep(0.3)
        wait_until_logged("reason=they weren't all received")


@check
def check_flood():
    """A real keypad still gets through while forged ids churn a full table."""
    with running("--max-devices", str(TABLE_SIZE)) as (server, udp, checker):
        checker.listen()
        started = time.monotonic()
        forged_ids = itertools.count(1_000)

        def flood(count):
            for device in itertools.islice(forged_ids, count):
                udp.send(datagram(device, 0, 1))

        while "evicted" not in logged():
            assert time.monotonic() - started < 50, "the table never filled"
            flood(10_000)
        assert next(forged_ids) - 1_000 > TABLE_SIZE

        # The socket may lose some of a flood, so each button is held for many scans.
        for sequence, bitmap in enumerate(bitmaps("9055#", 200)):
            udp.send(datagram(17, sequence, bitmap))
            flood(100)
        assert next_entries(checker) == "17 9055 E pound\n"

        server.terminate()
        assert server.wait(10) == 0
        assert logged().count("\n") <= 100 + 10 * (time.monotonic() - started)


@check
def check_replay_after_kill():
    """With the longest list of keys, a burst of entries is given once, though the server is killed."""
    list_keypads(range(TABLE_SIZE))
    options = ["--keys", "keys", "--state", "var/state", "--max-devices", str(TABLE_SIZE), "--debounce", "1"]
    devices = range(0, TABLE_SIZE, 50_000)  # as many as are sure to fit in the socket at once

    def type_on_all(udp, buttons):
        for device in devices:
            for sequence, bitmap in enumerate(bitmaps(buttons, 1)):
                udp.send(sealed(device, sequence, bitmap))

    def expect_from_all(checker, digits):
        lines = ""
        while lines.count("\n") < len(devices):
            lines += next_entries(checker)
        assert lines == "".join(f"{device} {digits} E pound\n" for device in devices)

    def refusal():
        command = [os.environ["PROGRAM"], "--listen", "127.0.0.1:0", "--checker", "127.0.0.1:1", *options]
        result = subprocess.run(command, capture_output=True, text=True, timeout=30)
        assert result.returncode == 1
        return result.stderr

    for buttons, digits in [("1#", "1"), ("1#2#", "2")]:
        with running(*options) as (_, udp, checker):
            checker.listen()
            assert "in use" in refusal()
            type_on_all(udp, buttons)
            expect_from_all(checker, digits)

    for name in os.listdir("var/state"):
        with open(f"var/state/{name}", "wb") as file:
            file.write(os.urandom(100))
    assert "damaged" in refusal()


@check
def check_reload_of_longest_list():
    """Keypad 0 keeps typing while all the others are kept, given new keys, and then removed."""
    lines = [key_line(device) for device in range(TABLE_SIZE)]
    rekeyed = lines[:1] + [key_line(device, b"\xf0" + key_of(device)[1:]) for device in range(1, TABLE_SIZE)]
    replace_keys(lines)
    options = ["--keys", "keys", "--state", "reloaded", "--max-devices", str(TABLE_SIZE), "--entry-timeout", "1m"]
    with running(*options) as (server, udp, checker):
        checker.listen()
        sequences = itertools.count()

        def type_slowly(buttons):
            for bitmap in bitmaps(buttons, 3):
                udp.send(sealed(0, next(sequences), bitmap))
                time.sleep(0.005)

        for file, line in [
            (reversed(lines), "added=0 removed=0 changed=0"),
            (lines + ["bad\n"], f"line {TABLE_SIZE + 1} isn't"),
            (rekeyed, f"added=0 removed=0 changed={TABLE_SIZE - 1}"),
            (lines[:1], f"added=0 removed={TABLE_SIZE - 1} changed=0"),
        ]:
            replace_keys(file)
            type_slowly("12")
            server.send_signal(signal.SIGHUP)

            # A hold-up would spoil one of these entries.
            deadline = time.monotonic() + 40
            while True:
                is_reloaded = line in logged()
                type_slowly("34#12")
                assert next_entries(checker) == "0 1234 E pound\n"
                if is_reloaded:
                    break
                assert time.monotonic() < deadline, f"never logged: {line}"
            type_slowly("*")

        udp.send(sealed(1, 0, 0))
        wait_until_logged("unlisted id")
        assert logged().count("\n") == 5


@check
def check_read_that_hangs():
    """Nobody writes to the pipe that takes the file's place. The next reload still works."""
    list_keypads([17])
    with running("--keys", "keys", "--state", "reloaded") as (server, _, _):
        os.remove("keys")
        os.mkfifo("keys")
        server.send_signal(signal.SIGHUP)
        time.sleep(0.3)
        list_keypads([23])
        server.send_signal(signal.SIGHUP)
        wait_until_logged("added=1 removed=1 changed=0")


@check
def check_sighup_without_keys():
    with running() as (server, udp, checker):
        checker.listen()
        sequences = itertools.count()
        type_in(udp, "12", sequences)
        server.send_signal(signal.SIGHUP)
        wait_until_logged("ignored SIGHUP")
        type_in(udp, "34#", sequences)
        assert next_entries(checker) == "17 1234 E pound\n"


if __name__ == "__main__":
    run_checks()
