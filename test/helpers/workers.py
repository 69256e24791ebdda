"""Starts and stops the built program, $PROGRAM, sends it datagrams and reads its tables."""
import contextlib
import os
import pathlib
import socket
import subprocess
import tempfile
import time

from helpers import DEMO

PROGRAM, PORT = os.environ["PROGRAM"], int(os.environ["PORT"])
DEMO_MAP = DEMO / "wiring.txt"
LINE_OF_TWO = "switch ta 1\nswitch tb 2\nrack a 10.0.1.0/24\nrack b 10.0.2.0/24\nlink a ta\nlink b tb\nlink ta tb\n"


def command(wiring, *options, out="tables", host="127.0.0.1", port=PORT):
    return [PROGRAM, "--wiring", wiring, "--out", out, "--listen", f"{host}:{port}", *options]


@contextlib.contextmanager
def running(command, **popen_options):
    """Runs the block beside the program, and kills that if it's still running afterward."""
    with subprocess.Popen(command, **popen_options) as process:
        try:
            yield process
        finally:
            process.kill()


def says_it_is_listening(process):
    return process.stdout.readline().startswith(b"listening")


def stop(process, timeout):
    process.terminate()
    assert process.wait(timeout) == 0, process


@contextlib.contextmanager
def worker(wiring, *options, out="tables", port=PORT, stop_timeout=120, **popen_options):
    """Runs the block while a worker listens, and then expects it to stop cleanly on SIGTERM."""
    with running(command(wiring, *options, out=out, port=port), stdout=subprocess.PIPE, **popen_options) as process:
        assert says_it_is_listening(process)
        yield process
        wait_until_read(port)
        stop(process, stop_timeout)


def expect_clean_stop(output, wait_minutes=5, host="127.0.0.1"):
    """Stops a new worker that has this standard output. It has to save every table, and log nothing."""
    out = f"{tempfile.mkdtemp(dir='.')}/tables"
    arguments = command(DEMO_MAP, "--wait", f"{wait_minutes}m", out=out, host=host)
    with running(arguments, stdout=output, stderr=subprocess.PIPE) as process:
        while not os.path.exists(out) and process.poll() is None:
            time.sleep(0.1)
        time.sleep(1)
        process.terminate()
        _, log = process.communicate(timeout=60 + wait_minutes)
    assert (process.returncode, log) == (0, b""), (process.returncode, log)

    # One more minute may have begun while it ran.
    assert len(os.listdir(out)) - wait_minutes in (1, 2)


def send(datagrams, port=PORT):
    with socket.socket(type=socket.SOCK_DGRAM) as out:
        for datagram in datagrams:
            out.sendto(datagram, ("127.0.0.1", port))


def wait_until_read(port=PORT):
    """Waits until the worker's socket is empty, so that a slow machine drops nothing."""
    for _ in range(60_000):
        with open("/proc/net/udp") as sockets:
            rows = [line.split() for line in sockets]
        if all(row[4].endswith(":00000000") for row in rows if row[1].endswith(f":{port:04X}")):
            return
        time.sleep(0.001)
    raise TimeoutError("the worker has stopped reading")


def last_minute():
    """Returns the start and the end of the last whole minute, in milliseconds."""
    end = int(time.time()) // 60 * 60_000
    return end - 60_000, end


def table_name(start_ms):
    return time.strftime("%Y-%m-%dT%H%MZ.csv", time.gmtime(start_ms // 1000))


def table(start_ms, folder="tables"):
    return pathlib.Path(folder, table_name(start_ms)).read_text().splitlines()
