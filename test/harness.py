"""Starts and stops the built program, $PROGRAM, for the scripts beside this file."""
import contextlib
import os
import pathlib
import subprocess
import sys
import time

DEMO = pathlib.Path(__file__).resolve().parent.parent / "demo"
PORT = int(os.environ["PORT"])
sys.path.insert(0, str(DEMO))


@contextlib.contextmanager
def worker(wiring, wait, stderr=None, options=()):
    """Runs the block while the worker listens, and then stops it with SIGTERM."""
    command = [os.environ["PROGRAM"], "--wiring", wiring, "--out", "tables", "--wait", wait]
    command += ["--listen", f"127.0.0.1:{PORT}", *options]
    with subprocess.Popen(command, stdout=subprocess.PIPE, stderr=stderr) as process:
        try:
            assert process.stdout.readline().startswith(b"listening")
            yield process
            wait_until_read()
            process.terminate()
            assert process.wait(timeout=120) == 0
        finally:
            process.kill()


def wait_until_read():
    """Waits until the worker's socket is empty, so that a slow machine drops nothing."""
    for _ in range(60_000):
        with open("/proc/net/udp") as sockets:
            rows = [line.split() for line in sockets]
        if all(row[4].endswith(":00000000") for row in rows if row[1].endswith(f":{PORT:04X}")):
            return
        time.sleep(0.001)
    raise TimeoutError("the worker has stopped reading")


def fill(descriptor):
    """Writes empty lines until there's no room for more."""
    os.set_blocking(descriptor, False)
    with contextlib.suppress(BlockingIOError):
        while True:
            os.write(descriptor, b"\n")
    os.set_blocking(descriptor, True)


def table(start_ms):
    name = time.strftime("%Y-%m-%dT%H%MZ.csv", time.gmtime(start_ms // 1000))
    return pathlib.Path("tables", name).read_text().splitlines()
