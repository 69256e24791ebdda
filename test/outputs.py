"""Standard outputs that stop taking bytes, and a worker that's stopped while it has one."""
import contextlib
import os
import pty
import subprocess
import tempfile
import time

from harness import DEMO, PORT


def terminal():
    return pty.openpty()[1]


def capacity(make_output):
    """How many bytes it takes, one at a time. The system may pass some on and make more room."""
    output, count = make_output(), 0
    os.set_blocking(output, False)
    for _ in range(3):
        with contextlib.suppress(BlockingIOError):
            while True:
                count += os.write(output, b".")
        time.sleep(0.1)
    return count


def filled(make_output, count):
    output = make_output()
    for _ in range(count):
        os.write(output, b".")
    return output


def expect_clean_stop(output, wait_minutes=5, host="127.0.0.1"):
    folder = tempfile.mkdtemp(dir=".")
    command = [os.environ["PROGRAM"], "--wiring", DEMO / "wiring.txt", "--out", f"{folder}/tables"]
    command += ["--listen", f"{host}:{PORT}", "--wait", f"{wait_minutes}m"]
    with subprocess.Popen(command, stdout=output, stderr=subprocess.PIPE) as process:
        try:
            while not os.path.exists(f"{folder}/tables") and process.poll() is None:
                time.sleep(0.1)
            time.sleep(1)
            process.terminate()
            _, log = process.communicate(timeout=60 + wait_minutes)
        finally:
            process.kill()
    assert (process.returncode, log) == (0, b""), (process.returncode, log)

    # One more minute may have begun while it ran.
    assert len(os.listdir(f"{folder}/tables")) - wait_minutes in (1, 2)
