"""Standard outputs that stop taking bytes, and a worker that's stopped while it has one."""
import contextlib
import math
import os
import pty
import socket
import subprocess
import tempfile
import time

from helpers.workers import DEMO_MAP, command, running


def terminal():
    return pty.openpty()[1]


def pipe():
    return os.pipe()[1]


def unix_socket():
    return [end.detach() for end in socket.socketpair()][0]


def tcp_socket():
    """With buffers of these sizes, Linux gives each one the same room."""
    listener = socket.create_server(("127.0.0.1", 0))
    listener.setsockopt(socket.SOL_SOCKET, socket.SO_RCVBUF, 4096)
    output = socket.create_connection(listener.getsockname())
    output.setsockopt(socket.SOL_SOCKET, socket.SO_SNDBUF, 16384)
    listener.detach()
    return output.detach()


def closed_terminal():
    reader, output = pty.openpty()
    os.close(reader)
    return output


def write_up_to(output, limit=math.inf):
    """Returns how many bytes it took. The system may pass some on meanwhile, and so make more room."""
    count = 0
    os.set_blocking(output, False)
    for _ in range(3):
        with contextlib.suppress(BlockingIOError):
            while count < limit:
                count += os.write(output, b".")
        time.sleep(0.1)
    os.set_blocking(output, True)
    return count


def with_room(make_output, room):
    output = make_output()
    write_up_to(output, write_up_to(make_output()) - room)
    return output


def expect_clean_stop(output, wait_minutes=5, host="127.0.0.1"):
    out = f"{tempfile.mkdtemp(dir='.')}/tables"
    arguments = command(DEMO_MAP, "--wait", f"{wait_minutes}m", out=out, host=host)
    with running(arguments, stdout=output, stderr=subprocess.PIPE) as process:
        while not os.path.exists(out) and process.poll() is None:
            time.sleep(0.1)
        time.sleep(1)
        process.terminate()
        _, log = process.communicate(timeout=60 + wait_minutes)
    assert (process.returncode, log) == (0, b""), (process.returncode, log)

    # One more minute may have begun while it ran.
    assert len(os.listdir(out)) - wait_minutes in (1, 2)
