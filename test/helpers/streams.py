"""Descriptors that nobody reads, to give the program as its standard output or error."""
import contextlib
import math
import os
import pty
import socket
import time


def terminal():
    return pty.openpty()[1]


def pipe():
    return os.pipe()[1]


def unix_socket():
    return [end.detach() for end in socket.socketpair()][0]


def tcp_socket():
    """With buffers of these sizes, Linux gives each one the same room."""
    listener = socket.create_server(("127.0.0.1", 0))
    listener.setsockopt(socket.SOL_SOCKET, socket.SO_RCVBUF, 4096)
    output = socket.create_connection(listener.getsockname())
    output.setsockopt(socket.SOL_SOCKET, socket.SO_SNDBUF, 16384)
    listener.detach()
    return output.detach()


def closed_pipe():
    reader, output = os.pipe()
    os.close(reader)
    return output


def closed_terminal():
    reader, output = pty.openpty()
    os.close(reader)
    return output


def fill(output, limit=math.inf):
    """Writes dots up to the limit or until there's no room, and returns how many it wrote."""
    count = 0
    os.set_blocking(output, False)
    for _ in range(3):  # The system may pass some on meanwhile, and so make more room.
        with contextlib.suppress(BlockingIOError):
            while count < limit:
                count += os.write(output, b".")
        time.sleep(0.1)
    os.set_blocking(output, True)
    return count


def full(make_output):
    output = make_output()
    fill(output)
    return output


def with_room(make_output, room):
    output = make_output()
    fill(output, fill(make_output()) - room)
    return output
