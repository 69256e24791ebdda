"""Compares how long a fabric takes to start with all of its links, and without some."""
import os
import resource
import subprocess
import tempfile

from helpers.workers import PROGRAM, command, running, says_it_is_listening


def cpu_seconds(name, is_worker, limit):
    """The time to start listening or to print the witnesses. It's cut off soon after the limit."""
    with running(
        command(name, out=tempfile.mkdtemp(dir=".")) if is_worker else [PROGRAM, "--wiring", name, "--witnesses"],
        stdout=subprocess.PIPE if is_worker else subprocess.DEVNULL,
        preexec_fn=lambda: resource.setrlimit(resource.RLIMIT_CPU, (int(limit) + 2,) * 2),
    ) as process:
        if is_worker:
            has_worked = says_it_is_listening(process)
            os.kill(process.pid, 9)
        _, status, usage = os.wait4(process.pid, 0)
    seconds = usage.ru_utime + usage.ru_stime
    assert seconds > limit or (has_worked if is_worker else status == 0), name
    return seconds


def expect_at_most_triple(title, fabric, share_left_out=0.05):
    fabric.write_map("whole.txt")
    fabric.write_map("sparse.txt", share_left_out)
    for is_worker in True, False:
        # Other work on the machine can slow one run and not the other, so a miss is measured again.
        for _ in range(3):
            whole = cpu_seconds("whole.txt", is_worker, 120)
            sparse = cpu_seconds("sparse.txt", is_worker, 3 * whole)
            report = f"{title}, {'listening' if is_worker else '--witnesses'}: {sparse:.2f} s against {whole:.2f} s"
            print(report, flush=True)
            if sparse <= 3 * whole:
                break
        assert sparse <= 3 * whole, report
