"""Writes the maps of fabrics that lack some links, and compares how long they take to start."""
import os
import random
import resource
import subprocess
import tempfile

from helpers.workers import PROGRAM, command, running, says_it_is_listening


def rack_lines(rack, tops):
    return [f"rack r{rack} 10.{rack // 256}.{rack % 256}.0/24", f"link r{rack} {' '.join(tops)}"]


def two_tiers(racks, spines, tops_each=1):
    """Returns the fabric's switches, its uplinks by switch, and the rest of its lines."""
    names = [f"s{spine}" for spine in range(spines)]
    uplinks, lines = {}, [f"group spines {' '.join(names)}"]
    for rack in range(racks):
        tops = [f"t{rack}-{top}" for top in range(tops_each)]
        uplinks |= dict.fromkeys(tops, names)
        lines += rack_lines(rack, tops) + [f"link {tops[0]} {other}" for other in tops[1:]]
    return names + list(uplinks), uplinks, lines


def three_tiers(width):
    """A fat tree of twice `width` pods, each with `width` racks and as many middle switches."""
    cores = [f"c{core}" for core in range(width * width)]
    uplinks, lines = {}, [f"group cores {' '.join(cores)}"]
    for pod in range(2 * width):
        middles = [f"m{pod}-{middle}" for middle in range(width)]
        lines.append(f"group pod{pod} {' '.join(middles)}")
        for index, middle in enumerate(middles):
            rack = pod * width + index
            uplinks |= {middle: cores[index * width : (index + 1) * width], f"t{rack}": middles}
            lines += rack_lines(rack, [f"t{rack}"])
    return cores + list(uplinks), uplinks, lines


def write_map(name, fabric, share_left_out):
    switches, uplinks, lines = fabric
    chance = random.Random(1)
    with open(name, "w") as wiring:
        for id, switch in enumerate(switches):
            print("switch", switch, id, file=wiring)
        for switch, above in uplinks.items():
            if kept := [other for other in above if chance.random() >= share_left_out]:
                print("link", switch, *kept, file=wiring)
        print(*lines, sep="\n", file=wiring)


def cpu_seconds(name, is_worker, limit):
    """The time to start listening or to print the witnesses. It's cut off soon after the limit."""
    with running(
        command(name, out=tempfile.mkdtemp(dir=".")) if is_worker else [PROGRAM, "--wiring", name, "--witnesses"],
        stdout=subprocess.PIPE if is_worker else subprocess.DEVNULL,
        preexec_fn=lambda: resource.setrlimit(resource.RLIMIT_CPU, (int(limit) + 2,) * 2),
    ) as process:
        if is_worker:
            has_worked = says_it_is_listening(process)
            os.kill(process.pid, 9)
        _, status, usage = os.wait4(process.pid, 0)
    seconds = usage.ru_utime + usage.ru_stime
    assert seconds > limit or (has_worked if is_worker else status == 0), name
    return seconds


def expect_at_most_triple(title, fabric, share_left_out=0.05):
    write_map("whole.txt", fabric, 0)
    write_map("sparse.txt", fabric, share_left_out)
    for is_worker in True, False:
        # Other work on the machine can slow one run and not the other, so a miss is measured again.
        for _ in range(3):
            whole = cpu_seconds("whole.txt", is_worker, 120)
            sparse = cpu_seconds("sparse.txt", is_worker, 3 * whole)
            report = f"{title}, {'listening' if is_worker else '--witnesses'}: {sparse:.2f} s against {whole:.2f} s"
            print(report, flush=True)
            if sparse <= 3 * whole:
                break
        assert sparse <= 3 * whole, report
