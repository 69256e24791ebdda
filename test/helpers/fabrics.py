"""The wiring maps of large fabrics. Rack N is called rN."""
import dataclasses
import random


def subnet(rack):
    return f"10.{rack // 256}.{rack % 256}"


@dataclasses.dataclass
class Fabric:
    highest: list  # The switches that have no uplinks.
    uplinks: dict  # For each other switch, those above it.
    tops: list  # For each rack, its top switches.
    other_lines: list

    def ids(self):
        return {switch: id for id, switch in enumerate(self.highest + list(self.uplinks))}

    def write_map(self, name, share_left_out=0):
        """Leaves out about that share of the uplinks, and the same ones each time."""
        chance = random.Random(1)
        with open(name, "w") as wiring:
            for switch, id in self.ids().items():
                print("switch", switch, id, file=wiring)
            for switch, above in self.uplinks.items():
                if kept := [other for other in above if chance.random() >= share_left_out]:
                    print("link", switch, *kept, file=wiring)
            for rack, tops in enumerate(self.tops):
                print(f"rack r{rack} {subnet(rack)}.0/24\nlink r{rack}", *tops, file=wiring)
            print(*self.other_lines, sep="\n", file=wiring)


def two_tiers(racks, spines, has_pairs=False, are_pairs_linked=False):
    """Rack N's top switch is tN, or its pair is tNa and tNb. Each is linked to every spine."""
    highest = [f"s{spine}" for spine in range(spines)]
    tops = [[f"t{rack}a", f"t{rack}b"] if has_pairs else [f"t{rack}"] for rack in range(racks)]
    lines = [f"group spines {' '.join(highest)}"]
    if are_pairs_linked:
        lines += [f"link {one} {other}" for one, other in tops]
    return Fabric(highest, {top: highest for each in tops for top in each}, tops, lines)


def three_tiers(width):
    """A fat tree of twice `width` pods, each with `width` racks and as many middle switches."""
    cores = [f"c{core}" for core in range(width * width)]
    uplinks, tops, lines = {}, [], [f"group cores {' '.join(cores)}"]
    for pod in range(2 * width):
        middles = [f"m{pod}-{middle}" for middle in range(width)]
        lines.append(f"group pod{pod} {' '.join(middles)}")
        for index, middle in enumerate(middles):
            top = f"t{pod * width + index}"
            uplinks |= {middle: cores[index * width : (index + 1) * width], top: middles}
            tops.append([top])
    return Fabric(cores, uplinks, tops, lines)
