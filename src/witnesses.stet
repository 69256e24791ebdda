// Works out from the wiring map which switches can vouch for the traffic between two racks.
//
// Traffic is taken to follow the shortest routes, and to be shared in any way among those that tie.
// Each of them passes just one switch at each distance from the sender. So the switches at one
// distance see all of the traffic between them, and none of it twice.
import ./wiring { Rack, Switch, Wiring }

// The traffic in one direction between two racks, or within one.
pub data RackPath { from: Rack, to: Rack }

// One switch, or a group whose counts are added up.
pub type Witness { pub readonly members: Members, kind: Kind }
  claim (@kind is :single) == (@members.size == 1)

// These are in the order of their `switch` lines, and so none is there twice.
type Members = List<Switch> where it.size > 0 and every i in 1..it.size { it[i - 1] < it[i] }

// In order of preference. A detour over a link between two members is seen twice.
type Kind = single | unlinked_group | linked_group

pub type Witnesses {
  pub readonly rack_count: Size,
  // One row of `rack_count` lists for each sending rack. Paths share the witnesses that they have
  // in common, since a million of them may cross the same spines.
  by_path: List<List<Frozen<Witness>>>,
}
  // No group is preferred to a single switch.
  claim every listed in @by_path, j in 0..listed.size, i in 0..j {
    listed[i].members.size == 1 or listed[j].members.size > 1
  }

// For each switch, how many other switches lie between it and a rack, if it can be reached.
type Hops = List<Size?>

pub fn Witnesses.new(map: Wiring) -> Witnesses {
  hops = map.uplinks.map(uplinks => hops_from(map, uplinks))
  var by_path = List<List<Frozen<Witness>>>(), known = Map<List<Switch>, Frozen<Witness>>()
  for from in hops {
    level_links = links_at_one_distance(map, from)
    for to in hops {
      var found = List<Frozen<Witness>>()
      for members in on_routes_by_distance(from, to) {
        found.push(
          known.get_or_insert_by(members, () => Frozen.of(Witness.new(members, level_links, to)))
        )
      }

      found.sort_by(witness => Int(witness.kind))
      by_path.push(found)
    }
  }

  Witnesses { rack_count: hops.size, by_path }
}

// A map that lacks a few links has another group for nearly every path, so this has to be quick. A
// member's neighbor is a member too just if it's as far from the sender and from the receiver.
fn Witness.new(members: [Switch], level_links: [List<Switch>], to: Hops) -> Witness {
  if members.size == 1 { return Witness { members, kind: :single } }
  is_linked =
    members.any(member => level_links[Int(member)].any(other => to[Int(other)] == to[Int(member)]))
  Witness { members, kind: if is_linked { :linked_group } else { :unlinked_group } }
}

// Returns the path's witnesses in order of preference: by kind, and then nearest to the sender
// first.
pub fn Witnesses.of(self, path: RackPath) -> [Frozen<Witness>] {
  @by_path[Int(path.from) * @rack_count + Int(path.to)]
}

// The same for claims, which may ask about a path that isn't in the map.
pub spec fn Witnesses.listed_for(self, path: RackPath) -> [Frozen<Witness>] {
  @by_path.get(Int(path.from) * @rack_count + Int(path.to)) else []
}

pub spec fn Witnesses.has_member(self, path: RackPath, switch: Switch) -> Bool {
  any witness in @listed_for(path) { witness.members.has(switch) }
}

pub fn Witnesses.count_paths_with_none(self) -> Int { @by_path.count(each => each.is_empty()) }

// Passes `add` a header, and then a row for each path, in the tables' order.
pub fn Witnesses.write_csv<E>(self, map: Wiring, add: fn([u8]) fails E) {
  add("from,to,witnesses\n")
  for from, sender in map.rack_names {
    for to, receiver in map.rack_names {
      path = RackPath { from: Rack(from), to: Rack(to) }
      names = @of(path).map(witness => map.name_of_all(witness.members))
      add("{sender},{receiver},{names.join(" ")}\n")
    }
  }
}

// Searches breadth first. Racks don't forward traffic, so no route goes through one.
fn hops_from(map: Wiring, uplinks: [Switch]) -> Hops {
  var hops: Hops = List.filled(map.neighbors.size, none)
  var waiting = Deque<(Switch, Size)>()
  for switch in uplinks {
    hops[Int(switch)] = 0
    waiting.push_back((switch, 0))
  }

  while waiting.pop_front() is some((switch, distance)) {
    for neighbor in map.neighbors[Int(switch)] {
      if hops[Int(neighbor)] is not none { continue }
      hops[Int(neighbor)] = distance + 1
      waiting.push_back((neighbor, distance + 1))
    }
  }

  hops
}

// Returns the switches on the shortest routes, with a list for each distance from the sender.
fn on_routes_by_distance(from: Hops, to: Hops) -> List<List<Switch>> {
  var shortest = Int.max_value(), on_a_route = List<(Size, Switch)>()
  for index in 0..from.size {
    (some(before), some(after)) = (from[index], to[index]) else continue
    if before + after < shortest {
      shortest = before + after
      on_a_route.clear()
    }

    if before + after == shortest { on_a_route.push((before, Switch(index))) }
  }

  on_a_route.sort_by(((distance, _)) => distance)
  on_a_route.chunks_by(((distance, _)) => distance).map(tied => tied.map(((_, switch)) => switch))
}

// For each switch, its neighbors that are just as far from the rack.
fn links_at_one_distance(map: Wiring, hops: Hops) -> List<List<Switch>> {
  List.filled_by(hops.size, at => map.neighbors[at].filter(other => hops[Int(other)] == hops[at]))
}
