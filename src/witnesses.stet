// Works out from the wiring map which switches can vouch for the traffic between two racks.
//
// Traffic is taken to follow the shortest routes, and to be shared in any way among those that tie.
// So a switch is a witness of a path only if it's on every one of them.
import ./wiring { Rack, Switch, Wiring }

// The traffic in one direction between two racks, or within one.
pub data RackPath { from: Rack, to: Rack }

pub type Witnesses {
  pub readonly rack_count: Size,
  by_path: List<List<Switch>>,  // One row of `rack_count` lists for each sending rack.
}

// For each switch, how many other switches lie between it and a rack, if it can be reached.
type Hops = List<Size?>

pub fn find(map: Wiring) -> Witnesses {
  hops = map.uplinks.map(uplinks => hops_from(map, uplinks))
  var by_path = List<List<Switch>>()
  for from in hops {
    for to in hops { by_path.push(on_every_route(from, to)) }
  }

  Witnesses { rack_count: hops.size, by_path }
}

// Returns the path's witnesses in order of preference, which is nearest to the sender first.
pub fn Witnesses.of(self, path: RackPath) -> [Switch] {
  @by_path[Int(path.from) * @rack_count + Int(path.to)]
}

// The same for claims, which may ask about a path that isn't in the map.
pub spec fn Witnesses.listed_for(self, path: RackPath) -> [Switch] {
  @by_path.get(Int(path.from) * @rack_count + Int(path.to)) else []
}

pub fn Witnesses.count_paths_with_none(self) -> Int { @by_path.count(each => each.is_empty()) }

// Searches breadth first. Racks don't forward traffic, so no route goes through one.
fn hops_from(map: Wiring, uplinks: [Switch]) -> Hops {
  var hops: Hops = List.filled(map.neighbors.size, none)
  var waiting = Deque<(Switch, Size)>()
  for switch in uplinks { waiting.push_back((switch, 0)) }

  while waiting.pop_front() is some((switch, distance)) {
    if hops[Int(switch)] is not none { continue }
    hops[Int(switch)] = distance
    for neighbor in map.neighbors[Int(switch)] { waiting.push_back((neighbor, distance + 1)) }
  }

  hops
}

// Every shortest route passes one switch at each distance from the sender. So a switch is on all of
// them just when no other switch on such a route is at the same distance.
fn on_every_route(from: Hops, to: Hops) -> List<Switch> {
  var shortest = Int.max_value(), on_a_route = List<(Size, Switch)>()
  for index in 0..from.size {
    (some(before), some(after)) = (from[index], to[index]) else continue
    if before + after < shortest {
      shortest = before + after
      on_a_route.clear()
    }

    if before + after == shortest { on_a_route.push((before, Switch(index))) }
  }

  on_a_route.sort_by(((distance, _)) => distance)
  var alone = List<Switch>()
  for tied in on_a_route.chunks_by(((distance, _)) => distance) {
    if tied is [(_, switch)] { alone.push(switch) }
  }

  alone
}
