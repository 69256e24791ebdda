const devices = """
  rack a 10.0.1.0/24
  rack b 10.0.2.0/24
  switch p 0
  switch q 1
  switch r 2
  switch s 3
  switch t 4
  """

fn names(links: Str, from: Size, to: Size) -> Text {
  map = wiring.parse("{devices}\n{links.replace(";", "\n")}")
  path = RackPath { from: Rack(from), to: Rack(to) }
  Witnesses.new(map).of(path).map(witness => map.name_of_all(witness.members)).join(" ")
}

test "each switch on the only route is a witness, nearest to the sender first" {
  links = "link a p; link b r; link q p r"
  expect names(links, 0, 1) == "p q r" and names(links, 1, 0) == "r q p"
  expect names(links, 1, 1) == "r"
}

test "parallel spines each see only a part, so they're a group, which comes after single switches" {
  expect names("link a p; link b t; link r p t; link q p t", 0, 1) == "p t q+r"
}

test "a longer way round doesn't count" {
  expect names("link a p; link b t; link q p t; link r p s; link s t", 0, 1) == "p q t"
}

test "a rack with two uplinks is vouched for by the other end, or by both of them" {
  links = "link a p q; link b t; link t p q"
  expect names(links, 0, 1) == "t p+q" and names(links, 0, 0) == "p+q"
}

test "a group with a link between two members comes last" {
  links = "link a p q; link b s t; link p s; link q t"
  expect names(links, 0, 1) == "p+q s+t"
  expect names("{links}; link p q", 0, 1) == "s+t p+q"
  expect names("{links}; link p q; link s t", 1, 0) == "s+t p+q"
}

test "racks that aren't connected have no witness" {
  expect names("link a p; link b q", 0, 1) == ""
}

type Five = Int where 0 <= it < 5

// Lists every route of the least length, by growing all routes a switch at a time.
fn shortest_routes(starts: [Five], ends: [Five], links: [(Five, Five)]) -> List<List<Five>> {
  var routes: List<List<Five>> = starts.map(start => List.filled(1, start))
  for _ in 0..5 {
    arrived = routes.filter(route => ends.has(route[route.size - 1]))
    if not arrived.is_empty() { return arrived }

    var longer = List<List<Five>>()
    for route in routes {
      last = route[route.size - 1]
      for next in 0..5 {
        if route.has(next) { continue }
        if links.has((last, next)) or links.has((next, last)) { longer.push(route + [next]) }
      }
    }

    routes = longer
  }

  []
}

test "every shortest route passes just one member of each witness, and they come in order" (
  starts: [Five; 2],
  ends: [Five; 2],
  links: List<(Five, Five)>,
) {
  name = ["p", "q", "r", "s", "t"]
  var text = ""
  for switch in starts { text.add("link a {name[switch]};") }
  for switch in ends { text.add("link b {name[switch]};") }
  for (one, other) in links {
    if one != other { text.add("link {name[one]} {name[other]};") }
  }

  routes = shortest_routes(starts, ends, links)
  found = names(text, 0, 1)
  for witness in found.words() {
    for route in routes {
      expect route.count(switch => witness.contains(name[switch])) == 1
    }
  }

  // First come the switches that every route passes, just as if there were no groups.
  first = routes.first() else []
  on_all = first.filter(switch => routes.all(route => route.has(switch)))
  var unlinked = List<Text>(), linked = List<Text>()
  for distance in 0..first.size {
    members = [0, 1, 2, 3, 4].filter(switch => routes.any(route => route[distance] == switch))
    if members.size == 1 { continue }
    is_linked =
      links.any(((one, other)) => one != other and members.has(one) and members.has(other))
    edit groups = if is_linked { linked } else { unlinked }
    groups.push(members.map(switch => name[switch]).join("+"))
  }

  expect found == (on_all.map(switch => copy name[switch]) + unlinked + linked).join(" ")
}
