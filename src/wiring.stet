// The wiring map: the racks and their addresses, the switches, the links between them, and the
// names of groups of switches.
import addr
import system

// Racks and switches are known by their positions in the map.
pub type Rack = distinct Int where it >= 0
pub type Switch = distinct Int where it >= 0

// The number by which a switch names itself in its reports.
pub type SwitchId = u32

pub type Wiring {
  pub readonly rack_names: List<Text> = [],
  pub readonly switch_names: List<Text> = [],
  // For each rack, and for each switch, the switches that it's linked to.
  pub readonly uplinks: List<List<Switch>> = [],
  pub readonly neighbors: List<List<Switch>> = [],
  // Each key is in the order of the `switch` lines.
  pub readonly group_names: Map<List<Switch>, Text> = Map(),
  devices: Map<Text, Device> = Map(),
  switches_by_id: Map<SwitchId, Switch> = Map(),
  subnets: addr.Table<Rack> = addr.Table.new(),
}

type Device = rack(Rack) | switch(Switch) | group

pub table Mistake | message: Str {
  unknown_line    | "expected `rack NAME SUBNET...`, `switch NAME ID`, `link NAME NAME...` or `group NAME SWITCH SWITCH...`"
  bad_name        | "a name may have only letters, digits, dots, dashes and underscores"
  name_taken      | "that name is already in use"
  bad_id          | "a switch's id is a number from 0 to 4294967295"
  id_taken        | "another switch has that id"
  bad_subnet      | "expected a subnet such as 10.0.1.0/24"
  subnet_taken    | "that subnet is already listed"
  unknown_name    | "no earlier line declares that name"
  bad_link        | "a link joins a switch to a rack or to another switch"
  bad_member      | "a group's members have to be switches"
  member_repeated | "a group can't have the same member twice"
  members_taken   | "those members already have a name"
}

pub data BadLine { number: Int, mistake: Mistake }

BadLine is Shown {
  fn text(self) -> LogLine { "line {@number}: {system.unquoted_line(@mistake.message)}" }
}

pub fn parse(text: Str) -> Wiring {
  var wiring = Wiring {}
  for index, line in text.lines() {
    (content, _) = line.cut('#')
    wiring.add_line(content.words().list()) catch mistake {
      fail BadLine { number: index + 1, mistake }
    }
  }

  wiring
}

fn Wiring.add_line(edit self, words: [Str]) {
  match words {
    [] => {}
    ["rack", name, _, ..] => @add_rack(name, words[2..])
    ["switch", name, id] => @add_switch(name, id)
    ["link", name, _, ..] => for other in words[2..] { @add_link(name, other) }
    ["group", name, _, _, ..] => @add_group(name, words[2..])
    else => fail Mistake.unknown_line
  }
}

fn Wiring.add_rack(edit self, name: Str, subnets: [Str]) {
  rack = Rack(@rack_names.size)
  @declare(name, :rack(rack))
  @rack_names.push(name)
  @uplinks.push([])
  for text in subnets {
    subnet = addr.parse_net(text) else fail Mistake.bad_subnet
    if @subnets.put(subnet, rack) is not none { fail Mistake.subnet_taken }
  }
}

fn Wiring.add_switch(edit self, name: Str, digits: Str) {
  number = digits.to_u64() else fail Mistake.bad_id
  id = u32.of(number) else fail Mistake.bad_id
  if @switches_by_id.has(id) { fail Mistake.id_taken }

  switch = Switch(@switch_names.size)
  @declare(name, :switch(switch))
  @switch_names.push(name)
  @neighbors.push([])
  @switches_by_id[id] = switch
}

fn Wiring.add_group(edit self, name: Str, member_names: [Str]) {
  var members = List<Switch>()
  for member in member_names {
    :switch(switch) = @device(member) else fail Mistake.bad_member
    if members.has(switch) { fail Mistake.member_repeated }
    members.push(switch)
  }

  members.sort()
  if @group_names.has(members) { fail Mistake.members_taken }
  @declare(name, :group)
  @group_names[members] = name
}

// Names go into the tables as they are, so they can't hold anything that CSV would have to quote.
fn Wiring.declare(edit self, name: Str, device: Device) {
  if not name.bytes.all(c => c.is_letter() or c.is_digit() or c is '.' | '-' | '_') {
    fail Mistake.bad_name
  }

  if @devices.has(name) { fail Mistake.name_taken }
  @devices[name] = device
}

fn Wiring.add_link(edit self, one: Str, other: Str) {
  match (@device(one), @device(other)) {
    (:rack(rack), :switch(switch)) | (:switch(switch), :rack(rack)) => {
      @uplinks[Int(rack)].push_unique(switch)
    }
    (:switch(a), :switch(b)) if a != b => {
      @neighbors[Int(a)].push_unique(b)
      @neighbors[Int(b)].push_unique(a)
    }
    else => fail Mistake.bad_link
  }
}

fn Wiring.device(self, name: Str) -> Device { @devices.get(name) else fail Mistake.unknown_name }

// Returns the rack with the narrowest subnet that has this address.
pub fn Wiring.rack_at(self, address: addr.Addr) -> Rack? { @subnets.longest_match(address) }

pub fn Wiring.switch_with(self, id: SwitchId) -> Switch? { @switches_by_id.get(id) }

pub fn Wiring.name_of(self, switch: Switch) -> Str { @switch_names[Int(switch)] }

// What a witness is called, given its members in the order of their `switch` lines.
pub fn Wiring.name_of_all(self, members: [Switch]) -> Text {
  @group_names.get(members) else members.map(switch => @name_of(switch)).join("+")
}
