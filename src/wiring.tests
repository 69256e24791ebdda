const sample = """
  # Two racks under one spine.
  switch top-a 1
  switch top-b 2
  switch spine 4294967295

  rack a 10.0.0.0/16 fd00:a::/32
  rack b 10.0.2.0/24  # This is inside a's subnet.
  link a top-a
  link top-b b
  link spine top-a top-b top-a
  group tops top-b top-a
  """

fn rack_name_at(address: Str) -> Text? {
  wiring = parse(sample) catch _ { panic("the sample is valid") }
  rack = try wiring.rack_at(try addr.parse(address))
  wiring.rack_names[Int(rack)]
}

test "an address belongs to the rack with the narrowest subnet" {
  expect rack_name_at("10.0.1.9") == "a" and rack_name_at("fd00:a::9") == "a"
  expect rack_name_at("10.0.2.9") == "b"
  expect rack_name_at("10.1.0.0") is none
}

test "switches are found by id, and links go both ways" {
  wiring = parse(sample)
  expect wiring.switch_with(4294967295) == Switch(2) and wiring.switch_with(3) is none
  expect wiring.uplinks == [[Switch(0)], [Switch(1)]]
  expect wiring.neighbors == [[Switch(2)], [Switch(2)], [Switch(0), Switch(1)]]
}

test "a group's name is used for exactly its members" {
  wiring = parse(sample)
  expect wiring.name_of_all([Switch(0), Switch(1)]) == "tops"
  expect wiring.name_of_all([Switch(0), Switch(1), Switch(2)]) == "top-a+top-b+spine"
  expect wiring.name_of_all([Switch(0), Switch(2)]) == "top-a+spine"
  expect wiring.name_of_all([Switch(0)]) == "top-a"
}

fn mistake_in(line: Str) -> Mistake? {
  _ = parse("{sample}\n{line}") catch e {
    expect e.number == 12
    return e.mistake
  }

  none
}

test "each mistake is reported with its line" {
  expect mistake_in(each("router r 9", "rack c", "switch s", "link a")) == :unknown_line
  expect mistake_in("rack c{each(",", `"`, ":", "=", "é")}d 10.3.0.0/16") == :bad_name
  expect mistake_in("switch a 9") == :name_taken
  expect mistake_in(each("switch s -1", "switch s 4294967296")) == :bad_id
  expect mistake_in("switch s 2") == :id_taken
  expect mistake_in("rack c 10.3.0.1/16") == :bad_subnet
  expect mistake_in("rack c 10.0.2.0/24") == :subnet_taken
  expect mistake_in("link a nowhere") == :unknown_name
  expect mistake_in(each("link a b", "link spine spine")) == :bad_link
}

test "a group needs a new name, and two or more switches that don't have one together" {
  expect mistake_in("group all spine top-a top-b") is none
  expect mistake_in(each("group", "group g", "group g spine")) == :unknown_line
  expect mistake_in("group a+b spine top-a") == :bad_name
  expect mistake_in("group {each("a", "spine", "tops")} spine top-a") == :name_taken
  expect mistake_in(each("switch tops 9", "rack tops 10.3.0.0/16")) == :name_taken
  expect mistake_in(each("group g spine g", "group g spine later\nswitch later 9")) == :unknown_name
  expect mistake_in(each("group g spine a", "group g tops spine")) == :bad_member
  expect mistake_in(each("group g spine spine", "group g spine top-a spine")) == :member_repeated
  expect mistake_in(each("group g top-a top-b", "group g top-b top-a")) == :members_taken
  expect mistake_in(each("link tops spine", "link spine tops", "link a tops")) == :bad_link
}
