const sample = """
  # Two racks under one spine.
  switch top-a 1
  switch top-b 2
  switch spine 4294967295

  rack a 10.0.0.0/16 fd00:a::/32
  rack b 10.0.2.0/24  # This is inside a's subnet.
  link a top-a
  link top-b b
  link spine top-a top-b top-a
  """

fn rack_name_at(address: Str) -> Text? {
  wiring = parse(sample) catch _ { panic("the sample is valid") }
  rack = try wiring.rack_at(try addr.parse(address))
  wiring.rack_names[Int(rack)]
}

test "an address belongs to the rack with the narrowest subnet" {
  expect rack_name_at("10.0.1.9") == "a" and rack_name_at("fd00:a::9") == "a"
  expect rack_name_at("10.0.2.9") == "b"
  expect rack_name_at("10.1.0.0") is none
}

test "switches are found by id, and links go both ways" {
  wiring = parse(sample)
  expect wiring.switch_with(4294967295) == Switch(2) and wiring.switch_with(3) is none
  expect wiring.uplinks == [[Switch(0)], [Switch(1)]]
  expect wiring.neighbors == [[Switch(2)], [Switch(2)], [Switch(0), Switch(1)]]
}

fn mistake_in(line: Str) -> Mistake? {
  _ = parse("{sample}\n{line}") catch e {
    expect e.number == 11
    return e.mistake
  }

  none
}

test "each mistake is reported with its line" {
  expect mistake_in(each("router r 9", "rack c", "switch s", "link a")) == :unknown_line
  expect mistake_in("rack c{each(",", `"`, ":", "=", "é")}d 10.3.0.0/16") == :bad_name
  expect mistake_in("switch a 9") == :name_taken
  expect mistake_in(each("switch s -1", "switch s 4294967296")) == :bad_id
  expect mistake_in("switch s 2") == :id_taken
  expect mistake_in("rack c 10.3.0.1/16") == :bad_subnet
  expect mistake_in("rack c 10.0.2.0/24") == :subnet_taken
  expect mistake_in("link a nowhere") == :unknown_name
  expect mistake_in(each("link a b", "link spine spine")) == :bad_link
}
