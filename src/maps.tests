// Wiring maps for tests. Each has the racks a and b, which a `senders.Record` calls 1 and 2.

// The racks' top switches are linked directly.
pub const line_of_two = """
  switch ta 1
  switch tb 2
  rack a 10.0.1.0/24
  rack b 10.0.2.0/24
  link a ta
  link b tb
  link ta tb
  """

// The top switches are joined by one spine.
pub const line_of_three = """
  switch top-a 1
  switch spine 2
  switch top-b 3
  rack a 10.0.1.0/24
  rack b 10.0.2.0/24
  link spine top-a top-b
  link a top-a
  link b top-b
  """

// Each rack has a pair of top switches, under a pair of spines, so every witness is a group.
pub const paired_fabric = """
  switch a1 1
  switch a2 2
  switch b1 3
  switch b2 4
  switch s1 5
  switch s2 6
  rack a 10.0.1.0/24
  rack b 10.0.2.0/24
  link a a1 a2
  link b b1 b2
  link s1 a1 a2 b1 b2
  link s2 a1 a2 b1 b2
  group spines s1 s2
  """
