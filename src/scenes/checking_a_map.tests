// What --witnesses prints.
import server/scenarios { CommandResult, run_command }
import /src/main { a_to_b, arguments, play_switch, refusal, start_worker, with_map }
import /src/maps { line_of_three, line_of_two, paired_fabric }

with scenarios

fn expect_witnesses(map: Str, csv: Str, options: Str = "") {
  with_map(map, () => {
    expect run_command("--wiring map {options} --witnesses")
      == CommandResult { exit_code: 0, stdout: "{csv}\n" }
  })
}

test "--witnesses lists single switches first, and a group's members as they were declared" {
  map = """
    switch a1 1
    switch a2 2
    switch b2 3
    switch b1 4
    switch tc 5
    switch s1 6
    switch s2 7
    rack a 10.0.1.0/24
    rack b 10.0.2.0/24
    rack c 10.0.3.0/24
    link a a1 a2
    link b b1 b2
    link c tc
    link s1 a1 a2 b1 b2 tc
    link s2 a1 a2 b1 b2 tc
    """
  expect_witnesses(map, """
    from,to,witnesses
    a,a,a1+a2
    a,b,a1+a2 s1+s2 b2+b1
    a,c,tc a1+a2 s1+s2
    b,a,b2+b1 s1+s2 a1+a2
    b,b,b2+b1
    b,c,tc b2+b1 s1+s2
    c,a,tc s1+s2 a1+a2
    c,b,tc s1+s2 b2+b1
    c,c,tc
    """)
}

test "--witnesses shows groups by name, and a linked one last" {
  map = paired_fabric.replace("spines s1 s2", "spines s2 s1")
    + "\nlink a1 a2\ngroup pair-a a1 a2\ngroup too-many b1 b2 s1\n"
  csv = """
    from,to,witnesses
    a,a,pair-a
    a,b,spines b1+b2 pair-a
    b,a,b1+b2 spines pair-a
    b,b,b1+b2
    """
  expect_witnesses(map, csv, "--listen 127.0.0.1:8090 --out tables")
}

test "--witnesses leaves out longer routes, and lists nothing for a path with no route" {
  map = """
    switch a1 1
    switch a2 2
    switch core 3
    switch far 4
    switch tb 5
    switch tc 6
    rack a 10.0.1.0/24
    rack b 10.0.2.0/24
    rack c 10.0.3.0/24
    rack d 10.0.4.0/24
    link a a1 a2
    link b tb
    link c tc
    link core a1 a2 tc
    link tb a1
    link far a2 tb
    """
  expect_witnesses(map, """
    from,to,witnesses
    a,a,a1+a2
    a,b,a1 tb
    a,c,core tc a1+a2
    a,d,
    b,a,tb a1
    b,b,tb
    b,c,tb a1 core tc
    b,d,
    c,a,tc core a1+a2
    c,b,tc core a1 tb
    c,c,tc
    c,d,
    d,a,
    d,b,
    d,c,
    d,d,
    """)
}

test "--witnesses gives each path just the spines that both of its racks reach" {
  map = """
    switch ta 1
    switch tb 2
    switch tc 3
    switch s1 4
    switch s2 5
    switch s3 6
    rack a 10.0.1.0/24
    rack b 10.0.2.0/24
    rack c 10.0.3.0/24
    link a ta
    link b tb
    link c tc
    link ta s1 s2 s3
    link tb s1 s2
    link tc s2 s3
    group spines s1 s2 s3
    group east s3 s2
    """
  expect_witnesses(map, """
    from,to,witnesses
    a,a,ta
    a,b,ta tb s1+s2
    a,c,ta tc east
    b,a,tb ta s1+s2
    b,b,tb
    b,c,tb s2 tc
    c,a,tc ta east
    c,b,tc s2 tb
    c,c,tc
    """)
}

test "--witnesses goes through another rack's top switch if two racks share no spine" {
  map = """
    switch ta 1
    switch tb 2
    switch tc 3
    switch s1 4
    switch s2 5
    switch s3 6
    rack a 10.0.1.0/24
    rack b 10.0.2.0/24
    rack c 10.0.3.0/24
    link a ta
    link b tb
    link c tc
    link ta s1 s2
    link tb s3
    link tc s1 s2 s3
    """
  expect_witnesses(map, """
    from,to,witnesses
    a,a,ta
    a,b,ta tc s3 tb s1+s2
    a,c,ta tc s1+s2
    b,a,tb s3 tc ta s1+s2
    b,b,tb
    b,c,tb s3 tc
    c,a,tc ta s1+s2
    c,b,tc s3 tb
    c,c,tc
    """)
}

test "--witnesses puts a group last only if the linked switches are both in it" {
  map = """
    switch a1 1
    switch a2 2
    switch b1 3
    switch b2 4
    switch c1 5
    switch c2 6
    switch s1 7
    switch s2 8
    switch s3 9
    rack a 10.0.1.0/24
    rack b 10.0.2.0/24
    rack c 10.0.3.0/24
    link a a1 a2
    link b b1 b2
    link c c1 c2
    link s1 a1 a2 b1 b2
    link s2 a1 a2 b1 b2 c1 c2
    link s3 a1 a2 c1 c2
    link s1 s2
    """
  expect_witnesses(map, """
    from,to,witnesses
    a,a,a1+a2
    a,b,a1+a2 b1+b2 s1+s2
    a,c,a1+a2 s2+s3 c1+c2
    b,a,b1+b2 a1+a2 s1+s2
    b,b,b1+b2
    b,c,s2 b1+b2 c1+c2
    c,a,c1+c2 s2+s3 a1+a2
    c,b,s2 c1+c2 b1+b2
    c,c,c1+c2
    """)
}

test "--witnesses reads comments, tabs, the largest id, nested subnets and repeated links" {
  map = """
    # Hall 1
    switch ta 0
    switch\ttb\t4294967295  # the largest id

    rack a 10.0.0.0/16 fd00:a::/32
    rack b 10.0.2.0/24
    link ta a
    link b tb tb
    link ta tb
    link tb ta
    """
  expect_witnesses(map, "from,to,witnesses\na,a,ta\na,b,ta tb\nb,a,tb ta\nb,b,tb")
}

test "--witnesses lists racks as they were declared, and finds no route through a rack" {
  map = """
    switch t1 1
    switch t2 2
    rack z 10.0.1.0/24
    rack y 10.0.2.0/24
    rack m 10.0.3.0/24
    rack b 10.0.4.0/24
    link t1 z y m
    link t2 m b

    """
  expect_witnesses(map, """
    from,to,witnesses
    z,z,t1
    z,y,t1
    z,m,t1
    z,b,
    y,z,t1
    y,y,t1
    y,m,t1
    y,b,
    m,z,t1
    m,y,t1
    m,m,t1+t2
    m,b,t2
    b,z,
    b,y,
    b,m,t2
    b,b,t2
    """)
}

test "--witnesses prints just the header for a map with no racks" {
  expect_witnesses("switch ta 1\nswitch tb 2\nlink ta tb\n", "from,to,witnesses")
}

test "--witnesses refuses a name that's linked before it's declared, and counts every line" {
  map = """
    # Hall 1

    switch ta 1
    rack a 10.0.1.0/24
    rack b 10.0.2.0/24
    link a ta
    link b tb
    switch tb 2

    """
  with_map(map, () => {
    expect run_command("--wiring map --witnesses")
      == refusal("map: line 7: no earlier line declares that name")
  })
}

test "--witnesses refuses a bad map" {
  with_map("{paired_fabric}\ngroup pair-a a1 a2\ngroup mixed b1 b\n", () => {
    expect run_command("--wiring map --witnesses")
      == refusal("map: line 15: a group's members have to be switches")
    expect run_command("--wiring none --witnesses") == refusal(`"none": no such file or folder`)
  })
}

test "--witnesses can share a running worker's options" {
  with_map(line_of_three, () => {
    process = start_worker("--wait 30s")
    checked = run_command(arguments("--wait 30s --witnesses"))
    expect checked.exit_code == 0 and checked.stdout.lines()[2] == "a,b,top-a spine top-b"

    play_switch(1, 100)
    expect a_to_b("0900") == "a,b,60000,complete,top-a," and process.stderr() == ""
  })
}

test "--witnesses accepts --min-bytes, and still lists every path" {
  csv = "from,to,witnesses\na,a,ta\na,b,ta tb\nb,a,tb ta\nb,b,tb"
  expect_witnesses(line_of_two, csv, "--min-bytes 1000")
}
