import ./parser

// Describes the chain behind the last line, which is a requirement.
fn traced(lines: Str) -> Text {
  plan = parser.parse("surfaces a b c d\n{lines}")
  tracked = history.track(plan)
  chain = trace(plan, tracked, plan.requirements()[0])
  if not chain.is_connected() {
    return "{chain.left_origin.name(plan)} isn't tied to {chain.right_origin.name(plan)}"
  }

  path = chain.path().map(link => "{link.sign()}{link.step}").join(" ")
  "{path} = {worst_case(plan, chain.links).text()}, {chain.canceled_steps(tracked)} canceled"
}

test "sizes add or subtract, and tolerances always add" {
  expect traced("""
    cut 10 d from a 40 ±0.1
    cut 20 b from a 10 ±0.02
    cut 30 c from d 5 +0.003/0
    need b to c 25 ±1
    """)
    == "-1 +0 -2 = 24.877 to 25.120, 0 canceled"
}

test "steps that both trails share cancel" {
  expect traced("""
    stock d from a 42 ±5
    cut 10 a from d 40 ±3
    cut 20 b from a 10 ±0.01
    cut 30 c from a 25 ±0.01
    need b to c 15 ±1
    """)
    == "-2 +3 = 14.980 to 15.020, 2 canceled"
}

test "a chain runs through a datum that was cut away" {
  expect traced("""
    cut 10 a from d 41 ±0.1
    cut 20 b from a 10 ±0.01
    cut 30 a from d 40 ±0.05
    need a to b 9 ±1
    """)
    == "+2 -0 +1 = 8.840 to 9.160, 0 canceled"
}

test "a cut that's done again drops out of the chain" {
  expect traced("cut 10 b from a 11 ±0.5\ncut 20 b from a 10 ±0.01\nneed a to b 10 ±1")
    == "+1 = 9.990 to 10.010, 0 canceled"
}

test "surfaces with no common origin have no chain" {
  expect traced("need a to b 1 ±1") == "a v0 isn't tied to b v0"

  // The second cut destroys the only surface that b was tied to.
  expect traced("cut 10 b from a 9 ±0\ncut 20 a from d 40 ±0\nneed a to b 9 ±1")
    == "d v0 isn't tied to a v0"
}

test "sums go past 64 bits without loss" {
  expect traced("""
    cut 10 b from a 9000000000000000 ±0.001
    cut 20 c from b 9000000000000000 ±0.001
    need a to c 1 ±1
    """)
    == "+0 +1 = 17999999999999999.998 to 18000000000000000.002, 0 canceled"
}

test "a chain can join the version that a cut replaced to the one that it made" {
  plan = parser.parse("""
    surfaces base seat top
    stock top from base 51 ±0.5
    cut 10 base from top 50 ±0.1
    cut 20 seat from top 29.84 ±0.05
    cut 40 seat from base 20 ±0.01
    need base to seat 20 ±0.02
    """)
  tracked = history.track(plan)
  chain = between(plan, tracked, tracked.measurements[3].replaced, tracked.measurements[3].made)
  expect chain.path().map(link => "{link.sign()}{link.step}") == ["+2", "-1", "+3"]
  expect worst_case(plan, chain.links) == Range { low: -320, high: 0 }
}
