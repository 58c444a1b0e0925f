import ./fixtures { cone, small_mill }

test "a ticket leaves the trim out of its length and volume, but not out of its small end" {
  mill = Mill { ..small_mill(), trim: 10 }

  // π/4 × (0.400² + 0.307²)/2 × 3 is 0.2995 m³.
  [ticket] = cut_stem(mill, Profile(cone(330, 400, 301))).tickets else panic("one log fits")
  expect (ticket.log.start, ticket.log.end) == (0, 310)
  expect (ticket.length, ticket.small_end, ticket.liters, ticket.value) == (300, 307, 300, 30_00)
}
