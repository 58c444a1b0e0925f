// Why the least rise that earns more is the point at which the log gets cut.
part of rise

// Once a rise earns more, the stem's best cuts include one of the logs whose price was raised.
pub proof fn a_rise_that_earns_more_gets_the_log_cut(
  mill: Mill,
  profile: Profile,
  target: Area,
  rise: Price,
) {
  require earns_more(mill, profile, target, rise)
  claim any log in best_cuts(raised(mill, target, rise), profile) {
    is_raised(mill, target, log.cell)
  }

  higher = raised(mill, target, rise)
  logs = best_cuts(higher, profile)

  // Otherwise these logs would earn just as much at the old prices, and beat the best cuts there.
  if every log in logs { not is_raised(mill, target, log.cell) } {
    prove every log in logs { is_sound(mill, profile, log) }
    prove every log in logs { log.value(mill, profile) == log.value(higher, profile) }
  }
}

// If a rise doesn't earn more, no smaller one does.
pub proof fn no_smaller_rise_earns_more(
  mill: Mill,
  profile: Profile,
  target: Area,
  rise: Price,
  smaller: Price,
) {
  require smaller <= rise and not earns_more(mill, profile, target, rise)
  claim not earns_more(mill, profile, target, smaller)

  raising_prices_never_lowers_the_value(
    raised(mill, target, rise),
    raised(mill, target, smaller),
    profile,
  )
}

// What the Raise buttons rely on: a stem gives the log at its own rise, and at any larger one.
pub proof fn a_larger_rise_gets_the_log_cut(
  mill: Mill,
  profile: Profile,
  target: Area,
  rise: Price,
) {
  require least_rise(mill, profile, target) is some(least) and least <= rise
  claim any log in best_cuts(raised(mill, target, rise), profile) {
    is_raised(mill, target, log.cell)
  }

  if least_rise(mill, profile, target) is some(least)
      and not earns_more(mill, profile, target, rise) {
    no_smaller_rise_earns_more(mill, profile, target, rise, least)
  }

  a_rise_that_earns_more_gets_the_log_cut(mill, profile, target, rise)
}

proof fn the_same_prices_earn_no_more(mill: Mill, profile: Profile, target: Area) {
  claim not earns_more(mill, profile, target, 0)

  raising_prices_never_lowers_the_value(mill, raised(mill, target, 0), profile)
}
