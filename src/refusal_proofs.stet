// Why a window needs what its neediest day does.
part of refusal

spec fn suffices(power: Int, period: Period, needs: [Need]) -> Bool {
  every need in needs {
    if covers(period, need.peak.date) { need.power <= power }
  }
}

proof fn peaks_of_needs_in(needs: [Need], period: Period) {
  claim needs.filter(need => covers(period, need.peak.date)).map(need => need.peak)
    == needs.map(need => need.peak).filter(peak => covers(period, peak.date))
}

proof fn needs_say_what_is_enough(
  power: Int,
  period: Period,
  needs: [Need],
  units: [Unit],
  peaks: [Peak],
  asked: Request,
) {
  require fits(period, asked)
  require are_needs(
    needs,
    units,
    peaks.filter(peak => covers(asked.allowed, peak.date)),
    asked.limits,
  )
  claim if power >= 0 {
    is_enough(power, period, units, peaks, asked.limits) == suffices(power, period, needs)
  }

  if power < 0 { return }

  prove every need in needs {
    can_meet(
      in_service(units, need.peak.date),
      unmet(need.peak.demand, power),
      limit_on(asked.limits, need.peak.date),
    ) == (need.power <= power)
  } by {
    need_is_least(
      need.power,
      power,
      in_service(units, need.peak.date),
      need.peak.demand,
      limit_on(asked.limits, need.peak.date),
    )
  }
}

proof fn need_is_least(need: Int, power: Int, supplies: [Supply], demand: Int, limit: Percent) {
  require power >= 0, is_need(need, supplies, demand, limit)
  claim can_meet(supplies, unmet(demand, power), limit) == (need <= power)

  meaning.less_can_be_met(supplies, unmet(demand, power), demand - need, limit)

  // If a kilowatt less isn't enough, nor is any smaller amount.
  meaning.less_can_be_met(supplies, demand - need + 1, unmet(demand, power), limit)
}
