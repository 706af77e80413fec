// When a temporary converter has to run, and what that costs.
import ./units { Money, MoveId, Plan, Wave }

// Two offices that exchange work in one application, as their two moves of it.
pub data Link { first: MoveId, second: MoveId }

pub data Converter { name: Text, cost_per_quarter: Money, links: List<Link> }

pub data Charge {
  // Whether it runs in each wave. After the last one, everyone is on the new software.
  runs: List<Bool>,
  cost: Money,
}

pub fn Charge.quarter_count(self) -> Size { @runs.count(is_running => is_running) }

// An office is on the new software from the first day of its wave.
pub spec fn Link.differs(self, plan: Plan, wave: Int) -> Bool {
  @first < plan.size and @second < plan.size and (plan[@first] <= wave) != (plan[@second] <= wave)
}

pub spec fn Converter.is_charged(self, plan: Plan, wave_count: Size, charge: Charge) -> Bool {
  charge.runs.size == wave_count
    and (every wave in 0..wave_count {
      charge.runs[wave] == any link in @links { link.differs(plan, wave) }
    })
    and charge.cost == charge.runs.count(is_running => is_running) * @cost_per_quarter
}

// Returns the first wave in which the two offices differ, and the wave in which they agree again.
pub fn Link.gap(self, plan: Plan) -> (Wave, Wave) {
  claim every wave: Int { @differs(plan, wave) == (result.0 <= wave < result.1) }

  (min(plan[@first], plan[@second]), max(plan[@first], plan[@second]))
}

pub fn Converter.charge(self, plan: Plan, wave_count: Size) -> Charge {
  // It runs in just the waves in which some link differs, and each of those is paid for once.
  claim @is_charged(plan, wave_count, result)

  // However many offices share it, it costs no more than running it throughout.
  claim result.cost <= wave_count * @cost_per_quarter

  // No gap goes unpaid because it falls after the waves that were looked at.
  claim every link in @links {
    every wave: Int {
      if link.differs(plan, wave) { 0 <= wave < wave_count }
    }
  }

  var runs = List.filled(wave_count, false)
  for done, link in @links {
    invariant every wave in 0..wave_count {
      runs[wave] == any earlier in @links[..done] { earlier.differs(plan, wave) }
    }

    (from, until) = link.gap(plan)
    for wave in from..until { runs[wave] = true }
  }

  Charge { runs, cost: runs.count(is_running => is_running) * @cost_per_quarter }
}
