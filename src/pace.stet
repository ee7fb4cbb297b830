// The speeds that a gear's trial holds, to keep to the signs.
import ./limits { Limits }
import ./road { Miles }
import ./truck { Mph }

// The driver starts slowing this far before a lower sign.
const slowing_miles: Miles = 0.5

// The driver holds `mph` from `mile` until the next leg.
pub data Leg { mile: Miles, mph: Mph }

// The first leg starts at the top, and there's another only where the held speed changes.
pub fn legs(rules: Limits, cruising_mph: Mph) -> List<Leg> {
  claim result.size > 0 and result[0].mile == 0
  claim every leg in result { leg.mph == held_mph(rules, cruising_mph, leg.mile) }

  // It can change only where a sign comes into range, or takes over from the one before.
  turns = rules.signs.flat_map(sign => [sign.mile - slowing_miles, sign.mile])
  var planned: List<Leg> = [Leg { mile: 0, mph: held_mph(rules, cruising_mph, 0) }]
  for mile in turns.filter(turn => turn > 0).sorted() {
    mph = held_mph(rules, cruising_mph, mile)
    if mph != planned[planned.size - 1].mph { planned.push(Leg { mile, mph }) }
  }

  planned
}

// Whether the sign at this index is in force at `mile`, or comes in the half mile after it.
spec fn bears_on(rules: Limits, at: Int, mile: Miles) -> Bool {
  0 <= at < rules.signs.size
    and rules.signs[at].mile.units <= mile.units + 50
    and (at == rules.signs.size - 1 or mile < rules.signs[at + 1].mile)
}

pub fn held_mph(rules: Limits, cruising_mph: Mph, mile: Miles) -> Mph {
  // It's the lowest of the cruising speed, the limit in force and any sign in the next half mile.
  claim result <= cruising_mph
  claim every at, sign in rules.signs {
    if bears_on(rules, at, mile) { result.units <= sign.mph * 10 }
  }

  claim result == cruising_mph
    or any at, sign in rules.signs { bears_on(rules, at, mile) and result.units == sign.mph * 10 }

  reached = rules.signs.partition_point(sign => sign.mile <= mile)
  horizon = mile + slowing_miles
  in_range = rules.signs.partition_point(sign => sign.mile <= horizon)
  var lowest = cruising_mph
  for at in max(reached - 1, 0)..in_range { lowest = min(lowest, rules.signs[at].speed()) }

  lowest
}
