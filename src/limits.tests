import ./samples { hill, posted }
import ./wording

test "a sign applies from its mile until the next, and there's none before the first" {
  limits = posted(hill(3, 6), [(0.5, 30), (1, 55)]).limits
  in_force =
    [0.0, 2639.9, 2640.0, 5279.9, 5280.0, 99_000.0].map(feet => limits.sign_at(feet)?.mph else 0)
  expect in_force == [0, 0, 30, 30, 55, 55]
}

test "a speed is over a limit just when it's printed as over it" {
  sign = Sign { mile: 0, mph: each(5..=120) }
  limit = F64(sign.mph)
  expect not sign.is_broken_at(limit + 0.0499) and sign.is_broken_at(limit + 0.0501)

  mph = limit + each(0.0, 0.0499, 0.05, 0.0501)
  expect sign.is_broken_at(mph) == (judged_mph(mph).to_fixed(1) != "{sign.mph}.0")
}

test "a drum is over a limit just when it's printed as over it" {
  degrees = each(450.0, 450.4999, 450.5, 451.0)
  expect is_too_hot(degrees, 450) == (wording.rounded(degrees) == "451")
}

test "a gear lugs just when its speed is printed as less than half of its top speed" {
  even = Gear { name: "even", top_mph: 40 }
  expect is_lugging(even, 19.9499) and not is_lugging(even, each(19.95, 20.0))

  odd = Gear { name: "odd", top_mph: 40.1 }
  expect is_lugging(odd, 20.0499) and not is_lugging(odd, 20.05)
}
