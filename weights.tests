expect decayed_weight(0s, 1h) == 1.0
expect decayed_weight(3h, 1h) == 0.125
expect decayed_weight(30m, 1h) is some(weight) and weight.is_near(0.5.sqrt(), 1e-15)
expect decayed_weight(1000h, 1h) == 1.0.ldexp(-1000)
expect decayed_weight(1001h, 1h) is none

type HalfLives = Int where 0 <= it < 1000

// This is about 30 years. A thousand of anything much longer wouldn't fit in a Duration.
type Micros = Int where 1 <= it <= 1_000_000_000_000_000

test "each half-life halves a weight, however long it is" (micros: Micros, count: HalfLives) {
  half_life = 1us * micros
  expect decayed_weight(half_life * count, half_life) is some(weight)
    and weight.ldexp(count).is_near(1.0, 1e-12)
}
