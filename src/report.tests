import ./samples { weekend }

// Reads the size after "short by", and returns it in bytes, along with a tenth of its unit.
fn read_shortage(printed: Str) -> (i128, i128) {
  (_, some(rest)) = printed.cut_text("short by ") else panic("it names a shortage")
  [number, unit, ..] = rest.words().list() else panic("that has a number and a unit")
  power = ["B", "kB", "MB", "GB", "TB", "PB", "EB"].find(unit.trim_suffix("."))
    else panic("that's a unit")
  (whole, decimal) = number.cut('.')
  digits = number.replace(".", "").to_int() else panic("that's a number")

  // It has the form of every other size: a whole number of bytes, or else one decimal place.
  expect whole.size <= 3 and not whole.starts_with("0")
  expect decimal?.size == if power == 0 { none } else { 1 }
  step = if power == 0 { 1 } else { 1000.pow(power) / 10 }
  (i128(digits) * i128(step), i128(step))
}

// The shortage is printed as the least such size that covers it, in both kinds of refusal.
fn check_shortage(bytes: Int) {
  migration = samples.migration([bytes], [], [weekend(0, 0, 1)])
  too_big = groups.by_essential_link(migration).groups(migration)
  for obstacle in [Obstacle.short_by(Load { bytes }), Obstacle.too_big(too_big)] {
    (printed, step) = read_shortage(of_obstacle(migration, obstacle))
    expect printed >= i128(bytes)

    // The size below "1.0 TB" is "999.9 GB".
    below = if printed == 10 * step and step > 1 {
      printed - max(step / 1000, 1)
    } else {
      printed - step
    }

    expect below < i128(bytes)
  }
}

type Shift = Int where 0 <= it < 63

test "a printed shortage is never less than the real one" (bits: u64, shift: Shift) {
  check_shortage(max(Int(bits >> 1) >> shift, 1))
}

test "a shortage is right on either side of each place where its text changes" {
  check_shortage(each(1_000, 1_001, 1_049, 1_100, 9_999) * 10.pow(each(0..15)) + each(-1, 0, 1))
  check_shortage(each(1, 1_000_000_000_000_000_001, 9_200_000_000_000_000_001, Int.max_value()))
}
