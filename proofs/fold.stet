// Why a fold's normal is still about one long, once it's rounded to fixed point.

part of fold

proof fn is_a_unit(x: F64, y: F64) {
  spec length = (x * x + y * y).sqrt()

  require x.abs() <= 32_768.0, y.abs() <= 32_768.0, length >= 1.0 / 16.0

  spec across = fixed(x.abs() / length).to_int_clamped(0, one)
  spec down = fixed(y.abs() / length).to_int_clamped(0, one)

  claim across * across + down * down <= (one + 64) * (one + 64)
  claim across > 0 or down > 0

  (u, v) = (x.abs() / length, y.abs() / length)
  rounds_to_a_unit(u, v)
}

proof fn rounds_to_a_unit(u: F64, v: F64) {
  require 0.0 <= u <= 1.01, 0.0 <= v <= 1.01, 0.9 <= u * u + v * v <= 1.000001

  spec across = fixed(u).to_int_clamped(0, one)
  spec down = fixed(v).to_int_clamped(0, one)

  claim across * across + down * down <= (one + 64) * (one + 64)
  claim across > 0 or down > 0

  prove u >= 0.5 or v >= 0.5
  prove F64(across) <= u * F64(one) + 1.0 and F64(down) <= v * F64(one) + 1.0
  prove F64(across) * F64(across) <= u * u * F64(one * one) + 200_000.0
  prove F64(down) * F64(down) <= v * v * F64(one * one) + 200_000.0
  prove F64(across) * F64(across) + F64(down) * F64(down) <= 4.296e9
  squares_as_floats(across, down)
}

proof fn squares_as_floats(a: Component, b: Component) {
  require F64(a) * F64(a) + F64(b) * F64(b) <= 4.296e9

  claim a * a + b * b <= (one + 64) * (one + 64)

  prove F64(a * a + b * b) <= 4.297e9
}
