fn coils() -> Coil {
  Coil { widening: each(1.2, 3.0, 10.0), tightness: each(0, 49, 50, 51, 100) }
}

test "one turn makes the shell as much wider as was asked" {
  coil = coils()
  later = 1e5 * coil.widening.powi(3)
  expect (coil.angle(1e5) - coil.angle(later)).is_near(tau, 1e-9)
  expect (coil.radius(later) / coil.radius(1e5)).is_near(coil.widening, 1e-9)
}

test "whorls stand apart below a tightness of 50, and overlap above it" {
  coil = coils()
  gap = coil.inner_edge() - coil.growth(-tau)
  expect gap.sign() == F64((50 - coil.tightness).sign())
  expect 0.0 < coil.inner_edge() <= coil.floor() < 1.0
}

test "the coil holds the volume that the model says" {
  coil = coils()
  var total = 0.0
  for slice in 0..20_000 {
    outer = coil.radius(1e9) * coil.growth(-0.01 * (F64(slice) + 0.5))
    inner = outer * coil.floor()
    total += pi * ((outer - inner) / 2.0).powi(2) * (outer + inner) / 2.0 * 0.01
  }

  expect (total / 1e6).is_near(1.0, 1e-4)
}

test "only a whorl that wraps the last is lighter" {
  expect [0, 50, 75, 100].map(tightness => Coil { widening: 3.0, tightness }.heaviness())
    == [260, 260, 245, 230]
}
