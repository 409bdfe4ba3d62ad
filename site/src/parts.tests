const crooked: Shape = PerPart { legs: 10, arm: -4, ruler: -7, eye: 12, body: 30 }

test "a part gets its builder's own error, half its ruler's, half its eye's and all its wear" {
  expect causes(crooked, 2, :legs) == Causes { copied: 10, ruler: -3, eye: 6, wear: -2 }
  made = per_part(kind => error_by(crooked, 2, kind))
  expect made == PerPart { legs: 11, arm: -15, ruler: -18, eye: 13, body: 19 }
}

test "a short ruler shortens everything that it measures" (kind: Kind) {
  builder = PerPart { ..blueprint, ruler: -10 }
  expect error_by(builder, 0, kind) == builder.at(kind) - 5
}

test "a part that won't fit on the bench is trimmed" {
  expect error_by(PerPart { ..blueprint, legs: 78, ruler: 20 }, 0, :legs) == 80
  expect error_by(PerPart { ..blueprint, legs: -78 }, 8, :legs) == -80
}

test "errors cancel only when they're real, and leave nothing over" {
  expect Causes { copied: 5, ruler: -3, eye: 0, wear: -2 }.cancel()
  expect Causes { copied: -6, ruler: 3, eye: 3, wear: 0 }.cancel()
  expect not Causes { copied: 4, ruler: -2, eye: 0, wear: -2 }.cancel()
  expect not Causes { copied: 9, ruler: -8, eye: 0, wear: 0 }.cancel()
  expect not causes(blueprint, 0, :legs).cancel()
}
