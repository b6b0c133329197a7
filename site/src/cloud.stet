// The shape of a cloud, as a heap of round puffs. It's in pixels, so `top` is less than `base`.
pub data Puff { x: F64, y: F64, radius: F64 }

// The puffs are in rows from the top down, so that each row is drawn over the one above. The
// highest just touches `top`, and the lowest are cut off flat at `base`.
pub fn puffs(middle: F64, width: F64, base: F64, top: F64) -> List<Puff> {
  radius = ((base - top) * 0.7).clamp(width / 14.0, width / 5.5)
  var found = List<Puff>(), y = top + radius, row = 0
  while row == 0 or y < base + radius / 2.0 {
    sway = wobble(row, 0) * radius * 0.3
    for column in [-2, 2, -1, 1, 0] {
      out = F64(column.abs())
      found.push(Puff {
        x: middle + sway + F64(column) * radius * (0.85 + 0.1 * wobble(row, column + 3)),
        y: y + out * out * radius * 0.13,
        radius: radius * (1.0 - out * (0.13 + 0.07 * wobble(row, column + 9))),
      })
    }

    y += radius * 1.05
    row += 1
  }

  found
}

// A number from -1 to 1 that looks random, but is the same each time, so that a cloud doesn't
// flicker as it's redrawn.
fn wobble(row: Int, column: Int) -> F64 { (F64(row) * 2.4 + F64(column * (row + 3)) * 12.99).sin() }

test "a cloud reaches its top and its base" {
  top = each(500.0, 499.0, 470.0, 20.0)
  cloud = puffs(100.0, 150.0, 500.0, top)
  expect cloud.map(puff => puff.y - puff.radius).min() is some(highest)
    and highest.is_near(top, 0.01)
  expect cloud.any(puff => puff.y + puff.radius >= 500.0)
}
