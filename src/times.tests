import system { FileTime }

fn times(modified: Int, accessed: Int) -> Times {
  Times { modified: FileTime.from_nanos(modified), accessed: FileTime.from_nanos(accessed) }
}

const second = 1_000_000_000

test "a time that's one nanosecond after the epoch is late, and the epoch itself isn't" {
  expect not times(5 * second, 5 * second).are_late(5)
  expect times(5 * second + 1, 0).are_late(5)
  expect times(0, 5 * second + 1).are_late(5)
}

test "an early time stays as it is when the other is lowered" {
  expect times(9 * second, 7).clamped(5) == times(5 * second, 7)
  expect times(-7, 9 * second).clamped(5) == times(-7, 5 * second)
}

test "a time far in the future is lowered" {
  far = FileTime.from_seconds(Int.max_value(), 999_999_999)
  expect Times { modified: far, accessed: far }.clamped(0) == times(0, 0)
}

test "matches the minimum of two counts of nanoseconds" (modified: Int, accessed: Int, epoch: u32) {
  limit = Int(epoch) * second
  expect times(modified, accessed).clamped(epoch)
    == times(min(modified, limit), min(accessed, limit))
}
