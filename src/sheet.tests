import ./boards { taped }

fn is_one_sided(count: Size, tapes: [Str]) -> Bool {
  [only] = sheets(taped(count, tapes)) else panic("not one sheet")
  only.is_one_sided
}

test "a ring is one-sided if it has an odd number of twists" {
  expect not is_one_sided(1, ["1n 1s straight"])
  expect is_one_sided(1, ["1n 1s twist"])
  expect is_one_sided(2, ["1e 2w twist", "2e 1w straight"])
  expect not is_one_sided(2, ["1e 2w twist", "2e 1w twist"])
  expect is_one_sided(3, ["1e 2w twist", "2e 3w twist", "3e 1w twist"])
}

// A twist that closes no ring only turns a square over.
expect not is_one_sided(2, ["1e 2w twist"])
expect is_one_sided(1, ["1n 1s twist", "1e 1w twist"])  // Twists on different rings don't cancel.
expect is_one_sided(3, ["3n 3s twist", "1e 2w straight", "2e 3w straight"])

test "each sheet is listed once, and judged by itself" {
  expect sheets(taped(4, ["4n 4s twist", "4e 2w straight", "3n 3s straight"])) == [
    Sheet { squares: [0], is_one_sided: false },
    Sheet { squares: [1, 3], is_one_sided: true },
    Sheet { squares: [2], is_one_sided: false },
  ]
}
