expect agree(50, 59) and agree(59, 50)
expect not agree(50, 60) and not agree(60, 50)

test "a sample is compared with the rings that it lies along" {
  chain: List<Width> = [90, 10, 50, 80, 20]
  expect compare([12, 55, 30], chain, 1) == Fit { overlap: 3, agreeing: 2 }
  expect compare([12, 55, 30], chain, 0) == Fit { overlap: 3, agreeing: 0 }
}

test "rings that hang off the old end of the chain aren't counted" {
  chain: List<Width> = [90, 10, 50, 80, 20]
  expect compare([80, 20, 20, 20], chain, 3) == Fit { overlap: 2, agreeing: 2 }
  expect compare([80, 20], chain, 9) == Fit { overlap: 0, agreeing: 0 }
  expect compare([80, 20], chain, 9).percent() == 0
}

test "a match needs forty rings, of which 85% agree" {
  expect Fit { overlap: 40, agreeing: 34 }.is_match()
  expect not Fit { overlap: 40, agreeing: 33 }.is_match()
  expect not Fit { overlap: 39, agreeing: 39 }.is_match()
}
