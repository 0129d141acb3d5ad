test shares {
  512, [156, 248]     => [196, 316]
  404, [156, 248]     => [156, 248]
  128, [0, 40, 24]    => [0, 80, 48]
  4, [20]             => [4]
  1 << 30, [65532, 8] => [1073610760, 131064]
}

test "the words left over go to those that lost most, and then to the earliest" {
  expect shares(20, [12, 8, 8]) == [8, 8, 4]
  expect shares(44, [8, 8, 8]) == [16, 16, 12]
  expect shares(4, [0, 8, 8]) == [0, 4, 0]

  // These lose half a word each, though their needs differ.
  expect shares(8, [4, 12]) == [4, 4] and shares(8, [12, 4]) == [8, 0]
}

test "needs that are all 0 count as equal" {
  expect shares(12, [0, 0]) == [8, 4] and shares(4, [0, 0, 0]) == [4, 0, 0]
}

test "a word's difference between the largest needs decides a leftover word" {
  expect shares((1 << 30) - 4, [(1 << 56) - 4, 1 << 56]) == [(1 << 29) - 4, 1 << 29]
}

test "if there's RAM for every need, no share is below its need" (
  first: u16,
  rest: List<u16>,
  spare: u8,
) {
  needs: List<Size> = ([first] + rest.first_items(16)).map(words => 4 * Int(words))
  ram = max(needs.sum() + 4 * Int(spare), 4)
  sizes = shares(ram, needs)
  expect sizes.sum() == ram
  for at, need in needs { expect sizes[at] >= need }
}
