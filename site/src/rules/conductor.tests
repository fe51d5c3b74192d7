import ./swaps { no_swaps }

test "he keeps half of his old suspicion and adds the smell" {
  expect reconsider([40, 0, 10, 0, 0], [5, 48, 0, 0, 0], no_swaps) == [25, 48, 5, 0, 0]
}

test "his suspicion follows a swap that he saw" {
  expect reconsider([40, 0, 10, 0, 0], [5, 48, 0, 0, 0], [0, 4, 2, 3, 1]) == [25, 0, 5, 0, 48]
}

test "he picks the seat that he suspects most, and the back one in a tie" {
  expect likeliest([9, 3, 8, 0, 0]) == 0
  expect likeliest([0, 48, 48, 0, 0]) == 2
}
