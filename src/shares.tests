expect split(100, [1, 1, 1]) == [33, 33, 34]
expect split(90, [2, 0, 1]) == [60, 0, 30]
expect split(1, [5, 5]) == [0, 1]
expect split(0, [7]) == [0]

test "a share doesn't depend on how those before it are divided" (total: u16, a: u8, b: u8, c: u8) {
  last = Int(c) + 1
  expect split(total, [a, b, last])[2] == split(total, [Int(a) + b, last])[1]
}
