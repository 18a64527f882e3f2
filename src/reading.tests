test "a long problem keeps both of its ends" {
  expect shortened("a".repeat(200)) == "a".repeat(200)
  expect shortened("{"é".repeat(500)} isn't one bit")
    == "{"é".repeat(49)}…{"é".repeat(42)} isn't one bit"
}
