import codec

test "a file has the standard header, and then the samples" {
  expect codec.hex(encode([0, 255]))
    == [
      "52494646 28000000 57415645",
      "666d7420 10000000 0100 0100 401f0000 803e0000 0200 1000",
      "64617461 04000000 0000 c03f",
    ].join("").replace(" ", "")
}
