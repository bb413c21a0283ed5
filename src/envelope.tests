import codec

// The checksum is the usual check value of CRC-32, 0xcbf43926.
expect codec.hex(seal("123456789"))
  == "4a4947534156450a" + "0900000000000000" + "2639f4cb" + "313233343536373839"

test "a sealed body opens, unless it's cut short or added to" (body: List<u8>, extra: u8) {
  sealed = seal(body)
  expect open(sealed) == body
  expect open(sealed + [extra]) fails :damaged
  for size in 0..8 { expect open(sealed[..size]) fails :not_a_save }
  for size in 8..sealed.size { expect open(sealed[..size]) fails :damaged }
}
