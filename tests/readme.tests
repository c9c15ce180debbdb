// README.md's code is copied from demo/, where it's tested.

const readme: [u8] = embed "../README.md"
const booking: [u8] = embed "../demo/booking.stet"
const follower: [u8] = embed "../demo/follower.stet"

test "README.md shows the code that's tested" {
  (_, after_imports) = each(booking, follower).cut_bytes("}\n\n")
  expect after_imports is some(code) and readme.contains(code)
}
