// README.md's code is copied from demo/, where it's tested.

pub const readme_text: [u8] = embed "../README.md"
const tomorrow: [u8] = embed "../demo/tomorrow.stet"
const booking: [u8] = embed "../demo/booking.stet"
const follower: [u8] = embed "../demo/follower.stet"

test "README.md shows the code that's tested" {
  (_, after_imports) = each(tomorrow, booking, follower).cut_bytes("}\n\n")
  expect after_imports is some(code) and readme_text.contains(code)
}
