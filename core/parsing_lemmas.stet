// The proof that any time comes back from its text.

part of zoned

// The time's own zone has to be the first with its name, and the policy makes no difference.
pub proof fn time_comes_back(saved: ZonedTime, zones: [Zone], policy: Policy) {
  require zones.find_where(zone => zone.name() == saved.zone.name()) is some(index)
    and identical(zones[index], saved.zone)

  spec parsed = ZonedTime.parse(saved.text(), zones, policy)
  claim parsed.resolved.time == saved
  claim not parsed.has_offset_changed() and parsed.written_offset == saved.offset()

  parts_come_back(saved.text(), saved)
}

// The bytes that a time prints as.
pub spec fn ZonedTime.spelling(self) -> [u8] {
  @reading.spelling()
    + (if @offset() < 0s { "-" } else { "+" })
    + clock_spelling(@offset().abs().micros())
    + "["
    + @zone.name()
    + "]"
}

proof fn parts_come_back(text: Str, saved: ZonedTime) {
  require text == saved.spelling()
  claim Written.parse(text) is some(written)
    and written.reading == saved.reading
    and written.offset == saved.offset()
    and written.name == saved.zone.name()

  spec distance = saved.offset().abs().micros()
  spec reading_text = saved.reading.spelling()
  spec before_name =
    reading_text + (if saved.offset() < 0s { "-" } else { "+" }) + clock_spelling(distance)
  clock_has_no_sign_or_bracket(distance)
  reading_comes_back(text[..reading_text.size], saved.reading)
  clock_comes_back(text[reading_text.size + 1..before_name.size], distance)

  // Whatever the name holds, the first bracket is the printed one, and so is the last sign before
  // it.
  cut_join(before_name, '[', saved.zone.name() + "]")
  prove before_name.find_last_where(byte => signs.has(byte)) == reading_text.size
}
