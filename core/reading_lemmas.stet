// Why a reading, or an offset's hours and minutes, comes back from its text.

part of reading

// The bytes that less than a day prints as.
pub spec fn clock_spelling(micros: Int) -> [u8] {
  opaque

  fraction = micros % 1_000_000
  whole_spelling(micros / 1_000_000, fraction != 0)
    + if fraction != 0 { "." + zero_padded(fraction, 6) } else { [] }
}

spec fn whole_spelling(seconds: Int, has_fraction: Bool) -> [u8] {
  opaque

  zero_padded(seconds / 3600, 2)
    + ":"
    + zero_padded(seconds / 60 % 60, 2)
    + if seconds % 60 != 0 or has_fraction { ":" + zero_padded(seconds % 60, 2) } else { [] }
}

pub spec fn Reading.spelling(self) -> [u8] {
  time.date_text(@date()) + "T" + clock_spelling(@micros.floor_mod(micros_per_day))
}

proof fn two_digits(n: Int) {
  require 0 <= n < 100
  claim zero_padded(n, 2) == [48 + n / 10, 48 + n % 10]
}

proof fn whole_comes_back(seconds: Int, has_fraction: Bool) {
  require 0 <= seconds < 86_400

  spec text = whole_spelling(seconds, has_fraction)
  claim text.size == 8 or text.size == 5 and not has_fraction
  claim every byte in text { byte is '0'..='9' | ':' }
  claim TimeOfDay.parse(text) is some(whole) and whole.ms_since_midnight() == seconds * 1000

  two_digits(seconds / 3600)
  two_digits(seconds / 60 % 60)
  two_digits(seconds % 60)
}

proof fn fraction_comes_back(fraction: Int) {
  require 0 <= fraction < 1_000_000

  spec text = zero_padded(fraction, 6)
  claim text.size == 6 and every byte in text { byte is '0'..='9' }
  claim text.pad_end(6, '0') == text and value_of_digits(text, 10) == fraction
}

pub proof fn clock_has_no_sign_or_bracket(micros: Int) {
  require 0 <= micros < micros_per_day
  claim every byte in clock_spelling(micros) { byte is '0'..='9' | ':' | '.' }
}

pub proof fn clock_comes_back(text: Str, micros: Int) {
  require 0 <= micros < micros_per_day, text == clock_spelling(micros)
  claim parse_clock(text) == micros

  spec fraction = micros % 1_000_000
  whole_comes_back(micros / 1_000_000, fraction != 0)
  fraction_comes_back(fraction)
  cut_join(whole_spelling(micros / 1_000_000, fraction != 0), '.', zero_padded(fraction, 6))
}

pub proof fn reading_comes_back(text: Str, reading: Reading) {
  require text == reading.spelling()
  claim not text.has('[')
  claim Reading.parse(text) == reading

  spec micros = reading.micros.floor_mod(micros_per_day)
  spec date = time.date_text(reading.date())
  time.date_text_round_trip(reading.date(), date)
  prove every byte in date { byte is '0'..='9' | '-' }

  // So the text is cut just after its date.
  cut_join(date, 'T', clock_spelling(micros))
  clock_comes_back(text[11..], micros)
}
