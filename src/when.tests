fn ms(text: Str) -> Int? { When.read(text)?.time }

test "each of the four forms is read" {
  expect ms("2026-11-18") == 1_794_960_000_000
  expect ms("2026-11-18T09:50Z") == 1_794_995_400_000
  expect ms("2026-11-18T09:50:38Z") == 1_794_995_438_000
  expect ms("2026-11-18T09:50:38.523Z") == 1_794_995_438_523
}

test "the years go from 1970 to 9999" {
  expect ms("1970-01-01") == 0 and ms("1969-12-31T23:59:59.999Z") is none
  expect ms("9999-12-31T23:59:59.999Z") == 253_402_300_799_999 and ms("10000-01-01") is none
}

test "a date or a time has to exist" {
  expect ms(each("2024-02-29", "2000-02-29")) is not none
  expect ms(each("2026-02-29", "2100-02-29", "2026-04-31", "2026-13-01", "2026-00-01")) is none
  expect ms("2016-12-31T{each("24:00", "23:60", "23:59:60", "23:59:60.000")}Z") is none
}

test "no other ending is taken" {
  ending = each("Z", "T", "TZ", "T09Z", "T09:50", "T09:50+00:00", "T09:50:38.5Z", "T09:50:38.5230Z")
  expect ms("2026-11-18{ending}") is none
}

// Writes each digit as a 0.
fn shape(text: [u8]) -> List<u8> {
  text.map(byte => if byte.is_digit() { '0' } else { byte })
}

const forms: List<Text> = [
  "2026-11-18",
  "2026-11-18T09:50Z",
  "2026-11-18T09:50:38Z",
  "2026-11-18T09:50:38.523Z",
]

test "no typing slip makes a fifth form" {
  for form in forms {
    for at in 0..=form.size {
      for byte in u8(0)..128 {
        (before, after) = (form[..at], form[min(at + 1, form.size)..])
        typed = "{before}{Char(byte)}"
        for slip in [before + after, typed + after, typed + form[at..]] {
          if ms(slip) is not none { expect forms.any(other => shape(other) == shape(slip)) }
        }
      }
    }
  }
}
