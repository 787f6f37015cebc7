fn usually(message: Str) -> Text { masked(message, usual) }

test "dates and times are masked, however they're written" {
  written = each(
    "2027-01-08T09:15:02Z",
    "2027-01-08 09:15:02,113",
    "2027-01-08T09:15:02.5+01:00",
    "2027/01/08",
    "1/8/2027, 9:15:02 AM",
    "Fri, 08 Jan 2027 09:15:02 GMT",
    "Jan 8, 2027",
    "09:15:02.113",
    "1799399702113",
  )
  expect usually("expired at {written}.") == "expired at ‹time›."
}

type Day = Int where 1 <= it <= 31
type Hour = Int where 0 <= it < 24
type Year = Int where 1970 <= it < 2100

test "any date with any time is one timestamp" (day: Day, hour: Hour, year: Year) {
  padded = day.zero_pad(2)
  clock = "{hour.zero_pad(2)}:15{each("", ":02", ":02.113")}"
  var stamps = List<Text>()
  for zone in ["", "Z", "+01:00", " UTC"] {
    for date in [
      "{year}-01-{padded}T",
      "{year}-01-{padded} ",
      "{padded}.01.{year} ",
      "1/{day}/{year}, ",
    ] {
      stamps.push("{date}{clock}{zone}")
    }
  }

  for zone in ["", " UTC", " CEST", " +0100"] { stamps.push("Fri Dec {day} {clock}{zone} {year}") }
  for stamp in stamps {
    for rest in ["", ".", " 2013 rows", " AMQP down", " ERR 2013"] {
      expect usually("late at {stamp}{rest}") == "late at ‹time›{rest}"
    }
  }
}

expect usually("on 2027-01-07 09:150") == "on ‹time› 09:150"
expect usually("Fri Dec 18 09:15:02 1045 rows") == "‹time› 1045 rows"

test "ids are masked" {
  written = each("3f2b8c1e-9d4a-4e7b-8a21-5c6d7e8f9a0b", "0x7ffe3a91c2d0", "9fceb02", "k3Jx9Qm2Zt")
  expect usually("lost {written}!") == "lost ‹id›!"
}

expect usually("order #48213 of user_9917") == "order #‹id› of user_‹id›"
expect usually("10.0.4.17:5432 or localhost:49152") == "‹address›:5432 or ‹address›"
expect usually("took 5012 ms, 1.5s, 2m30s") == "took ‹duration›, ‹duration›, ‹duration›"
expect usually("open '/tmp/é-81/out.pdf': denied") == "open '‹temp path›': denied"
expect usually("cart.ts:88:14, at line 3") == "cart.ts:‹line›, at line ‹line›"

test "what tells one error from another is left alone" {
  message = each(
    "expected 200, got 503",
    "expected 19.99 to be 120000",
    "ORA-00942",
    "HRESULT 0x80070005",
    "Base64Error in sha256sum",
    "3 items in 2 sets",
    "a defaced façade",
    "no key 'tax'",
    "/etc/tmp/app.conf",
    "invalid 4000",
    "pipeline 3",
    "the score is 10:42",
    "version 10.11.2024",
  )
  expect usually(message) == message
}

test "whether a number is a code or an id goes by the word before it" (capitals: u8) {
  start = each("", "failed with ", "(SQL_")
  (gap, number) = each(
    ("_", "1045"),
    ("#", "1045"),
    (": #", "48213"),
    (" — #", "48213"),
    ("=", "0xffffffffc0000005"),
  )
  for word in ["err", "error", "errno", "code"] {
    cut = Int(capitals) % (word.size + 1)
    message = "{start}{word[..cut].upper_ascii()}{word[cut..]}{gap}{number}"
    expect usually(message) == message
  }

  for word in ["order", "error in order", "barcode", "errors", "error: заказ"] {
    expect usually("{start}{word}{gap}{number}") == "{start}{word}{gap}‹id›"
  }
}

expect usually("Error: 9fceb02 is missing") == "Error: ‹id› is missing"

expect masked("got 503 for 'a', and can't 'b'", [:numbers, :quotes])
  == "got ‹number› for ‹text›, and can't ‹text›"

test "with no masks, a message is as it was" (message: Text) {
  expect masked(message, []) == message
}

test "the pieces of any message add up to it" (words: List<Text>, masks: List<Mask>) {
  message = words.join(each(" ", " 12:00:01 ", "'", "/tmp/", " 5"))
  expect pieces_of(message, masks).map(piece => piece.text).join("") == message
}

expect usually("exit code C0000005") == "exit code C0000005"
expect usually("errorCode_1045") == "errorCode_1045"

test "a code of up to 32 bits is left alone, in decimal or in hex" (code: u32, other: u32) {
  lead = each("exit code ", "Error: ", "errno=0x", "errorCode_", "sqlError #", "ExitCode: #")
  hex = (code | 0x8000_0000).hex(8)
  for written in [hex, hex.upper_ascii(), "{other}"] {
    expect usually("{lead}{written}") == "{lead}{written}"
  }
}
