// Every request that has money in it is given each spelling, and compared with a plain reading.

// What the word comes to in its smallest units, if it's written as money with that many places.
fn plain_units(word: Str, places: Int) -> Int? {
  var units = 0, digits = 0, places_left = places, has_point = false
  for c in word.bytes {
    if c == '.' and not has_point {
      has_point = true
      continue
    }

    units = 10 * units + Int(try c.to_digit(10))
    digits += 1
    if has_point { places_left -= 1 }
  }

  if digits == 0 or places_left < 0 { none } else { units * 10.pow(places_left) }
}

// The money that the request was read as, in its smallest units, or else why it was refused.
fn reading_of(request: Str) -> Text {
  parsed = parse(request) catch reason { return reason.name }
  match parsed {
    :command(:set_settings(_, settings)) => "{settings.minimum.units}"
    :command(:set_rate(_, _, _, rate)) => "{rate.units}"
    :command(:forgive(_, _, amount)) => "{amount.units}"
    :command(:deduct(_, _, _, amount)) => "{amount.units}"
    else => panic("it has no money in it")
  }
}

fn check_spelling(word: Str) {
  for (request, places, most, reason) in [
    ("SETTINGS 1 {word} 40:00 50", 2, 1_000_000, "bad_minimum"),
    ("RATE polo collar 2027-01-04 {word}", 4, 100_000, "bad_rate"),
    ("FORGIVE 1 ann {word}", 2, 1_000_000, "bad_amount"),
    ("DEDUCT ann 2027-01-04 apron {word}", 2, 1_000_000, "bad_amount"),
  ] {
    expected = if plain_units(word, places) is some(units) and units <= most * 10.pow(places) {
      "{units}"
    } else {
      copy reason
    }

    expect "{request}: {reading_of(request)}" == "{request}: {expected}"
  }
}

// Checks every word that adds up to `more` of these characters to `start`.
fn check_spellings(start: Str, characters: Str, more: Int) {
  if more == 0 { return }
  for c in characters.chars {
    check_spelling("{start}{c}")
    check_spellings("{start}{c}", characters, more - 1)
  }
}

test "money has only digits and a point" { check_spellings("", "05.+-eE,_x٥", 4) }

test "money has only its own places, and stays in its range" { check_spellings("", "01.", 9) }
