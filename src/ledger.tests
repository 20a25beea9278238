import ./samples { public_id, ridge, sighting, stream_square }

test "a corrected sighting keeps its identifier and its square" {
  var ledger = Ledger.new()
  first = sighting("a", "monday", "Atelopus varius")
  ledger.enroll(first, public_id(1))
  expect ledger.pin_square(first) == stream_square

  corrected = sighting("a", "tuesday", "Atelopus senex", ridge)
  ledger.enroll(corrected, public_id(2))
  expect ledger.pin_square(corrected) == stream_square
  expect ledger.entries["a"] == Entry {
    public_id: public_id(1),
    outing: "tuesday",
    taxon: "Atelopus senex",
    square: stream_square,
  }

  expect decode(json.encode(ledger)) == ledger
}

test "a damaged ledger is never taken for an empty one" {
  expect decode(each("", `{}`, `{"entries":{"a":{"outing":"t"`)) fails Damaged { .. }
}

test "a ledger in which two sightings share an identifier is refused" {
  var ledger = Ledger.new()
  for id in ["a", "b"] { ledger.enroll(sighting(id, "monday", "Piper"), public_id(1)) }
  expect decode(json.encode(ledger)) fails Damaged { .. }
}
