fn list_of(rows: Str) -> SensitiveList { parse("taxon,protection\n{rows}") }

test "a species is covered however its identification is written" {
  taxon = each(
    "Atelopus varius",
    "ATELOPUS\u{a0} VARIUS",
    "Atelopus cf. varius",
    "Atelopus varius?",
    "Atelopus_varius",
    "Atelopus varius ambulatorius",
    "Atelopus (Atelopus) varius (Lichtenstein & Martens, 1856)",
    "Atélopus va\u{ad}rius",
    "Ate\u{301}lopus va-rius",
    "Atelopus senex × varius",
  )
  expect list_of("Atelopus varius,blur").protection(taxon) == :blur
}

test "a species doesn't cover its neighbors" {
  taxon = each("Atelopus senex", "Atelopus sp.", "Sphyrapicus varius", "Atelopus variusx", "?")
  expect list_of("Atelopus varius,blur").protection(taxon) is none
}

test "a genus covers all of its species" {
  list = list_of("Lepanthes,blur")
  expect list.protection(each("Lepanthes", "Lepanthes sp.", "Lepanthes elata")) == :blur
  expect list.protection("Lepanthopsis floripecten") is none
}

test "the strictest listing wins, in either order" {
  list = list_of(
    each(
      "Lepanthes,blur\nLepanthes elata,Withhold",
      "Lepanthes elata,withhold\nLepanthes,blur\nLepanthes elata,blur",
    )
  )
  expect list.protection("Lepanthes elata") == :withhold
  expect list.protection("Lepanthes horrida") == :blur
}

test "a listing that would silently cover nothing is refused" {
  name = each("", "?", "Lepanthes spp", "Lepanthes sw.", "Telipogon Kunth", "Atelopus cf varius")
  expect list_of("{name},blur") fails table_file.Invalid {
    message: "line 2: the taxon has to be like Lepanthes or Atelopus varius",
  }
}

test "an unknown protection is refused, and so is an empty file" {
  expect list_of("Lepanthes,hide") fails table_file.Invalid {
    message: "line 2: the protection has to be blur or withhold",
  }

  expect parse("") fails table_file.Invalid { .. }
}
