const header = "id,outing,taxon,date,latitude,longitude,locality\n"

fn refusal(text: Str) -> Text {
  _ = parse(text) catch e { return e.message }
  "accepted"
}

test "columns are found by name, and the others are ignored" {
  text = """
    observer,locality,longitude,latitude,date,taxon,outing,id
    Ana,"Río Savegre, km 3",-83.8071234999,9.7,2026-03-14, Atelopus varius ,T1,S1
    """
  [sighting] = parse(text) else panic("there's one row")
  expect sighting.id == "S1" and sighting.taxon == "Atelopus varius"
  expect "{sighting.date}" == "2026-03-14"
  expect sighting.point == Point { latitude: 9.7, longitude: -83.807123 }
  expect sighting.locality == "Río Savegre, km 3"
}

test "an outing is the same whatever its case and spacing" {
  rows = "a,Río Sur,x,2026-03-14,9,-83,\nb, RÍO\u{a0} sur,x,2026-03-14,9,-83, \n"
  [first, second] = parse(header + rows) else panic("there are two rows")
  expect first.outing == second.outing
  expect second.locality is none
}

test "one bad row refuses the whole file" {
  for (row, problem) in [
    (",t,x,2026-03-14,9,-83,", "the id is blank"),
    ("a,t,x,2026-03-14,9,-83,", "the id a is used twice"),
    ("b, ,x,2026-03-14,9,-83,", "the outing is blank"),
    ("b,t,,2026-03-14,9,-83,", "the taxon is blank"),
    ("b,t,x,2026-02-30,9,-83,", "the date has to be like 2026-03-14"),
    ("b,t,x,2026-03-14,90.1,-83,", "the latitude has to be -90 to 90"),
    ("b,t,x,2026-03-14,NaN,-83,", "the latitude has to be -90 to 90"),
    ("b,t,x,2026-03-14,9,,", "the longitude has to be -180 to 180"),
    ("b,t,x,2026-03-14,9,-1e300,", "the longitude has to be -180 to 180"),
  ] {
    expect refusal("{header}a,t,x,2026-03-14,9,-83,\n{row}\n") == "line 3: {problem}"
  }
}

test "a file that's empty or cut short is refused" {
  expect refusal("") == "line 1: there's no column named id"
  expect refusal("{header}a,t,x,2026-03")
    == "a row has a different number of cells than the header, on line 2"
}
