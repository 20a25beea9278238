// The database's export of its sightings. All of it is private until policy.stet says otherwise.
import time
import unicode
import ./grid { Degrees, Latitude, Longitude, Point }
import ./table_file { Row, invalid }

pub data Sighting {
  id: Text,
  // In lower case, so that two spellings of one outing don't part its sightings.
  outing: Text,
  taxon: Text,
  date: time.Date,
  point: Point,
  locality: Text?,
}

const columns: [Str] = ["id", "outing", "taxon", "date", "latitude", "longitude", "locality"]

pub fn parse(text: Str) -> List<Sighting> {
  var sightings = List<Sighting>(), ids = Set<Text>()
  for row in table_file.rows(text, columns) {
    sighting = parse_row(row)
    if not ids.add(sighting.id) { fail invalid(row.line, "the id {sighting.id} is used twice") }
    sightings.push(sighting)
  }

  sightings
}

fn parse_row(row: Row) -> Sighting {
  [id, outing, taxon, day, north, east, notes] = row.cells else panic("a row has every column")
  if id.is_empty() { fail invalid(row.line, "the id is blank") }
  if outing.is_empty() { fail invalid(row.line, "the outing is blank") }
  if taxon.is_empty() { fail invalid(row.line, "the taxon is blank") }

  date = time.Date.read(day) else fail invalid(row.line, "the date has to be like 2026-03-14")
  latitude = parse_latitude(north) else fail invalid(row.line, "the latitude has to be -90 to 90")
  longitude =
    parse_longitude(east) else fail invalid(row.line, "the longitude has to be -180 to 180")

  Sighting {
    id,
    outing: unicode.name_key(unicode.words(outing).join(" ")),
    taxon,
    date,
    point: Point { latitude, longitude },
    locality: if notes.is_empty() { none } else { notes },
  }
}

fn parse_latitude(text: Str) -> Latitude? { Latitude.of(try parse_degrees(text)) }
fn parse_longitude(text: Str) -> Longitude? { Longitude.of(try parse_degrees(text)) }

// Databases export more places than mean anything. Six are about 10 cm.
fn parse_degrees(text: Str) -> Degrees? { Degrees.from_float(try text.to_float(), :half_even) }
