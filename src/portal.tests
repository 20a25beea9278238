import ./samples { day, public_id, stream, stream_square }

const frog = `"id":"a","taxon":"Atelopus varius","date":"2026-03-14"`
const square = `"square":{"south":9.7,"west":-83.8,"north":9.8,"east":-83.7}`
const point = `"point":{"latitude":9.748917,"longitude":-83.753428}`

fn blurred_frog() -> Record {
  Record { taxon: "Atelopus varius", date: day(), place: :blurred(stream_square) }
}

fn read_pages(pages: [Text]) -> Map<Text, PublicCopy> {
  with Http = web.FakeHttp { replies: pages.map(page => web.reply(200, page)) } {
    reader("https://portal.example").copies()
  }
}

fn page_of(records: [Text]) -> Text {
  "\{\"records\":[{records.map(fields => "\{{fields}\}").join(",")}]\}"
}

fn receipt_for(record: Record?, replies: List<web.SendResult>) -> Receipt {
  with Http = web.FakeHttp { replies } {
    Writer { api: client("https://portal.example") }.write(public_id(1), record)
  }
}

test "a blurred record is sent as a name, a date and a square" {
  body = Body { ..body_of(public_id(1), blurred_frog()), id: "a" }
  expect json.encode(body) == "\{{frog},{square}\}"
}

test "every page is read, even after an empty one" {
  copies = read_pages([`{"records":[],"next":"x"}`, page_of(["{frog},{point}"])])
  expect copies["a"] == :readable(Record { ..blurred_frog(), place: :exact(stream, none) })
}

test "a square with anything beside it can't pass for a blurred record" {
  expect read_pages([page_of(["{frog},{square}"])])["a"] == :readable(blurred_frog())

  extra = each(point, `"locality":"the bridge"`, `"verbatim":"9.7489"`, `"taxon":"Piper"`)
  expect read_pages([page_of(["{frog},{square},{extra}"])])["a"] == :unreadable
}

test "a blurred copy doesn't cover for an exact one with the same id" {
  expect read_pages([page_of(["{frog},{point}", "{frog},{square}"])])["a"] == :unreadable
}

test "a listing that isn't whole is a failure" {
  circle = `{"records":[],"next":"x"}`
  expect read_pages([circle, circle]) fails error.Error { .. }
  expect read_pages([circle]) fails error.Error { .. }
  expect read_pages([
    each(`{}`, `{"records":null}`, `{"records":[{}]}`, "<html>"),
  ]) fails error.Error { .. }
}

test "a plain answer leaves no doubt" {
  expect receipt_for(blurred_frog(), [web.reply(201)])
    == Receipt { answer: :accepted, may_land_late: false }
  expect receipt_for(none, [web.reply(404)]) == Receipt { answer: :accepted, may_land_late: false }
  expect receipt_for(blurred_frog(), [web.reply(404)])
    == Receipt { answer: :refused("status 404"), may_land_late: false }
  expect receipt_for(none, [web.reply(401)])
    == Receipt { answer: :unavailable("status 401"), may_land_late: false }
}

test "a write may land late if it was queued, or if any attempt ended in doubt" {
  expect receipt_for(blurred_frog(), [web.reply(202)]).may_land_late
  doubtful: web.SendResult = each(:timed_out, web.reply(500), web.reply(504))
  expect receipt_for(blurred_frog(), [doubtful, web.reply(each(200, 400))]).may_land_late
  expect receipt_for(none, [doubtful, web.reply(404)]).may_land_late
}
