// The portal's HTTP API, which README.md describes.
import error
import json { Json }
import time
import uuid { Uuid }
import web
import ./grid { Point, Square }
import ./record { PublicCopy, Record }

// A Reader has no token, so it sees just what the public does.
pub type Reader { api: web.Client }
pub type Writer { api: web.Client }

pub fn reader(url: Url) -> Reader { Reader { api: client(url) } }

pub fn writer(url: Url) -> Writer {
  Writer { api: web.Client { ..client(url), auth: web.bearer_from_env("PORTAL_TOKEN", url) } }
}

// Every call is a GET, a PUT or a DELETE, so it's safe to repeat.
fn client(url: Url) -> web.Client {
  retry = web.Retry { max_attempts: 3, statuses: [429, 500, 502, 503, 504] }
  web.Client { site: web.site(url), timeout: 20s, retry }
}

// ## A record as JSON

data Body is Json {
  id: Text,
  taxon: Text,
  date: time.Date,
  point: Point? = none,
  locality: Text? = none,
  square: Square? = none,
}

fn body_of(public_id: Uuid, record: Record) -> Body {
  claim if record.place is :blurred(square) {
    result.square == square and result.point is none and result.locality is none
  }

  claim copy_in(result) == :readable(record)

  named = Body { id: "{public_id}", taxon: record.taxon, date: record.date }
  match record.place {
    :exact(point, locality) => Body { ..named, point, locality }
    :blurred(square) => Body { ..named, square }
  }
}

fn copy_in(body: Body) -> PublicCopy {
  claim if result is :readable(record) and record.place is :blurred(_) {
    body.point is none and body.locality is none
  }

  match (body.point, body.locality, body.square) {
    (some(point), _, none) => {
      :readable(Record { taxon: body.taxon, date: body.date, place: :exact(point, body.locality) })
    }
    (none, none, some(square)) => {
      :readable(Record { taxon: body.taxon, date: body.date, place: :blurred(square) })
    }
    else => :unreadable
  }
}

// ## Reading

data Page is Json { records: List<json.RawJson>, next: Text? }
data Identified is Json { id: Text }

// Returns every public copy, by its identifier.
pub fn Reader.copies(self) -> Map<Text, PublicCopy> {
  var copies = Map<Text, PublicCopy>(), cursors = Set<Text>()
  var page = @api.get_json<Page>("/records")
  loop {
    for listed in page.records { add_copy(edit copies, listed) }
    cursor = page.next else return copies
    if not cursors.add(cursor) { fail error.other("its pages go around in a circle") }
    page = @api.get_json<Page>("/records?after={cursor}")
  }
}

fn add_copy(edit copies: Map<Text, PublicCopy>, listed: json.RawJson) {
  identified = listed.decode<Identified>() catch _ { fail error.other("a record has no id") }
  shown = parse_copy(listed)

  // If a record is listed twice, a harmless version mustn't cover for the other.
  is_disputed = copies.get(identified.id) is some(earlier) and earlier != shown
  copies[identified.id] = if is_disputed { :unreadable } else { shown }
}

// This is strict, since a field that was skipped could be the one with the location.
fn parse_copy(listed: json.RawJson) -> PublicCopy {
  copy_in(json.decode_strict<Body>(listed.text()) catch _ { return :unreadable })
}

// ## Writing

// `refused` is about one record, while `unavailable` would happen to any.
pub type Answer = accepted | refused(Text) | unavailable(Text)

// Even a write that was accepted may land late, if an earlier attempt at it got no answer.
pub data Receipt { answer: Answer, may_land_late: Bool }

// Asks the portal to show this record under the identifier, or to show nothing.
pub fn Writer.write(self, public_id: Uuid, record: Record?) -> Receipt {
  path: Url = "/records/{public_id}"
  sent = if record is some(shown) {
    body = json.encode(body_of(public_id, shown))
    @api.send(path, web.Request { method: "PUT", body: :json(body) })
  } else {
    @api.send(path, web.Request { method: "DELETE" })
  }

  :response(response) = sent else return Receipt {
    answer: :unavailable(sent.describe()),
    may_land_late: not sent.shows_not_done(),
  }

  answer: Answer = match response.status {
    200..=299 => :accepted
    404 | 410 if record is none => :accepted
    401 | 403 | 429 | 500..=599 => :unavailable("status {response.status}")
    else => :refused("status {response.status}")
  }

  is_queued = response.status == 202
  is_final = if response.ok() { not is_queued } else { response.shows_not_done() }
  Receipt { answer, may_land_late: response.maybe_duplicate or not is_final }
}
