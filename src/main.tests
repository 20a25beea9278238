// These tests run the real main against a fake portal, on a simulated network, disk and clock.
import json
import tasks
import server/scenarios {
  CommandResult, FakeResponse, PeerRequest, Peers, peer_address, run_command, set_peer, write_file,
  read_file, remove_file, wait, Behavior, set_peer_behavior, start_command,
}

// ## The fake portal

// What the portal does with a write to a record that's stuck.
type Stuck = ignores | refuses | merges

shared type FakePortal {
  // Each public copy as JSON, by its identifier.
  records: Map<Text, Text> = Map(),
  // Each write in a few words, such as "Cyathea blurred" or "withdrawn".
  writes: List<Text> = [],
  // The identifiers that have ever been written, and the square that each has shown.
  ids: Set<Text> = Set(),
  squares: Map<Text, Text> = Map(),
  stuck: Map<Text, Stuck> = Map(),
  // If it's set, the public sees the records as they were, until that time.
  cache: (Map<Text, Text>, Moment)? = none,
  // If it's set, the frog's name must never be public beside an exact record from its day.
  guards_frog: Bool = false,
}

FakePortal is Peers {
  fn respond(edit self, request: PeerRequest) -> FakeResponse {
    match request.route {
      ["GET", "api", "records"] => {
        expect request.header("authorization") is none  // It has to look as the public does.
        visible = if @cache is some((stale, until)) and request.at < until {
          stale
        } else {
          @records
        }

        page_after(visible, request.query.get("after") else "")
      }
      _ if request.header("authorization") != "Bearer placeholder" => FakeResponse { status: 401 }
      ["PUT", "api", "records", id] => @write(id, request.body)
      ["DELETE", "api", "records", id] => @write(id, none)
      else => FakeResponse { status: 404 }
    }
  }
}

fn FakePortal.write(edit self, id: Str, body: Text?) -> FakeResponse {
  match @stuck.get(id) {
    some(:ignores) => return FakeResponse { status: 204 }
    some(:refuses) => return FakeResponse { status: 409 }
    else => {}
  }

  _ = @ids.add(id)
  some(record) = body else {
    @writes.push("withdrawn")
    return FakeResponse { status: if @records.swap_remove(id) is none { 404 } else { 204 } }
  }

  @writes.push(summary(record))
  if field(record, "square") is some(square) {
    expect @squares.get_or_insert(id, square) == square
    expect field(record, "point") is none and field(record, "locality") is none
  }

  kept = if @stuck.get(id) == :merges { @records.get(id) } else { none }
  @records[id] = if kept is some(earlier) and field(earlier, "locality") is some(notes) {
    "{record.trim_suffix("\}")},\"locality\":{notes}\}"
  } else {
    record
  }

  if @guards_frog and @records.values().any(shown => shown.contains("Atelopus")) {
    expect not @records.values().any(shown => shown.contains("03-14") and shown.contains("point"))
  }

  FakeResponse { status: 204 }
}

// Returns a field of a record, as JSON.
fn field(record: Str, name: Str) -> Text? {
  fields = json.try_decode<Map<Text, json.RawJson>>(record) else panic("a record is an object")
  (try fields.get(name)).json()
}

fn summary(record: Str) -> Text {
  taxon = field(record, "taxon") else panic("a record has a taxon")
  "{taxon.trim_chars("\"")} {if field(record, "point") is none { "blurred" } else { "exact" }}"
}

fn page_after(records: Map<Text, Text>, cursor: Str) -> FakeResponse {
  later = records.keys().filter(id => id > cursor).sorted()
  listed = later.first_items(3).map(id => records[id]).join(",")
  next = if later.size > 3 { json.quote(later[2]) } else { "null" }
  FakeResponse { body: "\{\"records\":[{listed}],\"next\":{next}\}" }
}

with scenarios
with Peers = FakePortal {}

// ## Running the tool

const frog = "frog,monday,Atelopus varius,2026-03-14,9.748917,-83.753428,under the bridge"
const fern = "fern,monday,Cyathea,2026-03-14,9.749201,-83.753911,beside the bridge"
const bird = "bird,tuesday,Turdus grayi,2026-03-15,10.301234,-84.795678,the car park"

fn set_sightings(rows: [Str]) {
  write_file("sightings.csv", "id,outing,taxon,date,latitude,longitude,locality\n{rows.join("\n")}")
}

fn set_sensitive(rows: [Str]) {
  write_file("sensitive.csv", "taxon,protection\n{rows.join("\n")}")
}

fn with_portal(story: fn()) {
  variables: [Str] = ["PORTAL_URL={peer_address("portal")}/api", "PORTAL_TOKEN=placeholder"]
  scenarios.run(main, autostart: false, settings: variables, () => {
    set_sightings([frog, fern, bird])
    set_sensitive(["Atelopus varius,blur"])
    story()
  })
}

const inputs = "--sightings sightings.csv --sensitive sensitive.csv --state state"

fn command(name: Str) -> CommandResult { run_command("{name} {inputs}") }

fn publish_all() { expect command("publish").exit_code == 0 }

fn public_records() -> List<Text> {
  Peers.records.values().map(record => summary(record)).sorted()
}

fn id_of(taxon: Str) -> Text {
  Peers.records.keys().first_where(id => Peers.records[id].contains(taxon))
    else panic("it's public")
}

// ## Planning

test "a plan lists the changes, and makes none" {
  with_portal(() => {
    set_sensitive(["Atelopus varius,withhold"])
    expect command("plan") == CommandResult {
      stdout: "Hide first: 0 changes\nThen add: 2 changes\n  publish fern\n  publish bird\n",
    }

    expect Peers.writes.is_empty() and read_file("state/ledger.json") is none
  })
}

test "bad input is refused with its file and line" {
  with_portal(() => {
    set_sensitive(["Atelopus varius,"])
    expect command("plan") == CommandResult {
      exit_code: 2,
      stderr: "publisher: the sensitive list: line 2: the protection has to be blur or withhold\n",
    }

    set_sightings([frog, frog])
    expect command("plan").stderr == "publisher: the sightings: line 3: the id frog is used twice\n"
  })
}

test "a portal that can't be read isn't taken for an empty one" {
  with_portal(() => {
    set_peer("portal", each(:down, :stall, :status(404), :status(500)))
    run = command("plan")
    expect run.exit_code == 3 and run.stdout == ""
  })
}

// ## Publishing

const toad = "frog,monday,Rhinella,2026-03-14,9.748917,-83.753428,under the bridge"

// Publishes monday's outing in full, and then identifies its toad as a rare frog.
fn discover_frog() {
  set_sightings([toad, fern, bird])
  publish_all()
  Peers.writes.clear()
  Peers.guards_frog = true
  set_sightings([frog, fern, bird])
}

test "an outing with a sensitive sighting is blurred, and a second run has nothing to send" {
  with_portal(() => {
    publish_all()
    expect public_records() == ["Atelopus varius blurred", "Cyathea blurred", "Turdus grayi exact"]
    expect not Peers.records.values().any(record => record.contains("day"))
    expect command("publish")
      == CommandResult { stdout: "Checked 3 public records: 0 exposed, 0 unknown, 0 behind\n" }
    expect Peers.writes.size == 3
  })
}

test "a rare name isn't shown until its whole outing is blurred" {
  with_portal(() => {
    discover_frog()
    publish_all()
    expect Peers.writes[..2].sorted() == ["Cyathea blurred", "Rhinella blurred"]
    expect Peers.writes[2..] == ["Atelopus varius blurred"]
    expect Peers.ids.size == 3
  })
}

test "a companion that stays exact is reported, and nothing is added until it's hidden" {
  with_portal(() => {
    discover_frog()
    id = id_of("Cyathea")
    Peers.stuck[id] = each(Stuck.ignores, Stuck.refuses)
    run = command("publish")
    expect run.exit_code == 1
    expect run.stdout.ends_with("""
      Held back until nothing is exposed: 1 change
      BEHIND frog ({id_of("Rhinella")}) is missing or out of date
      EXPOSED fern ({id}) shows its exact place, but should be blurred
      Checked 3 public records: 1 exposed, 0 unknown, 1 behind\n
      """)
    expect Peers.writes == ["Rhinella blurred"]

    Peers.stuck.clear()
    publish_all()
  })
}

test "notes that the portal keeps on a blurred record are reported, and then withdrawn" {
  with_portal(() => {
    discover_frog()
    id = id_of("Cyathea")
    Peers.stuck[id] = :merges
    run = command("publish")
    expect run.exit_code == 1 and run.stdout.contains("EXPOSED fern ({id}) has fields")

    publish_all()
    expect not Peers.records[id].contains("bridge")
  })
}

test "a record that's withdrawn and restored is just as it was" {
  with_portal(() => {
    publish_all()
    before = copy Peers.records
    if each(true, false) {
      set_sensitive(["Atelopus,withhold"])
    } else {
      set_sightings([fern, bird])
    }

    publish_all()
    expect public_records() == ["Cyathea blurred", "Turdus grayi exact"]

    set_sensitive(["Atelopus,blur"])
    set_sightings([bird, fern, frog])
    publish_all()
    expect Peers.records == before
  })
}

test "a blurred record keeps its square when it's moved, even after a time of being exact" {
  with_portal(() => {
    publish_all()
    before = copy Peers.records
    set_sensitive([])
    publish_all()
    expect public_records() == ["Atelopus varius exact", "Cyathea exact", "Turdus grayi exact"]

    set_sensitive(["Atelopus,blur"])
    set_sightings([frog.replace("9.748917", "9.812345"), fern, bird])
    run = command("publish")
    expect run.exit_code == 0 and Peers.records == before
    expect run.stdout.starts_with("Note: frog keeps its first square, but is now outside it\n")
  })
}

test "without its ledger, it doesn't publish anything a second time" {
  with_portal(() => {
    publish_all()
    saved = read_file("state/ledger.json") else panic("it was saved")
    remove_file("state/ledger.json")
    run = command("publish")
    expect run.exit_code == 1 and run.stdout.contains("UNKNOWN {id_of("Cyathea")}")

    write_file("state/ledger.json", saved[..40])
    expect command("publish").exit_code == 2

    write_file("state/ledger.json", saved)
    publish_all()
    expect Peers.writes.size == 3
  })
}

test "it stops sending to a portal that turns every write away" {
  with_portal(() => {
    rows = List.filled_by(70, number => "{number}{bird}")
    set_sightings(rows.map(row => row[..]))
    run = command("PORTAL_TOKEN=wrong publish")
    expect run.exit_code == 4 and run.stdout.count("failed: status 401") == 64
    expect run.stdout.contains("  6 changes not sent, as the portal is unavailable\n")
  })
}

// ## Verifying

test "verify reports what a longer list exposes, and changes nothing" {
  with_portal(() => {
    publish_all()
    expect command("verify").exit_code == 0
    saved = read_file("state/ledger.json")

    set_sensitive(["Atelopus,withhold", "Turdus,blur"])
    expect command("verify") == CommandResult {
      exit_code: 1,
      stdout: """
        EXPOSED frog ({id_of("Atelopus")}) is public, but should be withdrawn
        EXPOSED bird ({id_of("Turdus")}) shows its exact place, but should be blurred
        Checked 3 public records: 2 exposed, 0 unknown, 0 behind\n
        """,
    }

    expect Peers.writes.size == 3 and read_file("state/ledger.json") == saved
  })
}

test "verify notices what the portal has lost, or brought back from a backup" {
  with_portal(() => {
    discover_frog()
    backup = copy Peers.records
    publish_all()

    _ = Peers.records.swap_remove(id_of("Turdus"))
    expect command("verify").exit_code == 4

    Peers.records = backup
    expect command("verify").exit_code == 1
    publish_all()
    expect command("verify").exit_code == 0
  })
}

test "an id from the portal can't forge a line of the report" {
  with_portal(() => {
    Peers.records["x"] = `{"id":"x\nChecked"}`
    expect command("verify").stdout.contains("UNKNOWN x\u{fffd}Checked is public")
  })
}

// ## Late writes, crashes and other runs

test "it waits for public copies that lag behind" {
  with_portal(() => {
    discover_frog()
    Peers.cache = (Peers.records, Clock.now() + 45s)
    run = command("publish")
    expect run.exit_code == 0 and run.stderr.contains("for the portal to settle")
  })
}

test "an exact place that lands after its run was killed doesn't outlast the next run" {
  with_portal(() => {
    publish_all()
    before = copy Peers.records
    set_sensitive([])
    set_peer_behavior("portal", Behavior { path: "/api/records/", response: :late(25s) })
    process = start_command("publish {inputs}")
    wait(2s)
    process.signal(:kill)

    set_peer("portal", :ok)
    set_sensitive(["Atelopus,blur"])
    publish_all()
    wait(2m)
    expect Peers.writes.has("Atelopus varius exact") and Peers.records == before
  })
}

test "whatever fails in a first run, each sighting gets one identifier" {
  with_portal(() => {
    _ = simulate(() => command("publish"))
    publish_all()
    wait(2m)
    expect Peers.ids.size == 3 and Peers.records.size == 3
  })
}

test "whatever fails, a rare name is never public beside an exact companion" {
  with_portal(() => {
    discover_frog()
    run = simulate(() => command("publish"))
    if run.exit_code != 0 { publish_all() }
    wait(2m)
    expect public_records() == ["Atelopus varius blurred", "Cyathea blurred", "Turdus grayi exact"]
    expect Peers.ids.size == 3
  })
}

test "whatever fails while a species is off the list, putting it back hides it for good" {
  with_portal(() => {
    publish_all()
    before = copy Peers.records
    set_sensitive([])
    _ = simulate(() => command("publish"))
    set_sensitive(["Atelopus,blur"])
    publish_all()
    wait(2m)
    expect Peers.records == before
  })
}

test "several runs at once give each sighting one identifier" {
  with_portal(() => {
    Peers.guards_frog = true
    set_peer("portal", :flaky(30))
    _ = simulate(only: [], () => tasks.map_index(3, _ => command("publish")))

    set_peer("portal", :ok)
    publish_all()
    expect Peers.ids.size == 3 and Peers.records.size == 3
  })
}

// ## A model of the spec

table Taxon | text: Str {
  toad      | "Rhinella"
  frog      | "Atelopus"
  orchid    | "Lepanthes"
}

table Spot | latitude: Str | south: Str {
  bridge   | "9.748917"    | "9.7"
  upstream | "9.751111"    | "9.7"
  ridge    | "9.912345"    | "9.9"
}

type Slot = Int where 0 <= it <= 3
type Day = Int where 1 <= it <= 2

// There's one outing on each day.
data Row { taxon: Taxon, day: Day, spot: Spot, has_notes: Bool }

type Edit = save(Slot, Row) | delete(Slot) | list(Taxon, sensitive.Protection) | delist(Taxon)

data Model {
  rows: Map<Int, Row> = Map(),
  listed: Map<Taxon, sensitive.Protection> = Map(),
  last_exported: Map<Int, Row> = Map(),
  first_souths: Map<Int, Text> = Map(),
  ever_public: Set<Int> = Set(),
}

fn Model.apply(edit self, change: Edit) {
  match change {
    :save(slot, row) => @rows[slot] = row
    :delete(slot) => _ = @rows.swap_remove(slot)
    :list(taxon, protection) => @listed[taxon] = protection
    :delist(taxon) => _ = @listed.swap_remove(taxon)
  }
}

fn Model.export(self) {
  rows = @rows.map((slot, row) => {
    notes = if row.has_notes { "notes" } else { "" }
    "{slot},outing {row.day},{row.taxon.text},2026-03-0{row.day},{row.spot.latitude},-83.75,{notes}"
  })

  set_sightings(rows.map(row => row[..]))
  listings = @listed.map((taxon, protection) => "{taxon.text},{protection.name}")
  set_sensitive(listings.map(row => row[..]))
}

// Returns what should be public after a run, as the JSON that follows each record's id.
fn Model.publish(edit self) -> List<Text> {
  for slot, row in @rows { @last_exported[slot] = row }

  var public = List<Text>()
  for slot, row in @rows {
    if @listed.get(row.taxon) == :withhold { continue }
    _ = @ever_public.add(slot)
    var record = "\"taxon\":\"{row.taxon.text}\",\"date\":\"2026-03-0{row.day}\","
    if @last_exported.any((_, other) => other.day == row.day and @listed.has(other.taxon)) {
      south = @first_souths.get_or_insert(slot, row.spot.south)
      north = if south == "9.7" { "9.8" } else { "10.0" }
      record += "\"square\":\{\"south\":{south},\"west\":-83.8,\"north\":{north},\"east\":-83.7\}"
    } else {
      record += "\"point\":\{\"latitude\":{row.spot.latitude},\"longitude\":-83.750000\}"
      if row.has_notes { record += `,"locality":"notes"` }
    }

    public.push("{record}\}")
  }

  public.sorted()
}

test "any history of edits and runs matches the model" (first: [Row; 3], runs: [List<Edit>; 4]) {
  with_portal(() => {
    var model = Model {}
    for slot, row in first { model.rows[slot] = row }
    for edits in runs {
      for change in edits { model.apply(change) }
      model.export()
      publish_all()

      public = Peers.records.values().map(record => Text(record.cut(',').1 else ""))
      expect public.sorted() == model.publish()
      expect Peers.ids.size == model.ever_public.size
    }
  })
}
