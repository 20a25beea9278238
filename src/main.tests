// These tests run the real main against a fake portal, on a simulated network, disk and clock.
import json
import server/scenarios {
  CommandResult, FakeResponse, PeerRequest, Peers, peer_address, run_command, set_peer, write_file,
}

// ## The fake portal

// `records` has each public copy as JSON, by its identifier.
shared type FakePortal { records: Map<Text, Text> = Map() }

FakePortal is Peers {
  fn respond(edit self, request: PeerRequest) -> FakeResponse {
    match request.route {
      ["GET", "api", "records"] => {
        expect request.header("authorization") is none  // It has to look as the public does.
        page_after(@records, request.query.get("after") else "")
      }
      else => FakeResponse { status: 404 }
    }
  }
}

fn page_after(records: Map<Text, Text>, cursor: Str) -> FakeResponse {
  later = records.keys().filter(id => id > cursor).sorted()
  listed = later.first_items(3).map(id => records[id]).join(",")
  next = if later.size > 3 { json.quote(later[2]) } else { "null" }
  FakeResponse { body: "\{\"records\":[{listed}],\"next\":{next}\}" }
}

with scenarios
with Peers = FakePortal {}

// ## Running the tool

const frog = "frog,monday,Atelopus varius,2026-03-14,9.748917,-83.753428,under the bridge"
const fern = "fern,monday,Cyathea,2026-03-14,9.749201,-83.753911,beside the bridge"
const bird = "bird,tuesday,Turdus grayi,2026-03-15,10.301234,-84.795678,the car park"

fn set_sightings(rows: [Str]) {
  write_file("sightings.csv", "id,outing,taxon,date,latitude,longitude,locality\n{rows.join("\n")}")
}

fn set_sensitive(rows: [Str]) {
  write_file("sensitive.csv", "taxon,protection\n{rows.join("\n")}")
}

fn with_portal(story: fn()) {
  variables: [Str] = ["PORTAL_URL={peer_address("portal")}/api"]
  scenarios.run(main, autostart: false, settings: variables, () => {
    set_sightings([frog, fern, bird])
    set_sensitive(["Atelopus varius,blur"])
    story()
  })
}

fn command(name: Str) -> CommandResult {
  run_command("{name} --sightings sightings.csv --sensitive sensitive.csv --state state")
}

// ## Planning

test "a plan lists the changes" {
  with_portal(() => {
    set_sensitive(["Atelopus varius,withhold"])
    expect command("plan") == CommandResult {
      stdout: "Hide first: 0 changes\nThen add: 2 changes\n  publish fern\n  publish bird\n",
    }
  })
}

test "bad input is refused with its file and line" {
  with_portal(() => {
    set_sensitive(["Atelopus varius,"])
    expect command("plan") == CommandResult {
      exit_code: 2,
      stderr: "publisher: the sensitive list: line 2: the protection has to be blur or withhold\n",
    }

    set_sightings([frog, frog])
    expect command("plan").stderr == "publisher: the sightings: line 3: the id frog is used twice\n"
  })
}

test "a portal that can't be read isn't taken for an empty one" {
  with_portal(() => {
    set_peer("portal", each(:down, :stall, :status(404), :status(500)))
    run = command("plan")
    expect run.exit_code == 3 and run.stdout == ""
  })
}
