import ./samples { ridge, ridge_square, sighting, stream, stream_square }

fn listed() -> SensitiveList {
  sensitive.parse("taxon,protection\nAtelopus varius,blur\nPhragmipedium,withhold")
}

// Says in a word how each sighting would be shown.
fn treatments(edit ledger: Ledger, sightings: [Sighting]) -> Text {
  targets(edit ledger, sightings, listed())
    .map(target => {
      treatment = match target.record?.place {
        none => "absent"
        some(:blurred(_)) => "blurred"
        some(:exact(_, _)) => "exact"
      }

      "{target.sighting_id}={treatment}"
    })
    .join(" ")
}

test "a sensitive sighting's companions are blurred, each to its own square" {
  var ledger = Ledger.new()
  sightings = [
    sighting("a", "monday", "Piper", ridge),
    sighting("b", "tuesday", "Piper"),
    sighting("c", "monday", "Atelopus varius"),
  ]
  found = targets(edit ledger, sightings, listed())
  expect found[0].record?.place == :blurred(ridge_square)
  expect found[1].record?.place == :exact(stream, "under the bridge")
  expect found[2].record?.place == :blurred(stream_square)
}

test "a withheld sighting's companions are blurred too" {
  var ledger = Ledger.new()
  sightings = [
    sighting("a", "monday", "Phragmipedium humboldtii"),
    sighting("b", "monday", "Piper"),
  ]
  expect treatments(edit ledger, sightings) == "a=absent b=blurred"
}

test "a deleted sighting protects its outing until it's corrected" {
  var ledger = Ledger.new()
  companion = sighting("a", "monday", "Piper")
  expect treatments(edit ledger, [companion, sighting("b", "monday", "Atelopus varius")])
    == "a=blurred b=blurred"
  expect treatments(edit ledger, [companion]) == "a=blurred b=absent"
  expect treatments(edit ledger, [companion, sighting("b", "monday", "Rhinella horribilis")])
    == "a=exact b=exact"
}

test "a sighting that moves to another outing takes its protection along" {
  var ledger = Ledger.new()
  others = [sighting("a", "monday", "Piper"), sighting("b", "tuesday", "Piper")]
  expect treatments(edit ledger, others + [sighting("c", "monday", "Atelopus varius")])
    == "a=blurred b=exact c=blurred"
  expect treatments(edit ledger, others + [sighting("c", "tuesday", "Atelopus varius")])
    == "a=exact b=blurred c=blurred"
}
