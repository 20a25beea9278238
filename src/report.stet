// What the commands print. It never has a coordinate or a locality note, since it may be logged.
import printf
import ./changes { Change }
import ./grid
import ./policy { Target }
import ./sightings { Sighting }
import ./survey { Survey }

// Ids come from the export and from the portal, so they may hold anything.
fn print(line: Str) { Console.print(printf.replace_control_chars(line)) }

pub fn print_plan(survey: Survey) {
  print_changes("Hide first", survey.hiding())
  print_changes("Then add", survey.adding())
  print_unknown(survey)
}

fn print_changes(heading: Str, changes: [Change]) {
  print("{heading}: {changes.size.with_noun("change", "changes")}")
  for change in changes { print("  {change.action.name} {change.sighting_id}") }
}

fn print_unknown(survey: Survey) {
  for id in survey.unknown_ids { print("UNKNOWN {id} is public, but isn't in the ledger") }
}

// Points out the blurred sightings that have been corrected into another square.
pub fn print_strays(targets: [Target], sightings: [Sighting]) {
  points = Map.of(sightings, sighting => (sighting.id, sighting.point))
  for target in targets {
    some(:blurred(square)) = target.record?.place else continue
    if square != grid.square_of(points[target.sighting_id]) {
      print("Note: {target.sighting_id} keeps its first square, but is now outside it")
    }
  }
}
