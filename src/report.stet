// What the commands print. It never has a coordinate or a locality note, since it may be logged.
import printf
import ./changes { Change }
import ./grid
import ./policy { Target }
import ./portal { Answer }
import ./sightings { Sighting }
import ./survey { Survey }

// Ids come from the export and from the portal, so they may hold anything.
fn print(line: Str) { Console.print(printf.replace_control_chars(line)) }

pub fn print_plan(survey: Survey) {
  print_changes("Hide first", survey.hiding())
  print_changes("Then add", survey.adding())
  print_unknown(survey)
}

fn print_changes(heading: Str, changes: [Change]) {
  print_heading(heading, changes)
  for change in changes { print(line_for(change)) }
}

pub fn print_heading(heading: Str, changes: [Change]) {
  print("{heading}: {counted(changes.size)}")
}

fn counted(changes: Int) -> Text { changes.with_noun("change", "changes") }
fn line_for(change: Change) -> Text { "  {change.action.name} {change.sighting_id}" }

pub fn print_sent(change: Change, answer: Answer) {
  match answer {
    :accepted => print(line_for(change))
    :refused(why) | :unavailable(why) => print("{line_for(change)} failed: {why}")
  }
}

pub fn print_unsent(count: Int) {
  print("  {counted(count)} not sent, as the portal is unavailable")
}

pub fn print_held_back(adding: [Change]) {
  print_heading("Held back until nothing is exposed", adding)
}

// Lists each public copy that isn't as it should be, and sums up.
pub fn print_findings(survey: Survey) {
  var exposed = 0, behind = 0
  for comparison in survey.comparisons {
    target = comparison.target
    if comparison.exposure() is some(exposure) {
      print("EXPOSED {target.sighting_id} ({target.public_id}) {exposure.description}")
      exposed += 1
    } else if not comparison.is_up_to_date() {
      print("BEHIND {target.sighting_id} ({target.public_id}) is missing or out of date")
      behind += 1
    }
  }

  print_unknown(survey)
  unknown = survey.unknown_ids.size
  public = survey.comparisons.count(one => one.shown is not none) + unknown
  tallies = [(exposed, "exposed"), (unknown, "unknown"), (behind, "behind")]
  totals = tallies.map(((count, word)) => "{count.with_commas()} {word}").join(", ")
  print("Checked {public.with_noun("public record", "public records")}: {totals}")
}

fn print_unknown(survey: Survey) {
  for id in survey.unknown_ids { print("UNKNOWN {id} is public, but isn't in the ledger") }
}

// Points out the blurred sightings that have been corrected into another square.
pub fn print_strays(targets: [Target], sightings: [Sighting]) {
  points = Map.of(sightings, sighting => (sighting.id, sighting.point))
  for target in targets {
    some(:blurred(square)) = target.record?.place else continue
    if square != grid.square_of(points[target.sighting_id]) {
      print("Note: {target.sighting_id} keeps its first square, but is now outside it")
    }
  }
}
