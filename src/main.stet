// publisher COMMAND --sightings FILE --sensitive FILE --state FOLDER
//
// Keeps a public portal in step with a database's sightings, without giving away where sensitive
// species are. PORTAL_URL says where the portal is, and PORTAL_TOKEN is the token for
// changing it.
import cli
import error
import io
import settings
import system
import ./ledger
import ./policy
import ./portal
import ./publish { Publisher }
import ./report
import ./sensitive
import ./sightings
import ./state
import ./survey
import ./table_file

// Nothing that adds detail is sent unless the latest reading of the portal found nothing exposed.
claim before publish.send_all(_, changes) {
  last survey.read returned seen
    and every change in changes { seen.allows(change.public_id, change.record) }
}

claim never uses portal.Writer.write except [publish.send_all]

// Every reading is compared with the targets that the policy gave.
claim before survey.read(_, targets) { last policy.targets returned given and given == targets }

// Nothing is sent before the ledger is saved.
claim before portal.Writer.write(_, _, _) { state.State.save returned _ }

claim never uses network except [portal.Reader.copies, portal.Writer.write]

// Publishes wildlife records to the portal at PORTAL_URL, hiding where sensitive species are.
data Options {
  sightings: cli.File,       // the database's export of all its sightings, as CSV
  sensitive: cli.File,       // the taxa to blur or withhold, as CSV
  state: cli.File,           // the private folder that remembers public identifiers and squares
  settle: SettleTime = 60s,  // the longest that the portal may take to show a write
  command: Command,
}

type SettleTime = Duration where it >= 0s, "can't be negative"

type Command =
  | plan     // list the changes that are needed, and send nothing
  | publish  // send them, with the token in PORTAL_TOKEN, and check the public copies
  | verify   // just check the public copies, and report what's exposed

Options is cli.Cli { state as "--state FOLDER", command as "COMMAND" }

data BadInput { message: Text }

fn read_table<T: Owned>(file: Path, name: Str, parse: fn(Str) -> T fails table_file.Invalid) -> T {
  parse(io.read_text(file)) catch e {
    fail BadInput {
      message: match e {
        io.Error(reason) => "{reason}"
        table_file.Invalid(invalid) => "{name}: {invalid.message}"
      },
    }
  }
}

fn run(options: Options) -> u8 {
  url = settings.url("PORTAL_URL") else fail BadInput { message: "PORTAL_URL isn't set" }
  reader = portal.reader(url)

  // The inputs are read after the waits, so that they aren't stale.
  folder = state.open(options.state.path())
  if folder.is_unsettled() { folder.settle(options.settle) }
  exported = read_table(options.sightings.path(), "the sightings", text => sightings.parse(text))
  list = read_table(options.sensitive.path(), "the sensitive list", text => sensitive.parse(text))
  var remembered = folder.load()
  targets = policy.targets(edit remembered, exported, list)
  report.print_strays(targets, exported)

  match options.command {
    :plan => {
      report.print_plan(survey.read(reader, targets))
      0
    }
    :verify => conclude(survey.read(reader, targets))
    :publish => {
      writer = portal.writer(url)

      // An identifier or a square that went out unsaved would be chosen anew after a crash.
      folder.save(remembered)
      conclude(Publisher { reader, writer, folder, settle_time: options.settle }.publish(targets))
    }
  }
}

fn conclude(seen: survey.Survey) -> u8 {
  report.print_findings(seen)
  seen.verdict().exit_code
}

fn report_error(exit_code: u8, message: Str) -> u8 {
  io.report(exit_code, "publisher: {system.unquoted_line(message)}")
}

fn main() -> u8 {
  options = cli.read<Options>("publisher") catch e { return cli.report(e) }
  run(options) catch failure {
    match failure {
      survey.Unreadable(e) =>
        report_error(3, "can't read the portal, so nothing is verified: {e.why}")
      BadInput(e) => report_error(2, e.message)
      ledger.Damaged(e) => report_error(2, "the ledger is damaged, so restore it: {e.message}")
      io.Error(e) => report_error(2, "{e}")
      settings.Invalid(e) => report_error(2, "{e}")
      error.Error(e) => report_error(2, e.operator_message())
    }
  }
}
