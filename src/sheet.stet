// The list's CSV files.
import csv
import ./address { Address }
import ./entries { Entry, Kind }
import ./history { Reason }

const columns: List<Text> = ["address", "type", "at"]

fn type_name(kind: Kind) -> Str {
  match kind {
    :event(event) => event.name
    :sign_up => "sign_up"
  }
}

// ## Writing

// A writer for people would alter an address that a spreadsheet could take for a formula.
fn new_writer(header: [Text]) -> csv.Writer {
  var writer = csv.Writer.for_programs(',', line_ending: :lf)
  writer.write_row(header)
  writer
}

pub fn of_entries(listed: [Entry]) -> Text {
  var writer = new_writer(columns)
  for entry in listed {
    writer.write_row([Str(entry.address), type_name(entry.kind), "{entry.at}"])
  }

  writer.take_text()
}

pub fn of_reasons(reasons: [(Address, Reason)]) -> Text {
  var writer = new_writer(["address", "reason"])
  for (subject, reason) in reasons { writer.write_row([Str(subject), reason.label]) }
  writer.take_text()
}
