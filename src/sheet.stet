// The list's CSV files.
import csv
import system
import time
import ./address { Address }
import ./entries { Entry, Kind }
import ./history { EventKind, Reason }

fn type_name(kind: Kind) -> Str {
  match kind {
    :event(event) => event.name
    :sign_up => "sign_up"
  }
}

fn kind_named(name: Str) -> Kind? {
  if name == "sign_up" { :sign_up } else { :event(try EventKind.from_name(name)) }
}

// ## Writing

// A writer for people would alter an address that a spreadsheet could take for a formula.
fn new_writer(header: [Text]) -> csv.Writer {
  var writer = csv.Writer.for_programs(',', line_ending: :lf)
  writer.write_row(header)
  writer
}

pub fn of_entries(listed: [Entry]) -> Text {
  var writer = new_writer(["address", "type", "at"])
  for entry in listed {
    writer.write_row([Str(entry.address), type_name(entry.kind), "{entry.at}"])
  }

  writer.take_text()
}

pub fn of_reasons(reasons: [(Address, Reason)]) -> Text {
  var writer = new_writer(["address", "reason"])
  for (subject, reason) in reasons { writer.write_row([Str(subject), reason.label]) }
  writer.take_text()
}

// ## Reading

// A row gives an entry for each plain address in it, so there may be more entries than rows.
pub data Sheet { row_count: Int, entries: List<Entry> }

pub type Problem =
  | broken(csv.ErrorKind)
  | no_header
  | missing_column(Text)
  | repeated_column(Text)
  | wrong_width
  | unknown_type
  | unreadable_time
  | no_plain_address
  | sign_up_not_plain
  | future_sign_up

pub Problem is Shown {
  fn text(self) -> LogLine {
    match self {
      :broken(kind) => "{kind.message()}"
      :no_header => "there's no header with the columns address, type and at"
      :missing_column(name) => "the header has no {name} column"
      :repeated_column(name) => "the header has more than one {name} column"
      :wrong_width => "the row doesn't have as many fields as the header"
      :unknown_type =>
        "the type must be complaint, hard_bounce, unsubscribe, soft_bounce or sign_up"
      :unreadable_time => "the time must be like 2027-03-01T09:00:00Z"
      :no_plain_address => "there's no plain address, like ann@example.com"
      :sign_up_not_plain => "a sign-up's address must be plain as it stands, like ann@example.com"
      :future_sign_up => "the sign-up's time is in the future"
    }
  }
}

// `line` is the line of the file where the row starts.
pub data Fault { line: Int, problem: Problem }

pub data BadSheet { faults: List<Fault> }

// Fails with every bad row, as far as a bad header or broken CSV.
pub fn read(contents: [u8], now: Moment) -> Sheet {
  claim if succeeds {
    every entry in result.entries { entry.kind is not :sign_up or entry.at <= now }
  }

  var layout: Layout? = none, sheet = Sheet { row_count: 0, entries: [] }, faults = List<Fault>()
  each_row(contents, (line, cells) => {
    some(known) = layout else {
      layout = find_columns(cells) catch problem { fail Fault { line, problem } }
      return
    }

    sheet.row_count += 1
    sheet.entries.append(known.read_row(cells, now)) catch problem {
      faults.push(Fault { line, problem })
    }
  }) catch fault {
    faults.push(fault)
  }

  // An export that failed leaves an empty file, which mustn't pass for an empty list.
  if layout is none and faults.is_empty() { faults.push(Fault { line: 1, problem: :no_header }) }
  if not faults.is_empty() { fail BadSheet { faults } }
  sheet
}

// Passes on each row's fields, with the line where it starts.
fn each_row(contents: [u8], handle: fn(Int, [Text]) fails Fault) {
  var reader = csv.line_reader_with(csv.Options { max_row_bytes: system.no_limit })
  for line in contents.split('\n') {
    match reader.add_line(line.strip_suffix("\r") else line) {
      :row => handle(reader.line, reader.row)
      :need_input => {}
      :invalid(kind) => fail Fault { line: reader.line, problem: :broken(kind) }
    }
  }

  if reader.end() is :invalid(kind) { fail Fault { line: reader.line, problem: :broken(kind) } }
}

// How many fields a row has, and where those that matter are.
data Layout { width: Size, address: Size, kind: Size, at: Size }

fn find_columns(header: [Text]) -> Layout {
  Layout {
    width: header.size,
    address: find_column(header, "address"),
    kind: find_column(header, "type"),
    at: find_column(header, "at"),
  }
}

fn find_column(header: [Text], name: Str) -> Size {
  if header.count(cell => cell == name) > 1 { fail Problem.repeated_column(name) }
  header.find_where(cell => cell == name) else fail Problem.missing_column(name)
}

fn Layout.read_row(self, cells: [Text], now: Moment) -> List<Entry> {
  // A comma that should have been quoted may have cut off an address.
  if cells.size != @width { fail Problem.wrong_width }
  to_entries(cells[@address], cells[@kind], cells[@at], now)
}

fn to_entries(spelling: Str, type_text: Str, time_text: Str, now: Moment) -> List<Entry> {
  // A row gives its type and time to every plain address in it, and to no other.
  claim if succeeds {
    time.Timestamp.read(time_text) is some(stamp) and not result.is_empty() and every entry: Entry {
      result.has(entry)
        == (type_name(entry.kind) == type_text
          and entry.at == stamp.moment()
          and is_for(entry, spelling))
    }
  }

  claim if succeeds {
    every entry in result { entry.kind is not :sign_up or entry.at <= now }
  }

  kind = kind_named(type_text) else fail Problem.unknown_type
  at = (time.Timestamp.read(time_text) else fail Problem.unreadable_time).moment()
  if kind is :sign_up {
    if not address.is_plain(spelling) { fail Problem.sign_up_not_plain }
    if at > now { fail Problem.future_sign_up }
    return [Entry { address: address.normalize(spelling), kind, at }]
  }

  subjects = address.named_in(spelling)
  if subjects.is_empty() { fail Problem.no_plain_address }
  subjects.map(subject => Entry { address: subject, kind, at })
}

spec fn is_for(entry: Entry, spelling: Str) -> Bool {
  if entry.kind is :sign_up {
    address.is_plain(spelling) and Str(entry.address) == address.normalized(spelling)
  } else {
    address.is_named_in(entry.address, spelling)
  }
}
