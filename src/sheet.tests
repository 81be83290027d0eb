const header = "address,type,at\n"
const noon = "2026-03-01T12:00:00Z"
const good_row = "ann@example.com,complaint,{noon}\n"

fn moment(text: Str) -> Moment { time.parse(text) else panic("that's a time") }

// Reads a file at noon.
fn read_now(contents: [u8]) -> Sheet { read(contents, moment(noon)) }

fn faults_in(contents: [u8]) -> List<(Int, Problem)> {
  _ = read_now(contents) catch e { return e.faults.map(fault => (fault.line, fault.problem)) }
  []
}

fn entry(spelling: Str, kind: Kind, at: Str = noon) -> Entry {
  Entry { address: address.normalize(spelling), kind, at: moment(at) }
}

test "the columns may come in any order, among others, in any of CSV's spellings" {
  (mark, end) = (each("", "\u{feff}"), each("\n", "\r\n"))
  rows: [Str] = [
    `note,"at",note,,type,address`,
    "",
    "\"two{end}{end}lines\",2026-03-01T14:00:00+02:00,,,\"sign_up\",Ann@Example.COM",
  ]
  expect read_now("{mark}{each("", end)}{rows.join(end)}{each("", end, end + end)}")
    == Sheet { row_count: 1, entries: [entry("Ann@example.com", :sign_up)] }
}

test "a header alone is a good file" {
  expect read_now(header) == Sheet { row_count: 0, entries: [] }
}

test "an event counts for every plain address in it, and may be in the future" {
  (kind, at) = (each(EventKind.all), "9999-12-31T23:59:59.999999Z")
  row = "\"rfc822; Ann <ann@Example.com>, bob@example.com.\",{kind.name},{at}"
  expected = [
    entry("ann@example.com", :event(kind), at),
    entry("bob@example.com", :event(kind), at),
  ]
  expect read_now("{header}{row}") == Sheet { row_count: 1, entries: copy expected[..] }
}

test "a row may be of any length" {
  expect read_now("note,{header}\"{"long\n".repeat(300_000)}\",{good_row}").row_count == 1
}

test "every bad row is named, by the line where it starts" {
  rows: [Str] = [
    "ann@example.com,Complaint,{noon}",
    "",
    "\"Ann\n<ann@example.com>\",sign_up,{noon}",
    "ann@example.com.,sign_up,{noon}",
    "ann@example.com,sign_up,2026-03-01T12:00:00.000001Z",
    "ann@example.com,sign_up,{noon}",
    "ann at example.com,unsubscribe,{noon}",
    "ann@example.com,unsubscribe,2026-03-01",
    "ann@example.com,unsubscribe,{noon},bob@example.com",
    "ann@example.com,unsubscribe",
    ",,",
  ]
  expect faults_in(header + rows.join(each("\n", "\r\n"))) == [
    (2, :unknown_type),
    (4, :sign_up_not_plain),
    (6, :sign_up_not_plain),
    (7, :future_sign_up),
    (9, :no_plain_address),
    (10, :unreadable_time),
    (11, :wrong_width),
    (12, :wrong_width),
    (13, :unknown_type),
  ]
}

test "a header has to name each column once" {
  expect faults_in(each("", "\u{feff}", "\n\r\n")) == [(1, :no_header)]
  expect faults_in(good_row) == [(1, :missing_column("address"))]
  expect faults_in("\naddress,type,At\n{good_row}") == [(2, :missing_column("at"))]
  expect faults_in("address,type,at,type\n") == [(1, :repeated_column("type"))]
}

test "broken CSV is named by the line where its row starts, after the bad rows before it" {
  broken: (List<u8>, csv.ErrorKind) = each(
    (concat(["\"a\nb\",\"c"]), csv.ErrorKind.unclosed_quote),
    (concat(["\"a\nb\",c\"d"]), csv.ErrorKind.bare_quote),
    (concat(["\"a\nb\"c"]), csv.ErrorKind.text_after_quote),
    (concat(["\"a\nb\",c\rd"]), csv.ErrorKind.bare_cr),
    (concat(["\"a\nb\",", [u8(0xe9)]]), csv.ErrorKind.invalid_utf8),
  )
  expect faults_in(concat([header, good_row, "x\n", broken.0, "\n", good_row]))
    == [(3, :wrong_width), (4, :broken(broken.1))]
}

test "any bytes are either read or refused" (start: List<u8>, rest: List<u8>) {
  for (line, _) in faults_in(concat([start, header, rest])) { expect line >= 1 }
}

// The microseconds from 1970 to a time in the years 0 to 9999.
type Micros = Int where -62_167_219_200_000_000 <= it < 253_402_300_800_000_000

test "what's written reads back" (drawn: List<(Text, Kind, Micros)>) {
  listed = drawn.filter_map(((text, kind, micros)) => {
    name = try address.Plain.of("{text}a@b{text}")
    Entry { address: address.normalize(name), kind, at: try Moment.checked_from_micros(micros) }
  })

  expect read(of_entries(listed), moment("9999-12-31T23:59:59.999999Z"))
    == Sheet { row_count: listed.size, entries: listed }
}
