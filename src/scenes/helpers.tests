// What the tests in this folder share, apart from the fake servers in servers.tests.
//
// They're scenes: each runs the real main on a simulated machine, from 2027-03-01 at 09:00 UTC.
import json
import server/scenarios { CommandResult, write_file }
import ../main

with scenarios

// ## What commands print

pub fn lines(texts: [Str]) -> Text { texts.map(text => "{text}\n").join("") }

pub fn refused(message: Str) -> CommandResult {
  CommandResult { exit_code: 2, stderr: "syncer: {message}\n" }
}

pub const may_be_behind =
  "syncer: the list may be behind, until a sync has read both feeds to their ends\n"

pub fn warned(printed: [Str]) -> CommandResult {
  CommandResult { stdout: lines(printed), stderr: may_be_behind }
}

// ## Lists, sheets and sign-ups

pub const saved_list = """
  \{"list": \{"histories": \{
    "ann@example.com": \{
      "complained_at": "2027-01-04T00:00:00Z",
      "hard_bounced_at": "2027-01-05T00:00:00Z",
      "unsubscribed_at": "2027-01-06T00:00:00Z",
      "soft_bounces": ["2027-01-01T00:00:00Z", "2027-01-03T00:00:00Z", "2027-01-02T00:00:00Z"]
    \},
    "bob@example.com": \{"unsubscribed_at": "2027-02-01T00:00:00Z"\}
  \}\}\}
  """

pub fn with_saved_list(scene: fn()) {
  scenarios.run(main.main, autostart: false, files: [("data/suppressions.json", saved_list)], scene)
}

// Saves a list in which each of these has complained.
pub fn write_complainers(spellings: [Str]) {
  var histories = json.object()
  for spelling in spellings {
    histories = histories.raw(spelling, `{"complained_at":"2027-01-04T00:00:00Z"}`)
  }

  write_file("data/suppressions.json", "\{\"list\":\{\"histories\":{histories.finish()}\}\}")
}

// Writes a file with these rows below its header.
pub fn write_sheet(name: Str, rows: [Str]) { write_file(name, "address,type,at\n{lines(rows)}") }

pub const bob_returns: [Str] = [
  "bob@Example.com,sign_up,2027-02-02T00:00:00Z",
  "ann@example.com,sign_up,2027-02-02T00:00:00Z",
  "\"cat@example.com, dan@example.com\",unsubscribe,2027-02-03T00:00:00Z",
]

// The command for someone who signed up again just as the test began.
pub fn lift_command(person: Str) -> Text { "lift {person} --at 2027-03-01T09:00:00Z" }

// ## People for generated tests

pub type Person = ann | bob | cat

// With only two, drawn steps are often about the same one.
pub type AnnOrBob = Person where it is not :cat

pub fn Person.address(self) -> Text { "{@name}@example.com" }
