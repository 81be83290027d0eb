// A list that's damaged, is lost, or was saved by an earlier release.
import json
import server/scenarios {
  CommandResult, Peers, checkpoint, read_file, remove_file, run_command, write_file,
}
import ../main
import ./helpers {
  bob_returns, lift_command, lines, may_be_behind, refused, saved_list, with_saved_list,
  write_sheet,
}
import ./servers { World, enqueue, event_json, feed_requests, is_suppressed, report, with_services }

with scenarios, Peers = World {}

// ## A damaged list

test "a damaged list is reported and left alone" {
  with_saved_list(() => {
    write_file("data/suppressions.json", saved_list[..40])
    run = run_command(each("why bob@example.com", lift_command("bob@example.com")))
    expect run.exit_code == 2 and run.stderr.contains("suppressions.json is damaged")
    expect read_file("data/suppressions.json") == saved_list[..40]
  })
}

test "a file that has lost its list isn't taken for an empty list" {
  with_services(() => {
    report("provider", "complaint", "ann@example.com")
    enqueue("1.json", ["ann@example.com"])
    damaged = each(`{}`, `{"provider_cursor":"1"}`, `{"provider_cursor":"1","list":{}}`)
    write_file("data/suppressions.json", damaged)

    run = run_command(each("sync", "why ann@example.com", lift_command("ann@example.com")))
    expect run.exit_code == 2 and run.stderr.contains("suppressions.json is damaged")
    expect Peers.sent.is_empty() and read_file("data/suppressions.json") == damaged
  })
}

test "--new makes no difference to a list that's there, even a damaged one" {
  with_saved_list(() => {
    write_sheet("in.csv", bob_returns)
    (list, exit_code) = each((saved_list, 0), (saved_list[..40], 2), ("", 2), ("\{\}", 2))
    write_file("data/suppressions.json", list)
    run = run_command("import in.csv")
    after = read_file("data/suppressions.json")
    expect run.exit_code == exit_code and (after == list) == (exit_code == 2)

    write_file("data/suppressions.json", list)
    expect run_command("import --new in.csv") == run
      and read_file("data/suppressions.json") == after
  })
}

test "import --new doesn't replace a file that has cursors and no list" {
  scenarios.run(main.main, autostart: false, () => {
    cursors = `{"provider_cursor":"c4","preferences_cursor":"c9"}`
    write_file("data/suppressions.json", cursors)
    write_sheet("one.csv", ["ann@example.com,complaint,2026-01-04T00:00:00Z"])
    run = run_command("import --new one.csv")
    expect run.exit_code == 2 and run.stdout == "" and run.stderr.contains("damaged")
    expect read_file("data/suppressions.json") == cursors
  })
}

test "--rebuild makes no difference to a list that's there, even a damaged one" {
  with_services(() => {
    report("provider", "complaint", "ann@example.com")
    enqueue("1.json", ["cat@example.com"])
    expect run_command("sync").exit_code == 0

    list = read_file("data/suppressions.json")
    since = checkpoint()
    expect run_command("sync --rebuild") == CommandResult {}
    expect since.outgoing_calls("GET /events?after=").size == 2
    expect read_file("data/suppressions.json") == list

    write_file("data/suppressions.json", "")
    expect run_command("sync --rebuild").exit_code == 2
      and read_file("data/suppressions.json") == ""
  })
}

// ## A lost list

const list_is_lost = "syncer: the list is missing though batches may have been sent, "
  + "so restore it, or use import --new or sync --rebuild\n"

test "a list that goes missing after a batch was sent isn't started again unasked" {
  with_services(() => {
    report("provider", "complaint", "ann@example.com")
    enqueue("1.json", ["cat@example.com"])
    expect run_command("sync").exit_code == 0

    Peers.feeds["provider"] = [event_json("complaint", "bob@example.com", 2)]  // Ann's has expired.
    remove_file("data/suppressions.json")
    if each(true, false) { remove_file("data/sent/1.json") }
    enqueue("2.json", ["ann@example.com", "bob@example.com"])
    since = checkpoint()
    for _ in 0..2 {
      expect run_command("sync") == CommandResult { exit_code: 2, stderr: list_is_lost }
    }

    expect since.outgoing_calls("").is_empty()

    expect run_command("sync --rebuild").exit_code == 0
    expect Peers.sent["2.json"] == ["ann@example.com"]
  })
}

test "a lost list is restored from an export, and then catches up with the feeds" {
  with_services(() => {
    everyone: List<Text> = [
      "ann@example.com", "bob@example.com", "cat@example.com", "dan@example.com",
    ]
    report("provider", "complaint", "ann@example.com")
    left = json.object().put("type", "unsubscribe").put("address", "bob@example.com")
    Peers.feeds["preferences"] = [left.put("at", "2026-03-01T00:00:00Z").finish()]
    enqueue("1.json", ["cat@example.com"])
    expect run_command("sync").exit_code == 0
    expect run_command("lift bob@example.com --at 2026-03-02T00:00:00Z").exit_code == 0
    write_file("backup.csv", run_command("export").stdout)

    for path in ["data/suppressions.json", "data/sent/1.json"] { remove_file(path) }
    Peers.feeds["provider"] = []
    since = checkpoint()
    expect run_command("sync") == CommandResult { exit_code: 2, stderr: list_is_lost }
    stdout = "backup.csv: 3 read, 1 newly suppressed, 0 no longer suppressed\n"
    expect run_command("import --new backup.csv") == CommandResult { stdout, stderr: may_be_behind }
    expect since.outgoing_calls("").is_empty()

    enqueue("2.json", everyone)
    expect feed_requests("sync") == ["provider /events", "preferences /events"]
    expect Peers.sent["2.json"] == everyone[1..]

    write_sheet("letter.csv", ["dan@example.com,unsubscribe,2027-02-01T00:00:00Z"])
    expect run_command("import letter.csv").exit_code == 0
    expect run_command("why dan@example.com").stderr == ""

    enqueue("3.json", everyone)
    expect feed_requests("sync") == ["provider /events?after=0", "preferences /events?after=1"]
    expect Peers.sent["3.json"] == ["bob@example.com", "cat@example.com"]
  })
}

test "whatever the folder holds, a list is started only if no batch was sent or tried" {
  with_services(() => {
    (name, is_batch) = each(("0.json", true), ("notes.txt", false), (".0.json", false))
    write_file("data/{each("sent", "tried")}/{name}", "")
    if each(true, false) { enqueue("1.json", ["cat@example.com"]) }

    since = checkpoint()
    expect run_command("sync").exit_code == if is_batch { 2 } else { 0 }
    expect since.outgoing_calls("").is_empty() == is_batch
    expect (read_file("data/suppressions.json") is none) == is_batch
  })
}

// ## A list from an earlier release

const list_from_earlier_release = """
  \{"provider_cursor":"c4","preferences_cursor":"c9","list":\{"histories":\{
    "cat@example.com":\{"unsubscribed_at":"2026-03-01T09:00:00.000Z","soft_bounces":[
      "2026-02-01T00:00:00.000Z","2026-02-02T00:00:00.000Z","2026-02-03T00:00:00.000Z"
    ]\},
    "ann@example.com":\{
      "complained_at":"2026-01-04T00:00:00.000Z",
      "hard_bounced_at":"2026-01-05T00:00:00.000Z",
      "unsubscribed_at":"2026-01-06T00:00:00.000Z",
      "soft_bounces":[
        "2026-01-01T00:00:00.000Z","2026-01-03T00:00:00.000Z","2026-01-02T00:00:00.000Z"
      ]
    \},
    "rfc822; bob@example.com":\{"complained_at":"2026-02-01T00:00:00.000Z"\},
    "dan at example.com":\{"hard_bounced_at":"2026-02-01T00:00:00.000Z"\}
  \}\}\}
  """

test "an operator asks about, lifts and exports a list that an earlier release saved" {
  scenarios.run(main.main, autostart: false, () => {
    write_file("data/suppressions.json", list_from_earlier_release)
    ann: List<Str> = [
      "ann@example.com is suppressed:",
      "  complaint, last at 2026-01-04T00:00:00.000Z",
      "  hard bounce, last at 2026-01-05T00:00:00.000Z",
      "  unsubscribe, last at 2026-01-06T00:00:00.000Z",
      "  repeated soft bounces, last at 2026-01-03T00:00:00.000Z",
    ]
    expect run_command("why ann@EXAMPLE.com") == CommandResult { stdout: lines(ann) }
    expect run_command("lift ann@example.com --at 2026-06-01T00:00:00Z")
      == CommandResult { exit_code: 1, stdout: lines(ann[..3] + ann[4..]) }
    expect run_command("lift cat@example.com --at 2026-03-01T10:00:00+01:00") == CommandResult {
      exit_code: 1,
      stdout: lines([
        "cat@example.com is suppressed:",
        "  unsubscribe, last at 2026-03-01T09:00:00.000Z",
        "  repeated soft bounces, last at 2026-02-03T00:00:00.000Z",
      ]),
    }

    list = read_file("data/suppressions.json")
    expect run_command("lift cat@example.com --at 2099-01-01T00:00:00Z")
      == refused("--at is in the future")
    expect read_file("data/suppressions.json") == list

    expect run_command("export") == CommandResult {
      stdout: lines([
        "address,type,at",
        "ann@example.com,complaint,2026-01-04T00:00:00.000Z",
        "ann@example.com,hard_bounce,2026-01-05T00:00:00.000Z",
        "ann@example.com,unsubscribe,2026-01-06T00:00:00.000Z",
        "ann@example.com,soft_bounce,2026-01-01T00:00:00.000Z",
        "ann@example.com,soft_bounce,2026-01-02T00:00:00.000Z",
        "ann@example.com,soft_bounce,2026-01-03T00:00:00.000Z",
        "ann@example.com,sign_up,2026-06-01T00:00:00.000Z",
        "bob@example.com,complaint,2026-02-01T00:00:00.000Z",
        "cat@example.com,unsubscribe,2026-03-01T09:00:00.000Z",
        "cat@example.com,soft_bounce,2026-02-01T00:00:00.000Z",
        "cat@example.com,soft_bounce,2026-02-02T00:00:00.000Z",
        "cat@example.com,soft_bounce,2026-02-03T00:00:00.000Z",
        "cat@example.com,sign_up,2026-03-01T09:00:00.000Z",
      ]),
    }

    expect run_command("--data elsewhere why ann@example.com")
      == refused("the data folder has no suppression list yet")
  })
}

test "an event that an earlier release saved under its whole text stops mail too" {
  with_services(() => {
    write_file(
      "data/suppressions.json",
      """
        \{"list": \{"histories": \{
          "rfc822; ann@example.com": \{"complained_at": "2027-01-04T00:00:00Z"\},
          "bob@example.com, cat@example.com": \{"unsubscribed_at": "2027-01-04T00:00:00Z"\},
          "cat@example.com": \{"resubscribed_at": "2027-01-05T00:00:00Z"\},
          "dan at example.com": \{"hard_bounced_at": "2027-01-04T00:00:00Z"\}
        \}\}\}
        """,
    )
    expect is_suppressed("ann@example.com")

    enqueue("1.json", ["ann@example.com", "bob@example.com", "cat@example.com", "dan@example.com"])
    expect run_command("sync") == CommandResult { stdout: "1.json: 2 submitted, 2 suppressed\n" }
    expect Peers.sent["1.json"] == ["cat@example.com", "dan@example.com"]
  })
}

test "a list that's already saved counts its soft bounces by the second too" {
  with_saved_list(() => {
    write_file(
      "data/suppressions.json",
      """
        \{"provider_cursor":"c4","preferences_cursor":"c9","list":\{"histories":\{
          "bob@example.com":\{"soft_bounces":[
            "2026-07-01T09:00:00.000Z","2026-07-02T09:00:00.000Z",
            "2026-07-01T09:00:00.250Z","2026-07-02T09:00:00.750Z"
          ]\},
          "cat@example.com":\{"soft_bounces":[
            "2026-07-01T09:00:00.000Z","2026-07-02T09:00:00.000Z",
            "2026-07-03T09:00:00.750Z","2026-07-03T09:00:00.000Z"
          ]\}
        \}\}\}
        """,
    )
    expect run_command("why bob@example.com")
      == CommandResult { stdout: "bob@example.com is not suppressed\n" }
    expect run_command("why cat@example.com").stdout == lines([
      "cat@example.com is suppressed:",
      "  repeated soft bounces, last at 2026-07-03T09:00:00.750Z",
    ])
  })
}

test "a list that doesn't say where its cursors came from has both feeds read again, once" {
  with_services(() => {
    cursors = `{"provider_cursor":"1","preferences_cursor":"1",`
    write_file("data/suppressions.json", saved_list.replace_first("\{", cursors))
    report("provider", "complaint", "cat@example.com")
    report("preferences", "unsubscribe", "dan@example.com")
    expect run_command(lift_command("eve@example.com")).exit_code == 0

    expect feed_requests("sync") == ["provider /events", "preferences /events"]
    expect feed_requests("sync") == ["provider /events?after=1", "preferences /events?after=1"]
    for name in ["ann", "bob", "cat", "dan"] { expect is_suppressed("{name}@example.com") }
  })
}
