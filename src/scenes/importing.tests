// Merging a CSV file into the list.
import io
import server/scenarios {
  CommandResult, Peers, check_all_or_nothing, check_concurrent, checkpoint, read_file, run_command,
  set_peer, write_file,
}
import ../main
import ./helpers {
  bob_returns, lift_command, lines, may_be_behind, refused, saved_list, warned, with_saved_list,
  write_sheet,
}
import ./servers { World, enqueue, feed_requests, report, sync_during, with_services }

with scenarios, Peers = World {}

// ## Merging

test "import merges a file, and says who is suppressed because of it and who no longer is" {
  with_saved_list(() => {
    write_sheet("./by letter.csv", bob_returns)
    summary = "./by letter.csv: 3 read, 2 newly suppressed, 1 no longer suppressed\n"
    expect run_command("import './by letter.csv'") == CommandResult { stdout: summary }
    expect run_command("export --suppressed").stdout == lines([
      "address,reason",
      "ann@example.com,complaint",
      "cat@example.com,unsubscribe",
      "dan@example.com,unsubscribe",
    ])
  })
}

test "a dry run ends just as the import would, and saves nothing" {
  with_saved_list(() => {
    write_sheet("in.csv", if each(true, false) { bob_returns } else { ["bob@example.com,,"] })
    write_file("unlisted/notes.txt", "")
    folder = each("data", "unlisted", "else/where")
    command = "--data {folder} import in.csv {each("", "--new")}"
    list = read_file("{folder}/suppressions.json")

    dry = run_command("{command} --dry-run")
    expect read_file("{folder}/suppressions.json") == list
    expect run_command(command) == dry
  })
}

test "a soft bounce that's reported to the second and to the millisecond counts once" {
  scenarios.run(main.main, autostart: false, () => {
    write_sheet("both.csv", [
      "bob@example.com,soft_bounce,2026-07-01T09:00:00Z",
      "bob@example.com,soft_bounce,2026-07-02T09:00:00Z",
      "bob@example.com,soft_bounce,2026-07-01T09:00:00.250Z",
      "bob@example.com,soft_bounce,2026-07-02T11:00:00.750+02:00",
    ])
    expect run_command("import --new both.csv")
      == warned(["both.csv: 4 read, 0 newly suppressed, 0 no longer suppressed"])
    expect run_command("export") == warned([
      "address,type,at",
      "bob@example.com,soft_bounce,2026-07-01T09:00:00.000Z",
      "bob@example.com,soft_bounce,2026-07-01T09:00:00.250Z",
      "bob@example.com,soft_bounce,2026-07-02T09:00:00.000Z",
      "bob@example.com,soft_bounce,2026-07-02T09:00:00.750Z",
    ])

    write_sheet("edges.csv", [
      "bob@example.com,soft_bounce,2026-07-03T09:00:00Z",
      "cat@example.com,soft_bounce,2026-07-01T09:00:00.999Z",
      "cat@example.com,soft_bounce,2026-07-01T09:00:01Z",
      "cat@example.com,soft_bounce,2026-07-01T09:00:02Z",
      "dan@example.com,soft_bounce,2026-07-01T09:00:00Z",
      "dan@example.com,soft_bounce,2026-07-01T09:00:00.500Z",
      "dan@example.com,soft_bounce,2026-07-01T09:00:00.999Z",
      "dan@example.com,soft_bounce,2026-07-01T09:00:01Z",
      "eve@example.com,soft_bounce,2026-07-01T09:00:00Z",
      "eve@example.com,soft_bounce,2026-07-01T09:00:00.900Z",
      "eve@example.com,soft_bounce,2026-07-15T09:00:00Z",
      "eve@example.com,soft_bounce,2026-07-31T09:00:00.500Z",
      "fay@example.com,soft_bounce,2026-07-01T09:00:00Z",
      "fay@example.com,soft_bounce,2026-07-15T09:00:00Z",
      "fay@example.com,soft_bounce,2026-07-31T09:00:00.500Z",
    ])
    expect run_command("import edges.csv")
      == warned(["edges.csv: 15 read, 3 newly suppressed, 0 no longer suppressed"])
    expect run_command("export --suppressed") == warned([
      "address,reason",
      "bob@example.com,repeated soft bounces",
      "cat@example.com,repeated soft bounces",
      "eve@example.com,repeated soft bounces",
    ])
  })
}

test "an import leaves the feeds' positions and the warning as they were" {
  with_services(() => {
    report("provider", "complaint", "ann@example.com")
    expect run_command("sync").exit_code == 0
    is_down = each(true, false)
    if is_down { set_peer("preferences", :status(401)) }
    expect run_command("sync").exit_code == if is_down { 3 } else { 0 }

    write_sheet("in.csv", bob_returns)
    since = checkpoint()
    for command in ["import in.csv", "export", "export --suppressed"] {
      run = run_command(command)
      expect run.exit_code == 0 and run.stderr == if is_down { may_be_behind } else { "" }
    }

    expect since.outgoing_calls("").is_empty()
    set_peer("preferences", :ok)
    expect feed_requests("sync") == ["provider /events?after=1", "preferences /events?after=0"]
  })
}

// ## Bad files

test "a file with bad rows has them all named, and none of it is imported" {
  with_saved_list(() => {
    write_sheet("bad.csv", [
      "cat@example.com,complaint,today",
      bob_returns[0],
      "bob@example.com,sign_up,2027-03-02T00:00:00Z",
    ])
    stderr = lines([
      "syncer: line 2: the time must be like 2027-03-01T09:00:00Z",
      "syncer: line 4: the sign-up's time is in the future",
      "syncer: nothing was imported",
    ])
    expect run_command("import bad.csv") == CommandResult { exit_code: 2, stderr }
    expect run_command("import absent.csv") == refused(`"absent.csv": no such file or folder`)
    expect read_file("data/suppressions.json") == saved_list
  })
}

test "a row with a stray comma starts no list" {
  scenarios.run(main.main, autostart: false, () => {
    rows: [Str] = [
      "type,at,address",
      "complaint,2026-01-04T00:00:00Z,ann@example.com",
      "complaint,2026-01-04T00:00:00Z,bob@example.com,cat@example.com",
    ]
    write_file("comma.csv", lines(rows))
    run = run_command("import --new comma.csv")
    expect run.exit_code == 2 and run.stdout == "" and run.stderr.contains("line 3")
    expect io.list_names("data").is_empty()
  })
}

// ## Starting a list

test "import starts a list only with --new, and that list may be behind" {
  with_saved_list(() => {
    write_sheet("in.csv", [])
    if each(true, false) { write_file("else/where/sent/1.json", "") }
    expect run_command("--data else/where import in.csv")
      == refused("the data folder has no suppression list, so use --new to start one")
    expect read_file("else/where/suppressions.json") is none

    stdout = "in.csv: 0 read, 0 newly suppressed, 0 no longer suppressed\n"
    expect run_command("--data else/where import --new in.csv")
      == CommandResult { stdout, stderr: may_be_behind }
    expect run_command("--data else/where export")
      == CommandResult { stdout: "address,type,at\n", stderr: may_be_behind }
  })
}

const old_rows: [Str] = [
  "\u{feff}type,note,address,at",
  "unsubscribe,,ann@Example.COM,2026-03-01T09:00:00Z",
  `complaint,"said ""spam"", twice","Bob <bob@example.com>, dan@example.com",2026-04-01T12:00:00+02:00`,
  "unsubscribe,,bob@example.com,2026-05-01T00:00:00Z",
  "sign_up,,cat@example.com,2026-06-02T00:00:00Z",
  "unsubscribe,,cat@example.com,2026-06-01T00:00:00Z",
  "",
  "soft_bounce,,eve@example.com,2026-07-20T00:00:00Z",
  "soft_bounce,,eve@example.com,2026-07-01T00:00:00Z",
  "soft_bounce,,eve@example.com,2026-07-01T02:00:00+02:00",
  "unsubscribe,by letter,Zed@example.com,2026-02-01T00:00:00Z",
  "unsubscribe,,ann@example.com,2026-01-01T00:00:00Z",
]

test "an operator starts a list from old records, adds to it and exports it" {
  scenarios.run(main.main, autostart: false, () => {
    write_file("old.csv", lines(old_rows).replace("\n", "\r\n"))
    write_sheet("bad.csv", [
      "fay@example.com,complaint,2026-08-01T00:00:00Z",
      "gus@example.com,delivered,2026-08-01T00:00:00Z",
      "",
      "ann@example.com,sign_up,2099-01-01T00:00:00Z",
    ])
    write_sheet("more.csv", [
      "ann@example.com,sign_up,2026-03-01T09:00:01Z",
      "bob@example.com,sign_up,2026-09-01T00:00:00Z",
      "Zed@example.com,sign_up,2026-02-01T00:00:00Z",
      "eve@example.com,soft_bounce,2026-07-31T00:00:00Z",
    ])

    unasked = run_command("import old.csv")
    expect unasked.exit_code == 2 and unasked.stdout == "" and unasked.stderr.contains("--new")
    expect run_command("import --new old.csv")
      == warned(["old.csv: 10 read, 4 newly suppressed, 0 no longer suppressed"])

    bad = run_command("import bad.csv")
    expect bad.exit_code == 2 and bad.stdout == ""
    expect bad.stderr.contains("line 3") and bad.stderr.contains("line 5")

    more = warned(["more.csv: 4 read, 1 newly suppressed, 1 no longer suppressed"])
    expect run_command("import --dry-run more.csv") == more
    expect run_command("export") == warned([
      "address,type,at",
      "Zed@example.com,unsubscribe,2026-02-01T00:00:00.000Z",
      "ann@example.com,unsubscribe,2026-03-01T09:00:00.000Z",
      "bob@example.com,complaint,2026-04-01T10:00:00.000Z",
      "bob@example.com,unsubscribe,2026-05-01T00:00:00.000Z",
      "cat@example.com,unsubscribe,2026-06-01T00:00:00.000Z",
      "cat@example.com,sign_up,2026-06-02T00:00:00.000Z",
      "dan@example.com,complaint,2026-04-01T10:00:00.000Z",
      "eve@example.com,soft_bounce,2026-07-01T00:00:00.000Z",
      "eve@example.com,soft_bounce,2026-07-20T00:00:00.000Z",
    ])

    expect run_command("import --new more.csv") == more
    expect run_command("export --suppressed") == warned([
      "address,reason",
      "Zed@example.com,unsubscribe",
      "bob@example.com,complaint",
      "dan@example.com,complaint",
      "eve@example.com,repeated soft bounces",
    ])
  })
}

// ## Faults and races

test "whatever fails, an import is saved whole or not at all" {
  with_saved_list(() => {
    write_sheet("in.csv", bob_returns)
    (folder, option) = each(("data", ""), ("fresh", "--new"))
    check_all_or_nothing("--data {folder} import {option} in.csv", reads: [
      "--data {folder} export",
    ])
  })
}

test "an import and another command at once act as if one ran after the other" {
  with_saved_list(() => {
    write_sheet("in.csv", bob_returns)
    write_sheet("other.csv", ["cat@example.com,complaint,2027-02-01T00:00:00Z"])
    second = each("import other.csv", lift_command("cat@example.com"), "export")
    check_concurrent("import in.csv", second, reads: ["export"])
  })
}

test "two imports that would each start the list lose nothing" {
  with_saved_list(() => {
    write_sheet("in.csv", bob_returns)
    write_sheet("other.csv", ["cat@example.com,complaint,2027-02-01T00:00:00Z"])
    start = "--data fresh import --new"
    check_concurrent("{start} in.csv", "{start} other.csv", reads: ["--data fresh export"])
  })
}

test "an import waits for a running sync, even in a dry run" {
  with_services(() => {
    write_sheet("in.csv", ["gone@example.com,unsubscribe,2027-02-01T00:00:00Z"])
    for name in ["1.json", "2.json"] { enqueue(name, ["gone@example.com"]) }
    command = each("import in.csv", "import --dry-run in.csv")

    // The sync pulls the first batch's bounce only after the import has begun.
    stdout = "in.csv: 1 read, 0 newly suppressed, 0 no longer suppressed\n"
    run = sync_during(() => { expect run_command(command) == CommandResult { stdout } })
    expect run.exit_code == 0
  })
}
