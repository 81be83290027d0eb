// Printing the list as CSV.
import server/scenarios { CommandResult, read_file, run_command, write_file }
import ./helpers { lift_command, lines, saved_list, with_saved_list, write_complainers }

with scenarios

test "export prints what's on record, by address, type and time" {
  with_saved_list(() => {
    expect run_command("lift bob@example.com --at 2027-02-02T00:00:00.000001Z").exit_code == 0
    list = read_file("data/suppressions.json")
    expect run_command("export") == CommandResult {
      stdout: lines([
        "address,type,at",
        "ann@example.com,complaint,2027-01-04T00:00:00.000Z",
        "ann@example.com,hard_bounce,2027-01-05T00:00:00.000Z",
        "ann@example.com,unsubscribe,2027-01-06T00:00:00.000Z",
        "ann@example.com,soft_bounce,2027-01-01T00:00:00.000Z",
        "ann@example.com,soft_bounce,2027-01-02T00:00:00.000Z",
        "ann@example.com,soft_bounce,2027-01-03T00:00:00.000Z",
        "bob@example.com,unsubscribe,2027-02-01T00:00:00.000Z",
        "bob@example.com,sign_up,2027-02-02T00:00:00.000001Z",
      ]),
    }

    expect read_file("data/suppressions.json") == list
  })
}

test "export prints just the plain addresses, unaltered and in the order of their bytes" {
  with_saved_list(() => {
    write_complainers(["é@b", "a@b+c", "dan at b", "rfc822; c@b", "a@b", "Z@b", "=1+1@b", "-a@b"])
    sorted: [Str] = ["-a@b", "=1+1@b", "Z@b", "a@b", "a@b+c", "c@b", "é@b"]
    rows = sorted.map(spelling => "{spelling},complaint,2027-01-04T00:00:00.000Z\n").join("")
    expect run_command("export") == CommandResult { stdout: "address,type,at\n{rows}" }

    reasons = sorted.map(spelling => "{spelling},complaint\n").join("")
    expect run_command("export --suppressed")
      == CommandResult { stdout: "address,reason\n{reasons}" }
  })
}

test "export --suppressed gives the strongest reason, and leaves out whoever may get mail" {
  with_saved_list(() => {
    write_file(
      "data/suppressions.json",
      saved_list.replace(`"complained_at": "2027-01-04T00:00:00Z",`, ""),
    )
    expect run_command(lift_command("cat@example.com")).exit_code == 0
    expect run_command("export --suppressed").stdout
      == lines(["address,reason", "ann@example.com,hard bounce", "bob@example.com,unsubscribe"])

    expect run_command(lift_command("bob@example.com")).exit_code == 0
    expect run_command("export --suppressed").stdout
      == lines(["address,reason", "ann@example.com,hard bounce"])
  })
}

test "export warns and refuses as why does" {
  with_saved_list(() => {
    list = each(saved_list.replace_first("\{", `{"is_behind":true,`), saved_list[..40], "\{\}")
    write_file("data/suppressions.json", list)
    folder = each("data", "elsewhere")
    asked = run_command("--data {folder} why ann@example.com")
    run = run_command("--data {folder} {each("export", "export --suppressed")}")
    expect run.stderr != "" and (run.exit_code, run.stderr) == (asked.exit_code, asked.stderr)
    expect (run.stdout == "") == (run.exit_code == 2)
  })
}

test "an export with a sign-up in the future is restored once that row is corrected or deleted" {
  with_saved_list(() => {
    signed_up = `"resubscribed_at": "2099-01-01T00:00:00Z", "unsubscribed_at": "2027-02-01`
    write_file(
      "data/suppressions.json",
      saved_list.replace(`"unsubscribed_at": "2027-02-01`, signed_up),
    )
    backup = run_command("export").stdout
    write_file("backup.csv", backup)
    run = run_command("--data fresh import --new backup.csv")
    expect run.exit_code == 2 and run.stderr.contains("line 9: the sign-up's time is in the future")

    row = "bob@example.com,sign_up,2099-01-01T00:00:00.000Z\n"
    mended = backup.replace(row, each(row.replace("2099", "2027"), ""))
    write_file("backup.csv", mended)
    expect run_command("--data fresh import --new backup.csv").exit_code == 0
    expect run_command("--data fresh export").stdout == mended
  })
}
