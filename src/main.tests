// These tests run the real main on a simulated machine. Each begins on 2027-03-01 at 09:00 UTC.
import server/scenarios {
  CommandResult, check_all_or_nothing, check_concurrent, read_file, run_command, write_file,
}

with scenarios

// ## Explaining and lifting

const saved_list = """
  \{"list": \{"histories": \{
    "ann@example.com": \{
      "complained_at": "2027-01-04T00:00:00Z",
      "hard_bounced_at": "2027-01-05T00:00:00Z",
      "unsubscribed_at": "2027-01-06T00:00:00Z",
      "soft_bounces": ["2027-01-01T00:00:00Z", "2027-01-03T00:00:00Z", "2027-01-02T00:00:00Z"]
    \},
    "bob@example.com": \{"unsubscribed_at": "2027-02-01T00:00:00Z"\}
  \}\}\}
  """

const bob_is_unsubscribed = """
  bob@example.com is suppressed:
    unsubscribe, last at 2027-02-01T00:00:00.000Z

  """

fn with_saved_list(scene: fn()) {
  scenarios.run(main, autostart: false, files: [("data/suppressions.json", saved_list)], scene)
}

fn refused(message: Str) -> CommandResult {
  CommandResult { exit_code: 2, stderr: "syncer: {message}\n" }
}

test "why lists every reason, strongest first" {
  with_saved_list(() => {
    expect run_command("why ann@EXAMPLE.com").stdout == """
      ann@example.com is suppressed:
        complaint, last at 2027-01-04T00:00:00.000Z
        hard bounce, last at 2027-01-05T00:00:00.000Z
        unsubscribe, last at 2027-01-06T00:00:00.000Z
        repeated soft bounces, last at 2027-01-03T00:00:00.000Z

      """
    expect run_command("why Ann@example.com")
      == CommandResult { stdout: "Ann@example.com is not suppressed\n" }
  })
}

test "lift clears an unsubscribe" {
  with_saved_list(() => {
    cleared = CommandResult { stdout: "bob@example.com is not suppressed\n" }
    expect run_command("lift bob@Example.com") == cleared
    expect run_command("why bob@example.com") == cleared
  })
}

test "lift clears nothing else, and says what's left" {
  with_saved_list(() => {
    left = """
      ann@example.com is suppressed:
        complaint, last at 2027-01-04T00:00:00.000Z
        hard bounce, last at 2027-01-05T00:00:00.000Z
        repeated soft bounces, last at 2027-01-03T00:00:00.000Z

      """
    expect run_command("lift ann@example.com") == CommandResult { exit_code: 1, stdout: left }
    expect run_command("why ann@example.com") == CommandResult { stdout: left }
    expect run_command("why bob@example.com").stdout == bob_is_unsubscribed
  })
}

test "a sign-up has to be after the unsubscribe, and not in the future" {
  with_saved_list(() => {
    expect run_command("lift bob@example.com --at 2027-01-31T00:00:00Z")
      == CommandResult { exit_code: 1, stdout: bob_is_unsubscribed }
    expect run_command("lift bob@example.com --at 2027-03-02T00:00:00Z")
      == refused("--at is in the future")
    expect run_command("why bob@example.com").stdout == bob_is_unsubscribed
    expect run_command("lift bob@example.com --at 2027-02-02T00:00:00Z").exit_code == 0
  })
}

test "a wrong folder or a wrapped address is never called unsuppressed" {
  with_saved_list(() => {
    expect run_command("--data elsewhere why bob@example.com")
      == refused("the data folder has no suppression list yet")
    wrapped = run_command("why <bob@example.com>")
    expect wrapped.exit_code == 2 and wrapped.stderr.contains("must be like ann@example.com")
  })
}

test "a damaged list is reported and left alone" {
  with_saved_list(() => {
    write_file("data/suppressions.json", saved_list[..40])
    run = run_command("{each("why", "lift")} bob@example.com")
    expect run.exit_code == 2 and run.stderr.contains("suppressions.json is damaged")
    expect read_file("data/suppressions.json") == saved_list[..40]
  })
}

const both_explained: List<Text> = ["why ann@example.com", "why bob@example.com"]

test "whatever fails, a lift is saved whole or not at all" {
  with_saved_list(() => check_all_or_nothing("lift bob@example.com", reads: both_explained))
}

test "two commands at once act as if one ran after the other" {
  with_saved_list(() => {
    second = each("lift ann@example.com", "why bob@example.com")
    check_concurrent("lift bob@example.com", second, reads: both_explained)
  })
}
