// Asking why an address is suppressed, and lifting an unsubscribe.
import json
import server/scenarios {
  CommandResult, Peers, check_all_or_nothing, check_concurrent, read_file, run_command, write_file,
}
import ./helpers { lift_command, refused, with_saved_list }
import ./servers { World, enqueue, expect_sync, is_suppressed, report, with_services }

with scenarios, Peers = World {}

// ## Explaining

test "why lists every reason, strongest first" {
  with_saved_list(() => {
    expect run_command("why ann@EXAMPLE.com").stdout == """
      ann@example.com is suppressed:
        complaint, last at 2027-01-04T00:00:00.000Z
        hard bounce, last at 2027-01-05T00:00:00.000Z
        unsubscribe, last at 2027-01-06T00:00:00.000Z
        repeated soft bounces, last at 2027-01-03T00:00:00.000Z

      """
    expect run_command("why Ann@example.com")
      == CommandResult { stdout: "Ann@example.com is not suppressed\n" }
  })
}

test "a wrong folder or a wrapped address is never called unsuppressed" {
  with_saved_list(() => {
    expect run_command("--data elsewhere why bob@example.com")
      == refused("the data folder has no suppression list yet")
    wrapped = run_command("why <bob@example.com>")
    expect wrapped.exit_code == 2 and wrapped.stderr.contains("must be like ann@example.com")
  })
}

// ## Lifting

const bob_is_unsubscribed = """
  bob@example.com is suppressed:
    unsubscribe, last at 2027-02-01T00:00:00.000Z

  """

test "lift clears an unsubscribe" {
  with_saved_list(() => {
    cleared = CommandResult { stdout: "bob@example.com is not suppressed\n" }
    expect run_command(lift_command("bob@Example.com")) == cleared
    expect run_command("why bob@example.com") == cleared
  })
}

test "lift clears nothing else, and says what's left" {
  with_saved_list(() => {
    left = """
      ann@example.com is suppressed:
        complaint, last at 2027-01-04T00:00:00.000Z
        hard bounce, last at 2027-01-05T00:00:00.000Z
        repeated soft bounces, last at 2027-01-03T00:00:00.000Z

      """
    expect run_command(lift_command("ann@example.com"))
      == CommandResult { exit_code: 1, stdout: left }
    expect run_command("why ann@example.com") == CommandResult { stdout: left }
    expect run_command("why bob@example.com").stdout == bob_is_unsubscribed
  })
}

test "a sign-up has to be after the unsubscribe, and not in the future" {
  with_saved_list(() => {
    expect run_command("lift bob@example.com --at 2027-01-31T00:00:00Z")
      == CommandResult { exit_code: 1, stdout: bob_is_unsubscribed }
    expect run_command("lift bob@example.com --at 2027-03-02T00:00:00Z")
      == refused("--at is in the future")
    expect run_command("why bob@example.com").stdout == bob_is_unsubscribed
    expect run_command("lift bob@example.com --at 2027-02-02T00:00:00Z").exit_code == 0
  })
}

test "lift has to be told when the sign-up was, so that a newer unsubscribe stands" {
  with_saved_list(() => {
    list = """
      \{"provider_cursor":"c4","preferences_cursor":"c9","list":\{"histories":\{
        "ann@example.com":\{"unsubscribed_at":"2026-12-20T09:00:00.000Z","soft_bounces":[]\}
      \}\}\}
      """
    write_file("data/suppressions.json", list)
    run = run_command("lift ann@example.com")
    expect run.exit_code == 2 and run.stdout == "" and run.stderr.contains("--at")
    expect read_file("data/suppressions.json") == list

    left = "ann@example.com is suppressed:\n  unsubscribe, last at 2026-12-20T09:00:00.000Z\n"
    expect run_command("why ann@example.com") == CommandResult { stdout: left }
    expect run_command("lift ann@example.com --at 2026-12-15T12:00:00Z")
      == CommandResult { exit_code: 1, stdout: left }
    expect run_command("lift ann@Example.COM --at 2026-12-21T12:00:00Z")
      == CommandResult { stdout: "ann@example.com is not suppressed\n" }
  })
}

// ## Lifting between pulls

test "an unsubscribe that's pulled after a lift counts only if it happened after the sign-up" {
  with_services(() => {
    expect run_command("sync").exit_code == 0
    expect run_command("lift bob@example.com --at 2027-02-02T00:00:00Z").exit_code == 0

    report("preferences", "unsubscribe", "bob@example.com", 1)
    expect run_command("sync").exit_code == 0 and not is_suppressed("bob@example.com")

    report("preferences", "unsubscribe", "bob@example.com", 3)
    expect run_command("sync").exit_code == 0 and is_suppressed("bob@example.com")
  })
}

test "someone who leaves straight after a lift gets no mail" {
  with_services(() => {
    expect run_command("sync").exit_code == 0
      and run_command(lift_command("bob@example.com")).exit_code == 0
    left = json.object().put("type", "unsubscribe").put("address", "bob@example.com")
    Peers.feeds["preferences"] = [left.put("at", "2027-03-01T09:00:30Z").finish()]
    enqueue("1.json", ["bob@example.com"])
    expect_sync(["1.json: 0 submitted, 1 suppressed"], posts: [])
  })
}

test "a time keeps its microseconds from one run to the next" {
  with_services(() => {
    left = json.object().put("type", "unsubscribe").put("address", "bob@example.com")
    Peers.feeds["preferences"] = [left.put("at", "2027-02-01T00:00:00.000500900Z").finish()]
    expect run_command("sync").exit_code == 0
    expect run_command("lift bob@example.com --at 2027-02-01T00:00:00.000500Z").exit_code == 1
    expect run_command("lift bob@example.com --at 2027-02-01T00:00:00.000501Z").exit_code == 0
    expect not is_suppressed("bob@example.com")
  })
}

test "someone whose unsubscribe was lifted gets mail again" {
  with_services(() => {
    report("preferences", "unsubscribe", "bob@example.com")
    expect run_command("sync").exit_code == 0
      and run_command(lift_command("bob@example.com")).exit_code == 0
    enqueue("bienvenue à bord.json", ["bob@example.com"])
    expect run_command("sync").exit_code == 0
    expect Peers.sent["bienvenue%20%C3%A0%20bord.json"] == ["bob@example.com"]
  })
}

// ## Faults and races

const both_explained: List<Text> = ["why ann@example.com", "why bob@example.com"]

test "whatever fails, a lift is saved whole or not at all" {
  with_saved_list(
    () => check_all_or_nothing(lift_command("bob@example.com"), reads: both_explained)
  )
}

test "two commands at once act as if one ran after the other" {
  with_saved_list(() => {
    second = each(lift_command("ann@example.com"), "why bob@example.com")
    check_concurrent(lift_command("bob@example.com"), second, reads: both_explained)
  })
}
