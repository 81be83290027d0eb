// Reading the two feeds, and what's kept when that goes wrong.
import unix
import server/scenarios {
  Behavior, CommandResult, Peers, checkpoint, peer_address, power_loss, remove_file, run_command,
  set_disk_fault, set_peer, set_peer_behavior, start_command, wait, write_file,
}
import ./helpers { lift_command, may_be_behind, with_saved_list }
import ./servers {
  World, batch_json, enqueue, event_json, expect_sync, feed_requests, is_queued, is_suppressed,
  report, sync_during, with_services,
}

with scenarios, Peers = World {}

// ## Reading the feeds

test "sync needs its settings" {
  with_saved_list(() => {
    run = run_command("sync")
    expect run.exit_code == 2 and run.stderr.contains("PROVIDER_URL")
  })
}

test "sync merges every page of both feeds" {
  with_services(() => {
    for day in 1..=3 { report("provider", "soft_bounce", "cat@example.com", day) }
    report("provider", "soft_bounce", "dan@example.com")
    report("provider", "complaint", "ann@Example.COM")
    report("preferences", "unsubscribe", "ann@example.com", 2)

    expect run_command("sync") == CommandResult {}
    expect is_suppressed("cat@example.com") and not is_suppressed("dan@example.com")
    expect run_command("why ann@example.com").stdout == """
      ann@example.com is suppressed:
        complaint, last at 2027-02-01T00:00:00.000Z
        unsubscribe, last at 2027-02-02T00:00:00.000Z

      """
  })
}

test "the next run goes on from where each feed ended" {
  with_services(() => {
    for day in 1..=5 { report("provider", "hard_bounce", "ann@example.com", day) }
    expect run_command("sync").exit_code == 0

    report("preferences", "unsubscribe", "bob@example.com")
    expect feed_requests("sync") == ["provider /events?after=5", "preferences /events?after=0"]
    expect is_suppressed("ann@example.com") and is_suppressed("bob@example.com")
  })
}

test "a feed at a new URL is read from its beginning, and the list keeps what it had" {
  with_services(() => {
    report("preferences", "unsubscribe", "ann@example.com")
    expect run_command("sync").exit_code == 0

    report("moved", "unsubscribe", "bob@example.com")
    sync_moved = "PREFERENCES_URL={peer_address("moved")} PREFERENCES_TOKEN=moved-token sync"
    enqueue("1.json", ["ann@example.com", "bob@example.com", "cat@example.com"])
    expect feed_requests(sync_moved) == ["provider /events?after=0", "moved /events"]
    expect Peers.sent["1.json"] == ["cat@example.com"]
    expect feed_requests(sync_moved) == ["provider /events?after=0", "moved /events?after=1"]

    remove_file("data/suppressions.json")
    since = checkpoint()
    for _ in 0..2 { expect run_command(sync_moved).exit_code == 2 }
    expect since.outgoing_calls("").is_empty()
    expect run_command("{sync_moved} --rebuild").exit_code == 0
    expect is_suppressed("bob@example.com") and not is_suppressed("ann@example.com")
  })
}

test "an event stops mail to every plain address in it" {
  with_services(() => {
    report("provider", "complaint", "rfc822;ann@Example.COM")
    report("provider", "unsubscribe", "Bob <bob@example.com>, <dan@example.com>.")
    report("provider", "hard_bounce", "cat at example.com")
    enqueue("1.json", ["ann@example.com", "bob@example.com", "cat@example.com", "dan@example.com"])
    expect run_command("sync") == CommandResult {
      stdout: "1.json: 1 submitted, 3 suppressed\n",
      stderr: "syncer: an event is for \"cat at example.com\", which no recipient can match\n",
    }

    expect Peers.sent["1.json"] == ["cat@example.com"]
  })
}

test "a complaint that an earlier run pulled is kept, whatever else is saved" {
  with_services(() => {
    report("provider", "complaint", "ann@example.com")
    expect run_command("sync").exit_code == 0
    expect run_command(lift_command("bob@example.com")).exit_code == 0

    report("provider", "soft_bounce", "ann@example.com", 2)
    enqueue("1.json", ["ann@example.com", "cat@example.com"])
    expect_sync(["1.json: 1 submitted, 1 suppressed"], posts: [batch_json(["cat@example.com"])])
    expect Peers.sent["1.json"] == ["cat@example.com"]
  })
}

test "one run straight after another stays within the provider's rate" {
  with_services(() => {
    since = checkpoint()
    for _ in 0..2 { expect run_command("sync --rate 6").exit_code == 0 }
    calls = since.outgoing_calls("GET").filter(call => call.peer == "provider")
    expect calls.size == 2 and calls[1].at - calls[0].at >= 10_000
  })
}

// ## A feed that fails

test "what was pulled before a feed failed is kept" {
  with_services(() => {
    report("provider", "complaint", "ann@example.com")
    set_peer("preferences", :status(each(401, 503)))
    run = run_command("sync")
    expect run.exit_code == 3 and run.stderr.contains("can't read the preference page's feed")
    expect is_suppressed("ann@example.com")
  })
}

test "why and lift warn after a feed has failed, until a sync has read both" {
  with_services(() => {
    report("provider", "complaint", "ann@example.com")
    set_peer("provider", :status(401))
    expect run_command("sync").exit_code == 3

    unsure = CommandResult { stdout: "ann@example.com is not suppressed\n", stderr: may_be_behind }
    expect run_command("why ann@example.com") == unsure
    expect run_command(lift_command("bob@example.com"))
      == CommandResult { stdout: "bob@example.com is not suppressed\n", stderr: may_be_behind }
    expect run_command("why ann@example.com") == unsure

    set_peer("provider", :ok)
    expect run_command("sync").exit_code == 0
    complained = "ann@example.com is suppressed:\n  complaint, last at 2027-02-01T00:00:00.000Z\n"
    expect run_command("why ann@example.com") == CommandResult { stdout: complained }
  })
}

test "a page that can't be read is asked for again, and isn't skipped" {
  with_services(() => {
    for day in 1..=2 { report("provider", "hard_bounce", "ann@example.com", day) }
    report("provider", "spam_report", "bob@example.com")
    for _ in 0..2 { expect run_command("sync").exit_code == 3 }
    expect is_suppressed("ann@example.com")

    Peers.feeds["provider"][2] = event_json("complaint", "bob@example.com", 1)
    since = checkpoint()
    expect run_command("sync").exit_code == 0 and is_suppressed("bob@example.com")
    expect since.outgoing_calls("GET /events?after=2").size == 1
  })
}

test "a feed that never moves on is refused" {
  with_services(() => {
    set_peer_behavior("provider", Behavior { body: `{"events":[],"cursor":"0","has_more":true}` })
    message = "syncer: the provider's feed has more, but its cursor doesn't move on\n"
    expect run_command("sync") == CommandResult { exit_code: 3, stderr: message }
  })
}

test "a feed that fails in any way between two batches leaves a warning" {
  with_services(() => {
    for name in ["1.json", "2.json"] { enqueue(name, ["cat@example.com"]) }
    failure = each(
      Behavior { path: "/events", response: :status(503) },
      Behavior { path: "/events", response: :drop },
      Behavior { path: "/events", body: "<html>" },
      Behavior { path: "/events", body: `{"events":[],"cursor":"0","has_more":true}` },
    )
    failing = each("provider", "preferences")
    expect sync_during(() => set_peer_behavior(failing, failure)).exit_code == 3
    expect run_command("why cat@example.com").stderr == may_be_behind
  })
}

test "nothing is submitted while a feed or the list can't be read" {
  with_services(() => {
    enqueue("1.json", ["cat@example.com"])
    set_peer_behavior(each("provider", "preferences"), Behavior { path: "/events", body: "<html>" })
    expect run_command("sync").exit_code == 3

    write_file("data/suppressions.json", "")
    expect run_command("sync").exit_code == 2
    expect Peers.sent.is_empty() and is_queued("1.json")
  })
}

// ## A pull that is stopped

// Fills a feed with this many pages of complaints, from 0@SERVICE.example upward.
fn report_pages(service: Str, count: Int) {
  for number in 0..count * 2 { report(service, "complaint", "{number}@{service}.example") }
}

fn stop_sync_after(time: Duration, signal: unix.SignalKind = :kill, options: Str = "") {
  process = start_command("sync {options}")
  wait(time)
  process.signal(signal)
  expect process.wait_for_exit(1s) is not none
}

test "a sync that's killed during a long pull keeps most of it, and the next goes on from there" {
  with_services(() => {
    report_pages("provider", 100)
    Peers.feeds["provider"][0] = event_json("complaint", "bob@example.com", 1)
    enqueue("1.json", ["bob@example.com", "cat@example.com"])
    since = checkpoint()
    stop_sync_after(5s)
    expect since.outgoing_calls("POST").is_empty()
    pages_read = since.outgoing_calls("GET").size

    stdout = "bob@example.com is suppressed:\n  complaint, last at 2027-02-01T00:00:00.000Z\n"
    expect run_command("why bob@example.com") == CommandResult { stdout, stderr: may_be_behind }

    // The default rate is ten pages a second.
    expect feed_requests("sync").count(call => call.starts_with("provider"))
      <= 100 - pages_read + 20
    expect Peers.sent["1.json"] == ["cat@example.com"]
    expect run_command("why bob@example.com") == CommandResult { stdout }
    expect run_command("export --suppressed").stdout.lines().size == 1 + 200
  })
}

type PageCount = Int where 0 <= it <= 30
type Tenths = Int where 0 <= it <= 80

table Pace | delay: Duration {
  quick    | 0s
  steady   | 300ms
  slow     | 1400ms
  stalled  | 20s
}

data Backlog { pages: PageCount, pace: Pace }
type Stop = killed | terminated | power_cut

fn fill_feed(service: Str, backlog: Backlog) {
  report_pages(service, backlog.pages)
  set_peer_behavior(service, Behavior { delay: backlog.pace.delay }, optional: true)
}

// The complainers on the list from this feed, which have to be those of its first pages.
fn count_kept(service: Str, exported: Str) -> Int {
  count = exported.count("@{service}.example")
  for number in 0..count { expect exported.contains("\n{number}@{service}.example,") }
  count
}

test "however a pull is stopped, it loses two seconds at most, and skips nothing" (
  provider: Backlog,
  preferences: Backlog,
  is_rate_low: Bool,
  tenths: Tenths,
  stop: Stop,
) {
  with_services(() => {
    expect run_command("sync").exit_code == 0
    feeds: [(Str, Backlog)] = [("provider", provider), ("preferences", preferences)]
    for (service, backlog) in feeds { fill_feed(service, backlog) }
    enqueue("1.json", ["cat@example.com"])

    since = checkpoint()
    time = 100ms * tenths + if is_rate_low { 5s } else { 0s }
    signal: unix.SignalKind = if stop is :terminated { :term } else { :kill }
    stop_sync_after(time, signal, if is_rate_low { "--rate 12" } else { "" })
    if stop is :power_cut { power_loss() }

    stopped = run_command("export")
    var kept = 0
    for (service, backlog) in feeds {
      pages_due = since.outgoing_calls("GET").count(call => {
        call.peer == service and call.at + backlog.pace.delay.ms() < since.since + (time - 2s).ms()
      })

      expect count_kept(service, stopped.stdout) >= 2 * min(pages_due, backlog.pages)
      kept += count_kept(service, stopped.stdout)
      set_peer_behavior(service, Behavior {})
    }

    total = 2 * (provider.pages + preferences.pages)
    if 0 < kept < total { expect stopped.stderr == may_be_behind }
    if kept < total { expect since.outgoing_calls("POST").is_empty() }

    // Each feed is asked for the pages that weren't kept, or once to see that there are none.
    pages_left = feeds.sum(((service, backlog)) => {
      max(backlog.pages - count_kept(service, stopped.stdout) / 2, 1)
    })

    expect feed_requests("sync").size == pages_left

    finished = run_command("export")
    expect finished.stderr == "" and finished.stdout.lines().size == 1 + total
    expect Peers.sent["1.json"] == ["cat@example.com"]
  })
}

test "whatever fails during a pull that saves as it goes, no page is skipped" {
  with_services(() => {
    fill_feed("provider", Backlog { pages: 4, pace: :slow })
    enqueue("1.json", ["cat@example.com"])
    _ = simulate(() => run_command("sync"))
    power_loss()

    kept = count_kept("provider", run_command("export").stdout)
    expect kept == 8 or Peers.sent.is_empty()
    expect run_command("sync").exit_code == 0
    expect count_kept("provider", run_command("export").stdout) == 8
  })
}

test "a pull stops as soon as it can't save, and doesn't blame the feed" {
  with_services(() => {
    expect run_command("sync").exit_code == 0
    report_pages("provider", 100)
    set_disk_fault(:full)
    since = checkpoint()
    run = run_command("sync")
    expect run.exit_code == 2 and run.stderr.contains("suppressions.json")
    expect since.outgoing_calls("GET").size <= 20
  })
}
