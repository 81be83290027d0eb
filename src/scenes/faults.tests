// Whole syncs under crashes, power cuts, a full disk and other runs.
import tasks
import server/scenarios {
  CommandResult, Peers, checkpoint, power_loss, run_command, set_disk_fault, write_file,
}
import ./helpers { lift_command }
import ./servers {
  World, batch_json, enqueue, is_queued, is_suppressed, posts_since, report, with_services,
}

with scenarios, Peers = World {}

// ## Crashes and a full disk

// Ann has complained, Bob has unsubscribed, and the first batch will bounce from gone@example.com.
fn with_two_batches(scene: fn()) {
  with_services(() => {
    report("provider", "complaint", "ann@example.com")
    report("preferences", "unsubscribe", "bob@example.com")
    enqueue("1.json", ["ann@example.com", "cat@example.com", "gone@example.com"])
    enqueue("2.json", ["bob@example.com", "dan@example.com"])
    scene()
  })
}

fn expect_both_sent_without_ann_or_bob() {
  expect Peers.sent == Map.of_pairs<Text, List<Text>>([
    ("1.json", ["cat@example.com", "gone@example.com"]),
    ("2.json", ["dan@example.com"]),
  ])
  expect not is_queued("1.json") and not is_queued("2.json")
}

test "whatever fails, nothing goes out before the list is saved, and the next run finishes" {
  with_two_batches(() => {
    _ = simulate(() => run_command("sync"))
    power_loss()
    if not Peers.sent.is_empty() {
      expect is_suppressed("ann@example.com") and is_suppressed("bob@example.com")
    }

    expect run_command("sync").exit_code == 0
    expect_both_sent_without_ann_or_bob()
  })
}

test "nothing is submitted if the list can't be saved" {
  with_two_batches(() => {
    // The folders exist, so the save is the first write.
    for folder in ["sent", "tried"] { write_file("data/{folder}/notes", "") }
    set_disk_fault(:full)
    run = run_command("sync")
    expect run.exit_code == 2 and run.stderr.contains("suppressions.json")
    expect Peers.sent.is_empty()
  })
}

test "whatever fails, a later run keeps the earlier runs' complaints and sign-ups" {
  with_services(() => {
    report("provider", "complaint", "ann@example.com")
    report("preferences", "unsubscribe", "cat@example.com")
    expect run_command("sync").exit_code == 0
      and run_command(lift_command("cat@example.com")).exit_code == 0

    report("preferences", "unsubscribe", "bob@example.com")
    enqueue("1.json", ["ann@example.com", "bob@example.com", "cat@example.com"])
    _ = simulate(() => run_command("sync"))
    power_loss()
    expect is_suppressed("ann@example.com") and not is_suppressed("cat@example.com")

    expect run_command("sync").exit_code == 0
    expect Peers.sent == Map.of_pairs<Text, List<Text>>([("1.json", ["cat@example.com"])])
  })
}

// ## Runs at the same time

test "two syncs and a lift at once submit each batch once, and lose no change" {
  with_services(() => {
    report("preferences", "unsubscribe", "eve@example.com")
    expect run_command("sync").exit_code == 0

    report("provider", "complaint", "ann@example.com")
    enqueue("1.json", ["ann@example.com", "cat@example.com"])
    since = checkpoint()
    commands: List<Text> = ["sync", lift_command("eve@example.com"), "sync"]
    runs = simulate(only: [], () => tasks.map_index(3, i => run_command(commands[i])))

    expect runs.all(run => run.exit_code == 0)
    expect posts_since(since) == [batch_json(["cat@example.com"])]
    expect is_suppressed("ann@example.com") and not is_suppressed("eve@example.com")
  })
}

test "two syncs at once submit a batch once, with the copies of the one that reports it" {
  with_services(() => {
    enqueue("1.json", ["cat@example.com"])
    copies: List<Text> = ["archive@team.example", "test@team.example"]
    since = checkpoint()
    runs =
      simulate(only: [], () => tasks.map_index(2, i => run_command("sync --copy-to {copies[i]}")))

    first = if runs[0].stdout == "" { 1 } else { 0 }
    expect runs[first] == CommandResult { stdout: "1.json: 1 submitted, 0 suppressed, 1 copied\n" }
    expect runs[1 - first] == CommandResult {}
    expect posts_since(since) == [batch_json(["cat@example.com", copies[first]])]
  })
}
