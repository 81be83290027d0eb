// When a batch's name is taken, and the records in tried/ that say so.
import server/scenarios {
  Behavior, CommandResult, Peers, power_loss, read_file, remove_file, run_command,
  set_peer_behavior, wait, write_file,
}
import ./helpers { AnnOrBob }
import ./servers {
  Answer, World, batch_json, enqueue, expect_held, held_line, is_queued, name_was_tried,
  name_was_used, start_sync_until_call, sync_during, sync_posts, with_services,
}

with scenarios, Peers = World {}

// ## Taking a name

test "a batch with the name of an earlier one is held" {
  with_services(() => {
    enqueue("weekly.json", ["cat@example.com"])
    expect run_command("sync").exit_code == 0

    enqueue("weekly.json", ["dan@example.com"])
    expect_held("weekly.json", name_was_used)
  })
}

test "a batch that may have been sent keeps its name, even once sent/ is cleared" {
  with_services(() => {
    enqueue("jan.json", ["ann@example.com"])
    Peers.answers = List.filled(4, Answer.failed_late)
    expect run_command("sync").exit_code == 1

    enqueue("jan.json", ["ann@example.com", "bob@example.com"])
    enqueue("later.json", ["cat@example.com"])
    stdout = "later.json: 1 submitted, 0 suppressed\n"
    held = CommandResult { exit_code: 1, stdout, stderr: held_line("jan.json", name_was_tried) }
    expect sync_posts() == (held, [batch_json(["cat@example.com"])])

    enqueue("jan.json", ["ann@example.com"])
    expect run_command("sync") == CommandResult { stdout: "jan.json: 1 submitted, 0 suppressed\n" }

    for name in ["jan.json", "later.json"] { remove_file("data/sent/{name}") }
    enqueue("jan.json", ["ann@example.com"])
    expect_held("jan.json", name_was_used)
  })
}

test "a batch that was only refused can be corrected under its name" {
  with_services(() => {
    enqueue("jan.json", ["ann@example.com"])
    Peers.answers = [:invalid]
    expect run_command("sync").exit_code == 1

    enqueue("jan.json", ["ann@example.com", "bob@example.com"])
    expect run_command("sync") == CommandResult { stdout: "jan.json: 2 submitted, 0 suppressed\n" }
    expect Peers.sent["jan.json"] == ["ann@example.com", "bob@example.com"]
  })
}

test "a malformed version, or one with nobody left to mail, doesn't take over a name either" {
  with_services(() => {
    enqueue("jan.json", ["ann@example.com"])
    Peers.answers = [:cut_off, :invalid]
    expect run_command("sync").exit_code == 1

    write_file("data/queue/jan.json", each("\{", batch_json([])))
    expect_held("jan.json", name_was_tried)
  })
}

test "a batch that needed no call leaves its name free once sent/ is cleared" {
  with_services(() => {
    enqueue("jan.json", [])
    expect run_command("sync").exit_code == 0

    remove_file("data/sent/jan.json")
    enqueue("jan.json", ["ann@example.com"])
    expect run_command("sync") == CommandResult { stdout: "jan.json: 1 submitted, 0 suppressed\n" }
  })
}

test "no mix of refusals and unclear answers frees a name, and refusals alone always do" {
  with_services(() => {
    enqueue("jan.json", ["ann@example.com"])
    first = each(Answer.all.filter(answer => answer is not :accepted))
    Peers.answers = [:too_many, first, :invalid]
    expect run_command("sync").exit_code == 1

    Peers.answers = [:invalid]
    expect run_command("sync").exit_code == 1

    enqueue("jan.json", ["bob@example.com"])
    expect sync_posts().1.size == if 400 <= first.status <= 499 { 1 } else { 0 }
  })
}

test "whatever fails, a batch that the provider would drop isn't reported as submitted" {
  with_services(() => {
    enqueue("jan.json", ["ann@example.com"])
    _ = simulate(() => run_command("sync"))
    power_loss()
    wait(1m)  // The provider may act on a call late.
    has_left_queue = not is_queued("jan.json")
    if read_file("data/sent/jan.json") is not none { remove_file("data/sent/jan.json") }

    // The file is corrected, or else its name is used again for a new batch that's just the same.
    recipient = if has_left_queue { "ann@example.com" } else { "bob@example.com" }
    is_name_used = Peers.sent.has("jan.json")
    enqueue("jan.json", [recipient])
    (run, posts) = sync_posts()
    expect not is_name_used or (run.exit_code == 1 and run.stdout == "" and posts.is_empty())
  })
}

// ## Damaged records

test "a damaged record holds its own batch and no other, whether or not that's in sent/ too" {
  with_services(() => {
    if each(true, false) { enqueue("1.json", ["bob@example.com"]) }
    expect run_command("sync").exit_code == 0

    enqueue("1.json", ["bob@example.com"])
    enqueue("2.json", ["cat@example.com"])
    (record, fault) = each(("", "must be JSON, but is empty"), ("\{\}", `"sha256": is needed`))
    write_file("data/tried/1.json", record)
    (run, posts) = sync_posts()
    expect run == CommandResult {
      exit_code: 1,
      stdout: "2.json: 1 submitted, 0 suppressed\n",
      stderr: held_line("1.json", "a file in tried/ is damaged: {fault}"),
    }

    expect posts == [batch_json(["cat@example.com"])] and Peers.sent.has("2.json")
    expect is_queued("1.json")
  })
}

type Damage = emptied | other_shape | made_a_folder

fn damage(path: Str, how: Damage) {
  if read_file(path) is not none { remove_file(path) }
  match how {
    :emptied => write_file(path, "")
    :other_shape => write_file(path, "\{\}")
    :made_a_folder => write_file("{path}/inside", "")
  }
}

test "whichever of a batch's files is damaged, it's held by name and the next goes out" {
  with_services(() => {
    expect run_command("sync").exit_code == 0
    enqueue("1.json", ["bob@example.com"])
    Peers.answers = List.filled(4, each(Answer.accepted, Answer.failed_early))
    if each(true, false) { _ = run_command("sync") }

    Peers.answers = []
    for name in ["1.json", "2.json"] { enqueue(name, ["bob@example.com"]) }
    damage("data/{each("queue", "sent", "tried")}/1.json", each(Damage.all))
    (run, posts) = sync_posts()
    expect run.exit_code == 1 and run.stderr.starts_with("syncer: 1.json stays in the queue")
    expect run.stdout == "2.json: 1 submitted, 0 suppressed\n" and posts.size == 1
  })
}

test "a record that's damaged during its batch's call doesn't stop the next" {
  with_services(() => {
    for name in ["1.json", "2.json"] { enqueue(name, ["bob@example.com"]) }
    run = sync_during(() => write_file("data/tried/1.json", ""))
    expect run.exit_code == 1 and run.stderr.starts_with("syncer: 1.json stays in the queue")
    expect Peers.sent.keys() == ["1.json", "2.json"]
  })
}

// ## A model of one name

type Answers = List<Answer> where it.size <= 4
type Mishap = no_mishap | killed_during_call | power_cut_after | list_rebuilt
data Attempt { recipient: AnnOrBob, answers: Answers, mishap: Mishap }
type Attempts = List<Attempt> where it.size <= 5

fn rebuild_list() {
  remove_file("data/suppressions.json")
  if is_queued("jan.json") { remove_file("data/queue/jan.json") }
  expect run_command("sync --rebuild") == CommandResult {}
}

fn kill_sync_during_call() {
  start_sync_until_call().signal(:kill)
  wait(20s)
  set_peer_behavior("provider", Behavior { path: "/batches" })
}

test "whatever the provider answers, a name is free until something may have gone out under it" (
  attempts: Attempts,
) {
  with_services(() => {
    var owner: AnnOrBob? = none, is_confirmed = false
    for Attempt { recipient, answers, mishap } in attempts {
      enqueue("jan.json", [recipient.address()])
      Peers.answers = answers
      if is_confirmed or (owner else recipient) != recipient {
        (run, posts) = sync_posts()
        expect run.exit_code == 1 and run.stdout == "" and posts.is_empty()
        expect owner == recipient or run.stderr == held_line("jan.json", name_was_tried)
      } else if mishap is :killed_during_call {
        kill_sync_during_call()
        owner = recipient
      } else {
        (run, posts) = sync_posts()
        given = (answers + [Answer.accepted])[..posts.size]
        if not given.all(answer => 400 <= answer.status <= 499) { owner = recipient }
        is_confirmed = given.has(:accepted)
        expect not posts.is_empty() and run.exit_code == if is_confirmed { 0 } else { 1 }

        // What's reported as submitted is what went out.
        expect run.stdout == "" or Peers.sent["jan.json"] == [recipient.address()]
      }

      if read_file("data/sent/jan.json") is not none { remove_file("data/sent/jan.json") }
      if mishap is :power_cut_after { power_loss() }
      if mishap is :list_rebuilt { rebuild_list() }
    }
  })
}
