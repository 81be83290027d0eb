// Filtering the queued batches and submitting them.
import server/scenarios {
  Behavior, CommandResult, Peers, read_file, remove_file, run_command, set_peer_behavior,
  start_command, wait, write_file,
}
import ./helpers { Person }
import ./servers {
  World, batch_json, enqueue, expect_sync, held_line, is_queued, report, sync_during, sync_posts,
  with_services,
}

with scenarios, Peers = World {}

// ## Who gets a batch, and its line

test "sync submits each batch without its suppressed addresses, and moves it to sent/" {
  with_services(() => {
    report("provider", "complaint", "ann@Example.com")
    report("preferences", "unsubscribe", "bob@example.com")
    enqueue("1.json", ["ann@EXAMPLE.COM", "cat@Example.com", "bob@example.com", "cat@example.com"])
    enqueue("2.json", ["ann@example.com"])
    enqueue("3.json.part", ["dan@example.com"])

    expect_sync(["1.json: 1 submitted, 2 suppressed", "2.json: 0 submitted, 1 suppressed"], posts: [
      batch_json(["cat@example.com"]),
    ])
    expect read_file("data/sent/2.json") == batch_json(["ann@example.com"])
    expect run_command("sync") == CommandResult {} and is_queued("3.json.part")
  })
}

test "batches go out in the order of their names, and a hidden file isn't one" {
  with_services(() => {
    for name in ["b.json", ".c.json", "a.json", "10.json"] { enqueue(name, ["cat@example.com"]) }
    expect run_command("sync").exit_code == 0
    expect Peers.sent.keys() == ["10.json", "a.json", "b.json"] and is_queued(".c.json")
  })
}

test "a bounce from one batch is kept out of the next" {
  with_services(() => {
    for name in ["1.json", "2.json"] { enqueue(name, ["gone@example.com", "cat@example.com"]) }
    expect run_command("sync").exit_code == 0
    expect Peers.sent["1.json"].size == 2 and Peers.sent["2.json"] == ["cat@example.com"]
  })
}

test "a batch's line counts a recipient once, however often they're listed" {
  with_services(() => {
    report("provider", "complaint", "ann@example.com")
    enqueue("1.json", ["ann@example.com", "ann@Example.COM", "bob@example.com", "bob@example.com"])
    expect_sync(["1.json: 1 submitted, 1 suppressed"], posts: [batch_json(["bob@example.com"])])
  })
}

data Mention { person: Person, is_shouted: Bool }

fn Mention.spelling(self) -> Text {
  "{@person.name}@{if @is_shouted { "EXAMPLE.COM" } else { "example.com" }}"
}

test "each number in a batch's line counts different people" (
  listed: List<Mention>,
  copied: Mention,
  complainers: Set<Person>,
) {
  with_services(() => {
    for person in complainers { report("provider", "complaint", person.address()) }

    enqueue("1.json", listed.map(mention => mention.spelling()))
    run = run_command("sync --copy-to {copied.spelling()} --copy-to {copied.spelling()}")

    people = Set.of(listed.map(mention => mention.person))
    submitted = people.difference(complainers).size
    suppressed = people.intersection(complainers).size
    copies = (Peers.sent.get("1.json") else []).size - submitted
    stdout = "1.json: {submitted} submitted, {suppressed} suppressed, {copies} copied\n"
    expect run == CommandResult { stdout }
  })
}

// ## Refusals and retries

test "a batch that's malformed or refused stays queued, and the others go out" {
  with_services(() => {
    enqueue("1.json", ["cat@example.com", "Ann <ann@example.com>"])
    enqueue("2.json", ["refused@example.com"])
    enqueue("3.json", ["cat@example.com"])
    expect run_command("sync") == CommandResult {
      exit_code: 1,
      stdout: "3.json: 1 submitted, 0 suppressed\n",
      stderr: """
        syncer: 1.json stays in the queue: "recipients[1]": must be like ann@example.com
        syncer: 2.json stays in the queue: the provider didn't confirm it: the peer refused it: 422

        """,
    }

    expect Peers.sent.keys() == ["3.json"] and is_queued("1.json") and is_queued("2.json")
  })
}

test "a redirect or an error doesn't confirm a batch" {
  with_services(() => {
    enqueue("1.json", ["cat@example.com"])
    status: u16 = each(302, 307, 401, 409, 500)
    set_peer_behavior("provider", Behavior { path: "/batches", response: :status(status) })
    expect run_command("sync").exit_code == 1 and is_queued("1.json")
    expect read_file("data/sent/1.json") is none
  })
}

// Returns how many times a batch is posted to a provider that always refuses it like this.
fn count_tries(status: u16, headers: List<(Text, Text)> = []) -> Int {
  enqueue("1.json", ["cat@example.com"])
  set_peer_behavior("provider", Behavior { path: "/batches", response: :status(status), headers })
  (run, posts) = sync_posts()
  expect run.exit_code == 1 and is_queued("1.json")
  posts.size
}

test "a batch is tried four times" {
  with_services(() => { expect count_tries(each(429, 500, 502, 503, 504)) == 4 })
}

test "a batch isn't tried again more than three minutes after it was filtered" {
  with_services(() => {
    (seconds, tries) = each((170, 2), (181, 1))
    expect count_tries(429, [("retry-after", "{seconds}")]) == tries
  })
}

test "a batch whose replies are lost is filtered afresh, and sent once" {
  with_services(() => {
    enqueue("1.json", ["ann@example.com", "cat@example.com"])
    set_peer_behavior("provider", Behavior { path: "/batches", delay: 1m })
    expect run_command("sync").exit_code == 1 and is_queued("1.json")

    set_peer_behavior("provider", Behavior { path: "/batches" })
    report("provider", "complaint", "ann@example.com")
    expect_sync(["1.json: 1 submitted, 1 suppressed"], posts: [batch_json(["cat@example.com"])])
    expect Peers.sent.size == 1
  })
}

// ## Changing the queue during a run

test "a batch that replaces one that's being sent is held, and sent/ has the one that went out" {
  with_services(() => {
    enqueue("1.json", ["cat@example.com"])
    expect sync_during(() => enqueue("1.json", ["dan@example.com"])) == CommandResult {
      exit_code: 1,
      stdout: "1.json: 1 submitted, 0 suppressed\n",
      stderr: held_line("1.json", "it changed while the earlier version was sent"),
    }

    expect read_file("data/sent/1.json") == batch_json(["cat@example.com"])
    expect read_file("data/queue/1.json") == batch_json(["dan@example.com"])
  })
}

test "a batch that's removed while it's being sent is recorded, and doesn't stop the others" {
  with_services(() => {
    for name in ["1.json", "2.json"] { enqueue(name, ["cat@example.com"]) }
    summary = "1.json: 1 submitted, 0 suppressed\n2.json: 1 submitted, 0 suppressed\n"
    expect sync_during(() => remove_file("data/queue/1.json")) == CommandResult { stdout: summary }
    expect read_file("data/sent/1.json") == batch_json(["cat@example.com"])
  })
}

type Edit = replace | rewrite_unchanged | spoil | remove

test "however and whenever a batch is edited, sent/ has just what went out, and nothing is lost" {
  with_services(() => {
    names: [Str] = ["1.json", "2.json"]
    for name in names { enqueue(name, ["cat@example.com"]) }
    edited = names[each(0..2)]
    written: Text? = match each(Edit.all) {
      :replace => batch_json(["dan@example.com"])
      :rewrite_unchanged => batch_json(["cat@example.com"])
      :spoil => "\{"
      :remove => none
    }

    // The run makes four calls to the provider. The edit comes during any of them, or afterwards.
    set_peer_behavior("provider", Behavior { delay: 10s })
    process = start_command("sync")
    wait(5s + 10s * each(0..=4))
    path = "data/queue/{edited}"
    if written is some(text) { write_file(path, text) } else { remove_file(path) }
    expect process.wait_for_exit(1m) is some(0 | 1)

    for name in names {
      expect read_file("data/sent/{name}") == Peers.sent.get(name).map(sent => batch_json(sent))
      expect name == edited or Peers.sent.has(name)
    }

    expect written is none or written == (read_file(path) else read_file("data/sent/{edited}"))
  })
}
