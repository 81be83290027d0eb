// Adding addresses to each batch with --copy-to.
import server/scenarios { CommandResult, Peers, checkpoint, read_file, run_command }
import ../main
import ./helpers { lift_command, lines }
import ./servers {
  Answer, World, batch_json, enqueue, expect_sync, held_line, is_queued, report, with_services,
}

with scenarios, Peers = World {}

const copy_to_archive = "--copy-to archive@team.example"

// ## The option

test "--copy-to needs plain addresses, which is checked before the settings, and is only for sync" {
  scenarios.run(main.main, autostart: false, () => {
    enqueue("news.json", ["bob@example.com"])
    (command, named) = each(
      ("sync --copy-to 'Archive <archive@team.example>'", "--copy-to"),
      ("sync {copy_to_archive} --copy-to test@team.example,ops@team.example", "--copy-to"),
      ("sync {copy_to_archive} --copy-to test@Team.Example", "PROVIDER_URL"),
      ("why bob@example.com {copy_to_archive}", "--copy-to"),
      ("{lift_command("bob@example.com")} {copy_to_archive}", "--copy-to"),
      ("import in.csv {copy_to_archive}", "--copy-to"),
      ("export {copy_to_archive}", "--copy-to"),
    )
    run = run_command(command)
    expect run.exit_code == 2 and run.stdout == "" and run.stderr.contains(named)
  })
}

test "a bad copy calls nobody and changes nothing" {
  with_services(() => {
    enqueue("1.json", ["bob@example.com"])
    bad = each("", "archive", "archive@team.example.", " archive@team.example")
    since = checkpoint()
    run = run_command("sync {copy_to_archive} --copy-to '{bad}'")
    expect run.exit_code == 2 and run.stdout == "" and run.stderr.contains("--copy-to")
    expect since.outgoing_calls("").is_empty()
    expect is_queued("1.json") and read_file("data/suppressions.json") is none
  })
}

// ## Who gets a copy

test "copies go in each batch's own call, for one run, and aren't part of its file" {
  with_services(() => {
    report("provider", "complaint", "ann@example.com")
    everyone: List<Text> = ["ann@example.com", "bob@example.com", "cat@example.com"]
    enqueue("1.json", everyone)
    enqueue("2.json", ["cat@example.com"])

    copies: List<Text> = ["test@team.example", "Archive@team.example"]
    expect_sync(
      [
        "1.json: 2 submitted, 1 suppressed, 2 copied",
        "2.json: 1 submitted, 0 suppressed, 2 copied",
      ],
      posts: [batch_json(everyone[1..] + copies), batch_json(everyone[2..] + copies)],
      options: "--copy-to test@Team.Example --copy-to Archive@team.example",
    )
    expect read_file("data/sent/1.json") == batch_json(everyone)
    expect read_file("data/sent/2.json") == batch_json(["cat@example.com"])

    enqueue("3.json", ["bob@example.com"])
    expect_sync(["3.json: 1 submitted, 0 suppressed"], posts: [batch_json(["bob@example.com"])])
  })
}

test "a copy is never the only reason for a call" {
  with_services(() => {
    report("provider", "complaint", "ann@example.com")
    enqueue("1.json", ["ann@example.com"])
    expect_sync(
      ["1.json: 0 submitted, 1 suppressed, 0 copied"],
      posts: [],
      options: copy_to_archive,
    )
    expect read_file("data/sent/1.json") == batch_json(["ann@example.com"])
    expect not is_queued("1.json")
  })
}

test "a copy that's suppressed or is in the call already is left out, and isn't counted" {
  with_services(() => {
    report("provider", "complaint", "ann@example.com")
    enqueue("1.json", ["bob@example.com", "cat@example.com"])
    options = "--copy-to ann@EXAMPLE.com --copy-to bob@Example.com --copy-to archive@Team.Example"
    stdout = "1.json: 2 submitted, 0 suppressed, 1 copied\n"
    expect run_command("sync {options} {copy_to_archive}") == CommandResult { stdout }
    expect Peers.sent["1.json"] == ["bob@example.com", "cat@example.com", "archive@team.example"]
  })
}

test "a copy that bounces from one batch is kept out of the next" {
  with_services(() => {
    for name in ["1.json", "2.json"] { enqueue(name, ["cat@example.com"]) }
    expect run_command("sync --copy-to gone@example.com").stdout == lines([
      "1.json: 1 submitted, 0 suppressed, 1 copied",
      "2.json: 1 submitted, 0 suppressed, 0 copied",
    ])
    expect Peers.sent["2.json"] == ["cat@example.com"]
  })
}

// ## Held batches and retries

test "an unconfirmed batch is retried with other copies under the same key" {
  with_services(() => {
    enqueue("1.json", ["bob@example.com"])
    answer = each(Answer.failed_early, Answer.failed_late)
    Peers.answers = List.filled(4, answer)
    expect run_command("sync").exit_code == 1 and is_queued("1.json")

    both: List<Text> = ["bob@example.com", "archive@team.example"]
    expect_sync(
      ["1.json: 1 submitted, 0 suppressed, 1 copied"],
      posts: [batch_json(both)],
      options: copy_to_archive,
    )

    // If the earlier try got through, the provider doesn't send the copy.
    expect Peers.sent.keys() == ["1.json"]
    expect Peers.sent["1.json"] == if answer.does_send { both[..1] } else { both[..] }
  })
}

test "a batch that's held with a copy, even because of it, can be retried with none" {
  with_services(() => {
    enqueue("1.json", ["bob@example.com"])
    copied = each("archive@team.example", "refused@example.com")
    Peers.answers = List.filled(4, Answer.failed_early)
    expect run_command("sync --copy-to {copied}").exit_code == 1

    Peers.answers = []
    expect run_command("sync") == CommandResult { stdout: "1.json: 1 submitted, 0 suppressed\n" }
    expect Peers.sent["1.json"] == ["bob@example.com"]
  })
}

test "copies don't change the line of a batch that's held, or was already sent" {
  with_services(() => {
    enqueue("1.json", ["cat@example.com"])
    expect run_command("sync").exit_code == 0
    enqueue("1.json", ["cat@example.com"])
    enqueue("2.json", ["refused@example.com"])
    expect run_command("sync {copy_to_archive}") == CommandResult {
      exit_code: 1,
      stdout: "1.json: already sent\n",
      stderr: held_line("2.json", "the provider didn't confirm it: the peer refused it: 422"),
    }
  })
}
