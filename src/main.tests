// These tests run the real main on a simulated machine. Each begins on 2027-03-01 at 09:00 UTC.
import codec
import file_details
import io
import json
import sha256
import tasks
import server/scenarios {
  Behavior, CommandResult, Peers, checkpoint, peer_address, power_loss, read_file, remove_file,
  run_command, set_disk_fault, set_peer, set_peer_behavior, wait, write_file,
}
import ./scenes/helpers {
  AnnOrBob, Person, lift_command, may_be_behind, write_complainers, write_sheet,
}
import ./scenes/servers {
  Answer, World, batch_json, enqueue, expect_held, expect_sync, held_line, is_queued, is_suppressed,
  name_was_tried, name_was_used, posts_since, report, start_sync_until_call, sync_during,
  sync_posts, with_services,
}

with scenarios, Peers = World {}

// ## Sending

test "a batch with the name of an earlier one is held" {
  with_services(() => {
    enqueue("weekly.json", ["cat@example.com"])
    expect run_command("sync").exit_code == 0

    enqueue("weekly.json", ["dan@example.com"])
    expect_held("weekly.json", name_was_used)
  })
}

test "a batch that's in both folders isn't submitted again" {
  with_services(() => {
    enqueue("1.json", ["cat@example.com"])
    Peers.answers = List.filled(4, each(Answer.accepted, Answer.failed_late))
    _ = run_command("sync")

    // A run that dies during the move may or may not have closed the name.
    enqueue("1.json", ["cat@example.com"])
    write_file("data/sent/1.json", batch_json(["cat@example.com"]))
    expect_sync(["1.json: already sent"], posts: [])
    expect not is_queued("1.json")
  })
}

// ## A batch's name

test "a batch that may have been sent keeps its name, even once sent/ is cleared" {
  with_services(() => {
    enqueue("jan.json", ["ann@example.com"])
    Peers.answers = List.filled(4, Answer.failed_late)
    expect run_command("sync").exit_code == 1

    enqueue("jan.json", ["ann@example.com", "bob@example.com"])
    enqueue("later.json", ["cat@example.com"])
    stdout = "later.json: 1 submitted, 0 suppressed\n"
    held = CommandResult { exit_code: 1, stdout, stderr: held_line("jan.json", name_was_tried) }
    expect sync_posts() == (held, [batch_json(["cat@example.com"])])

    enqueue("jan.json", ["ann@example.com"])
    expect run_command("sync") == CommandResult { stdout: "jan.json: 1 submitted, 0 suppressed\n" }

    for name in ["jan.json", "later.json"] { remove_file("data/sent/{name}") }
    enqueue("jan.json", ["ann@example.com"])
    expect_held("jan.json", name_was_used)
  })
}

test "a batch that was only refused can be corrected under its name" {
  with_services(() => {
    enqueue("jan.json", ["ann@example.com"])
    Peers.answers = [:invalid]
    expect run_command("sync").exit_code == 1

    enqueue("jan.json", ["ann@example.com", "bob@example.com"])
    expect run_command("sync") == CommandResult { stdout: "jan.json: 2 submitted, 0 suppressed\n" }
    expect Peers.sent["jan.json"] == ["ann@example.com", "bob@example.com"]
  })
}

test "a malformed version, or one with nobody left to mail, doesn't take over a name either" {
  with_services(() => {
    enqueue("jan.json", ["ann@example.com"])
    Peers.answers = [:cut_off, :invalid]
    expect run_command("sync").exit_code == 1

    write_file("data/queue/jan.json", each("\{", batch_json([])))
    expect_held("jan.json", name_was_tried)
  })
}

test "a batch that needed no call leaves its name free once sent/ is cleared" {
  with_services(() => {
    enqueue("jan.json", [])
    expect run_command("sync").exit_code == 0

    remove_file("data/sent/jan.json")
    enqueue("jan.json", ["ann@example.com"])
    expect run_command("sync") == CommandResult { stdout: "jan.json: 1 submitted, 0 suppressed\n" }
  })
}

test "a damaged record holds its own batch and no other, whether or not that's in sent/ too" {
  with_services(() => {
    if each(true, false) { enqueue("1.json", ["bob@example.com"]) }
    expect run_command("sync").exit_code == 0

    enqueue("1.json", ["bob@example.com"])
    enqueue("2.json", ["cat@example.com"])
    (record, fault) = each(("", "must be JSON, but is empty"), ("\{\}", `"sha256": is needed`))
    write_file("data/tried/1.json", record)
    (run, posts) = sync_posts()
    expect run == CommandResult {
      exit_code: 1,
      stdout: "2.json: 1 submitted, 0 suppressed\n",
      stderr: held_line("1.json", "a file in tried/ is damaged: {fault}"),
    }

    expect posts == [batch_json(["cat@example.com"])] and Peers.sent.has("2.json")
    expect is_queued("1.json")
  })
}

type Damage = emptied | other_shape | made_a_folder

fn damage(path: Str, how: Damage) {
  if read_file(path) is not none { remove_file(path) }
  match how {
    :emptied => write_file(path, "")
    :other_shape => write_file(path, "\{\}")
    :made_a_folder => write_file("{path}/inside", "")
  }
}

test "whichever of a batch's files is damaged, it's held by name and the next goes out" {
  with_services(() => {
    expect run_command("sync").exit_code == 0
    enqueue("1.json", ["bob@example.com"])
    Peers.answers = List.filled(4, each(Answer.accepted, Answer.failed_early))
    if each(true, false) { _ = run_command("sync") }

    Peers.answers = []
    for name in ["1.json", "2.json"] { enqueue(name, ["bob@example.com"]) }
    damage("data/{each("queue", "sent", "tried")}/1.json", each(Damage.all))
    (run, posts) = sync_posts()
    expect run.exit_code == 1 and run.stderr.starts_with("syncer: 1.json stays in the queue")
    expect run.stdout == "2.json: 1 submitted, 0 suppressed\n" and posts.size == 1
  })
}

test "a record that's damaged during its batch's call doesn't stop the next" {
  with_services(() => {
    for name in ["1.json", "2.json"] { enqueue(name, ["bob@example.com"]) }
    run = sync_during(() => write_file("data/tried/1.json", ""))
    expect run.exit_code == 1 and run.stderr.starts_with("syncer: 1.json stays in the queue")
    expect Peers.sent.keys() == ["1.json", "2.json"]
  })
}

type Answers = List<Answer> where it.size <= 4
type Mishap = no_mishap | killed_during_call | power_cut_after | list_rebuilt
data Attempt { recipient: AnnOrBob, answers: Answers, mishap: Mishap }
type Attempts = List<Attempt> where it.size <= 5

test "whatever the provider answers, a name is free until something may have gone out under it" (
  attempts: Attempts,
) {
  with_services(() => {
    var owner: AnnOrBob? = none, is_confirmed = false
    for Attempt { recipient, answers, mishap } in attempts {
      enqueue("jan.json", [recipient.address()])
      Peers.answers = answers
      if is_confirmed or (owner else recipient) != recipient {
        (run, posts) = sync_posts()
        expect run.exit_code == 1 and run.stdout == "" and posts.is_empty()
        expect owner == recipient or run.stderr == held_line("jan.json", name_was_tried)
      } else if mishap is :killed_during_call {
        kill_sync_during_call()
        owner = recipient
      } else {
        (run, posts) = sync_posts()
        given = (answers + [Answer.accepted])[..posts.size]
        if not given.all(answer => 400 <= answer.status <= 499) { owner = recipient }
        is_confirmed = given.has(:accepted)
        expect not posts.is_empty() and run.exit_code == if is_confirmed { 0 } else { 1 }

        // What's reported as submitted is what went out.
        expect run.stdout == "" or Peers.sent["jan.json"] == [recipient.address()]
      }

      if read_file("data/sent/jan.json") is not none { remove_file("data/sent/jan.json") }
      if mishap is :power_cut_after { power_loss() }
      if mishap is :list_rebuilt { rebuild_list() }
    }
  })
}

fn rebuild_list() {
  remove_file("data/suppressions.json")
  if is_queued("jan.json") { remove_file("data/queue/jan.json") }
  expect run_command("sync --rebuild") == CommandResult {}
}

fn kill_sync_during_call() {
  start_sync_until_call().signal(:kill)
  wait(20s)
  set_peer_behavior("provider", Behavior { path: "/batches" })
}

test "no mix of refusals and unclear answers frees a name, and refusals alone always do" {
  with_services(() => {
    enqueue("jan.json", ["ann@example.com"])
    first = each(Answer.all.filter(answer => answer is not :accepted))
    Peers.answers = [:too_many, first, :invalid]
    expect run_command("sync").exit_code == 1

    Peers.answers = [:invalid]
    expect run_command("sync").exit_code == 1

    enqueue("jan.json", ["bob@example.com"])
    expect sync_posts().1.size == if 400 <= first.status <= 499 { 1 } else { 0 }
  })
}

test "whatever fails, a batch that the provider would drop isn't reported as submitted" {
  with_services(() => {
    enqueue("jan.json", ["ann@example.com"])
    _ = simulate(() => run_command("sync"))
    power_loss()
    wait(1m)  // The provider may act on a call late.
    has_left_queue = not is_queued("jan.json")
    if read_file("data/sent/jan.json") is not none { remove_file("data/sent/jan.json") }

    // The file is corrected, or else its name is used again for a new batch that's just the same.
    recipient = if has_left_queue { "ann@example.com" } else { "bob@example.com" }
    is_name_used = Peers.sent.has("jan.json")
    enqueue("jan.json", [recipient])
    (run, posts) = sync_posts()
    expect not is_name_used or (run.exit_code == 1 and run.stdout == "" and posts.is_empty())
  })
}

// ## A batch that's in sent/ too

const cannot_tell = "it matches the file in sent/, but tried/ has no record of whether it went out"

test "a batch that needed no call is held if it's queued again once someone in it may get mail" {
  with_services(() => {
    report("preferences", "unsubscribe", "bob@example.com")
    for _ in 0..2 {
      enqueue("welcome.json", ["bob@example.com"])
      expect_sync(["welcome.json: 0 submitted, 1 suppressed"], posts: [])
      expect not is_queued("welcome.json")
    }

    expect run_command(lift_command("bob@example.com")).exit_code == 0
    enqueue("welcome.json", ["bob@example.com"])
    expect_held("welcome.json", cannot_tell)

    io.rename("data/queue/welcome.json", "data/queue/welcome-2.json")
    expect run_command("sync").exit_code == 0
    expect Peers.sent.keys() == ["welcome-2.json"]
    expect Peers.sent["welcome-2.json"] == ["bob@example.com"]
  })
}

// Changes a file under all its names, as `>` does.
fn overwrite(path: Path, contents: Str) {
  file = io.open_to_write(path)
  file.resize(0)
  file.add(contents)
}

test "sent/ keeps what was sent when a linked draft is overwritten, and the new batch is held" {
  with_services(() => {
    io.make_folders("data/queue")
    write_file("draft.json", batch_json(["bob@example.com"]))
    file_details.make_hard_link("draft.json", "data/queue/news.json")
    expect run_command("sync") == CommandResult { stdout: "news.json: 1 submitted, 0 suppressed\n" }

    overwrite("draft.json", batch_json(["cat@example.com"]))
    file_details.make_hard_link("draft.json", "data/queue/news.json")
    expect_held("news.json", name_was_used)
    expect read_file("data/sent/news.json") == batch_json(["bob@example.com"])
  })
}

test "a copy of a file in sent/ is dropped only if that file is as it was sent" {
  with_services(() => {
    enqueue("news.json", ["bob@example.com"])
    expect run_command("sync").exit_code == 0

    io.copy_file("data/sent/news.json", "data/queue/news.json")
    expect_sync(["news.json: already sent"], posts: [])

    write_file("data/sent/news.json", batch_json(["bob@example.com", "cat@example.com"]))
    io.copy_file("data/sent/news.json", "data/queue/news.json")
    expect_held("news.json", name_was_tried)
  })
}

type Listing = has_recipient | all_suppressed | malformed
type InSent = nothing | same_bytes | other_bytes
type InTried = nothing | open | closed | other_hash | damaged
type Ending = submitted | nobody_left | already_sent | held(why: Str)

const record_is_damaged = "a file in tried/ is damaged: must be JSON, but is empty"

table ending_of(in_sent: InSent, in_tried: InTried, listing: Listing) -> Ending {
  :other_bytes | _                | _               => :held(name_was_used)
  _            | :damaged         | _               => :held(record_is_damaged)
  _            | :other_hash      | _               => :held(name_was_tried)
  :same_bytes  | :open or :closed | _               => :already_sent
  _            | :nothing         | :malformed      => :held("must be JSON, but is empty")
  _            | _                | :malformed      => :held(name_was_tried)
  _            | :closed          | _               => :held(name_was_used)
  _            | _                | :all_suppressed => :nobody_left
  :same_bytes  | _                | :has_recipient  => :held(cannot_tell)
  :nothing     | _                | :has_recipient  => :submitted
}

fn record_json(contents: Str, is_closed: Bool) -> Text {
  hash = codec.hex(sha256.sha256(contents))
  json.object().put("sha256", hash).put("is_closed", is_closed).finish()
}

test "what becomes of a batch, for everything that sent/ and tried/ may have under its name" {
  with_services(() => {
    write_complainers(["ann@example.com"])
    (in_sent, in_tried, listing) = (each(InSent.all), each(InTried.all), each(Listing.all))
    contents = match listing {
      :has_recipient => batch_json(["bob@example.com"])
      :all_suppressed => batch_json(["ann@example.com"])
      :malformed => ""
    }

    sent: Text? = match in_sent {
      :nothing => none
      :same_bytes => contents
      :other_bytes => "other"
    }

    record: Text? = match in_tried {
      :nothing => none
      :open => record_json(contents, is_closed: false)
      :closed => record_json(contents, is_closed: true)
      :other_hash => record_json("other", is_closed: each(false, true))
      :damaged => ""
    }

    write_file("data/queue/1.json", contents)
    if sent is some(text) { write_file("data/sent/1.json", text) }
    if record is some(text) { write_file("data/tried/1.json", text) }

    ending = ending_of(in_sent, in_tried, listing)
    match ending {
      :submitted => expect_sync(["1.json: 1 submitted, 0 suppressed"], posts: [contents])
      :nobody_left => expect_sync(["1.json: 0 submitted, 1 suppressed"], posts: [])
      :already_sent => expect_sync(["1.json: already sent"], posts: [])
      :held(why) => expect_held("1.json", why)
    }

    files = (read_file("data/sent/1.json"), read_file("data/tried/1.json"))
    if ending is :held(_) {
      expect files == (sent, record)
    } else {
      was_tried = ending is :submitted or record is not none
      expect not is_queued("1.json") and files.0 == contents
      expect files.1 == if was_tried { record_json(contents, is_closed: true) } else { none }
    }
  })
}

type Queuing = written | hard_link | symbolic_link
type Meddling = left_alone | sent_cleared | sent_edited(AnnOrBob) | record_lost
data Round { meddling: Meddling, recipient: AnnOrBob, queuing: Queuing, is_suppressed: Bool }
type Rounds = List<Round> where it.size <= 5

fn batch_for(person: Person) -> Text { batch_json([person.address()]) }

fn queue_from_draft(person: Person, queuing: Queuing) {
  overwrite("data/queue/draft", batch_for(person))
  io.remove("data/queue/news.json")
  match queuing {
    :written => write_file("data/queue/news.json", batch_for(person))
    :hard_link => file_details.make_hard_link("data/queue/draft", "data/queue/news.json")
    :symbolic_link => file_details.make_symlink("draft", "data/queue/news.json")
  }
}

test "however a batch is queued, it leaves only if it went out or has nobody to go to" (
  rounds: Rounds,
) {
  with_services(() => {
    expect run_command("sync").exit_code == 0
    var posted: AnnOrBob? = none, in_sent: AnnOrBob? = none
    for Round { meddling, recipient, queuing, is_suppressed } in rounds {
      match meddling {
        :left_alone => {}
        :sent_cleared => {
          io.remove("data/sent/news.json")
          in_sent = none
        }
        :sent_edited(person) => {
          write_file("data/sent/news.json", batch_for(person))
          in_sent = person
        }
        :record_lost => {
          io.remove("data/tried/news.json")
          posted = none
        }
      }

      write_complainers(if is_suppressed { [recipient.address()] } else { [] })
      queue_from_draft(recipient, queuing)
      (run, posts) = sync_posts()

      if in_sent == recipient and posted == recipient {
        expect run == CommandResult { stdout: "news.json: already sent\n" } and posts.is_empty()
      } else if posted is none and is_suppressed and (in_sent else recipient) == recipient {
        expect run == CommandResult { stdout: "news.json: 0 submitted, 1 suppressed\n" }
        expect posts.is_empty()
        in_sent = recipient
      } else if posted is none and in_sent is none {
        expect run.exit_code == 0 and posts == [batch_for(recipient)]
        (posted, in_sent) = (recipient, recipient)
      } else {
        expect run.exit_code == 1 and run.stderr.contains("news.json") and posts.is_empty()
      }

      expect is_queued("news.json") == (run.exit_code == 1)
      overwrite("data/queue/draft", "the next batch")
      expect read_file("data/sent/news.json") == in_sent.map(person => batch_for(person))
    }
  })
}

// ## Crashes, lost replies and races

// Ann has complained, Bob has unsubscribed, and the first batch will bounce from gone@example.com.
fn with_two_batches(scene: fn()) {
  with_services(() => {
    report("provider", "complaint", "ann@example.com")
    report("preferences", "unsubscribe", "bob@example.com")
    enqueue("1.json", ["ann@example.com", "cat@example.com", "gone@example.com"])
    enqueue("2.json", ["bob@example.com", "dan@example.com"])
    scene()
  })
}

fn expect_both_sent_without_ann_or_bob() {
  expect Peers.sent == Map.of_pairs<Text, List<Text>>([
    ("1.json", ["cat@example.com", "gone@example.com"]),
    ("2.json", ["dan@example.com"]),
  ])
  expect not is_queued("1.json") and not is_queued("2.json")
}

test "whatever fails, nothing goes out before the list is saved, and the next run finishes" {
  with_two_batches(() => {
    _ = simulate(() => run_command("sync"))
    power_loss()
    if not Peers.sent.is_empty() {
      expect is_suppressed("ann@example.com") and is_suppressed("bob@example.com")
    }

    expect run_command("sync").exit_code == 0
    expect_both_sent_without_ann_or_bob()
  })
}

test "nothing is submitted if the list can't be saved" {
  with_two_batches(() => {
    // The folders exist, so the save is the first write.
    for folder in ["sent", "tried"] { write_file("data/{folder}/notes", "") }
    set_disk_fault(:full)
    run = run_command("sync")
    expect run.exit_code == 2 and run.stderr.contains("suppressions.json")
    expect Peers.sent.is_empty()
  })
}

test "two syncs and a lift at once submit each batch once, and lose no change" {
  with_services(() => {
    report("preferences", "unsubscribe", "eve@example.com")
    expect run_command("sync").exit_code == 0

    report("provider", "complaint", "ann@example.com")
    enqueue("1.json", ["ann@example.com", "cat@example.com"])
    since = checkpoint()
    commands: List<Text> = ["sync", lift_command("eve@example.com"), "sync"]
    runs = simulate(only: [], () => tasks.map_index(3, i => run_command(commands[i])))

    expect runs.all(run => run.exit_code == 0)
    expect posts_since(since) == [batch_json(["cat@example.com"])]
    expect is_suppressed("ann@example.com") and not is_suppressed("eve@example.com")
  })
}

test "two syncs at once submit a batch once, with the copies of the one that reports it" {
  with_services(() => {
    enqueue("1.json", ["cat@example.com"])
    copies: List<Text> = ["archive@team.example", "test@team.example"]
    since = checkpoint()
    runs =
      simulate(only: [], () => tasks.map_index(2, i => run_command("sync --copy-to {copies[i]}")))

    first = if runs[0].stdout == "" { 1 } else { 0 }
    expect runs[first] == CommandResult { stdout: "1.json: 1 submitted, 0 suppressed, 1 copied\n" }
    expect runs[1 - first] == CommandResult {}
    expect posts_since(since) == [batch_json(["cat@example.com", copies[first]])]
  })
}

test "whatever fails, a later run keeps the earlier runs' complaints and sign-ups" {
  with_services(() => {
    report("provider", "complaint", "ann@example.com")
    report("preferences", "unsubscribe", "cat@example.com")
    expect run_command("sync").exit_code == 0
      and run_command(lift_command("cat@example.com")).exit_code == 0

    report("preferences", "unsubscribe", "bob@example.com")
    enqueue("1.json", ["ann@example.com", "bob@example.com", "cat@example.com"])
    _ = simulate(() => run_command("sync"))
    power_loss()
    expect is_suppressed("ann@example.com") and not is_suppressed("cat@example.com")

    expect run_command("sync").exit_code == 0
    expect Peers.sent == Map.of_pairs<Text, List<Text>>([("1.json", ["cat@example.com"])])
  })
}

// ## A model of many runs

type People = List<AnnOrBob> where it.size <= 3
type Feed = provider | preferences
type Day = Int where 1 <= it <= 4  // With so few, ties are common.

type Action =
  | complain(Feed, AnnOrBob)
  | bounce_hard(Feed, AnnOrBob)
  | bounce_softly(Feed, AnnOrBob, Day)
  | leave(Feed, AnnOrBob, Day)
  | sign_up(AnnOrBob, Day)
  | leave_by_letter(AnnOrBob, Day)
  | sign_up_by_letter(AnnOrBob, Day)
  | restore_from_export
  | send_to_all
  | send(own: People, copies: People)
  | sync_while_down(Feed)
  | lose_power
  | mislay_list
  | move(Feed)

type Actions = List<Action> where it.size <= 12

// The rules as README.md words them. It knows nothing of runs, pages, cursors or the saved list.
fn may_get_mail(person: Person, past: [Action]) -> Bool {
  var soft_bounce_days = Set<Int>()
  for action in past {
    match action {
      :complain(_, who) | :bounce_hard(_, who) if who == person => return false
      :bounce_softly(_, who, day) if who == person => { soft_bounce_days.add(day) }
      :leave(_, who, day) | :leave_by_letter(who, day) if who == person => {
        has_returned = past.any(other => {
          other is :sign_up(back, at) | :sign_up_by_letter(back, at) and back == who and at > day
        })

        if not has_returned { return false }
      }
      else => {}
    }
  }

  soft_bounce_days.size < 3
}

// What `why`, `lift` and `import` should print on standard error.
fn warning_after(past: [Action]) -> Text {
  latest = past.last_where(
    action => action is :send_to_all
      | :send(_, _)
      | :move(_)
      | :sync_while_down(_)
      | :restore_from_export
  )
  if latest is some(:sync_while_down(_) | :restore_from_export) { may_be_behind } else { "" }
}

// A feed that has moved differs only in its URL's query, which is the easiest change to miss.
fn sync_after(past: [Action], options: Str = "") -> CommandResult {
  provider = "{peer_address("provider")}?site={past.count(action => action is :move(:provider))}"
  preferences =
    "{peer_address("preferences")}?site={past.count(action => action is :move(:preferences))}"
  run_command("PROVIDER_URL={provider} PREFERENCES_URL={preferences} sync {options}")
}

fn import_row(address_and_type: Str, day: Day, past: [Action]) {
  write_sheet("letter.csv", ["{address_and_type},2027-02-0{day}T00:00:00Z"])
  run = run_command("import letter.csv")
  expect run.exit_code == 0 and run.stderr == warning_after(past)
}

// Each of these who may get mail, once, in the order given.
fn reached(people: [Person], past: [Action]) -> List<Text> {
  var addresses = List<Text>()
  for person in people {
    if may_get_mail(person, past) { addresses.push_unique(person.address()) }
  }

  addresses
}

fn send(own: People, copies: People, past: [Action]) {
  name = "{past.size}.json"
  enqueue(name, own.map(person => "{person.name}@EXAMPLE.com"))
  run = sync_after(past, copies.map(person => "--copy-to {person.name}@Example.com").join(" "))

  submitted = reached(own, past).size
  recipients = if submitted == 0 { [] } else { reached(own + copies, past) }
  expect (Peers.sent.get(name) else []) == recipients

  // The first two numbers add up to the different people in the batch.
  suppressed = Set.of(own).size - submitted
  copied = if copies.is_empty() { "" } else { ", {recipients.size - submitted} copied" }
  stdout = "{name}: {submitted} submitted, {suppressed} suppressed{copied}\n"
  expect run == CommandResult { stdout }
}

fn perform(action: Action, past: [Action]) {
  match action {
    :complain(from, who) => report(from.name, "complaint", "{who.name}@Example.com")
    :bounce_hard(from, who) => report(from.name, "hard_bounce", "<{who.name}@example.com>")
    :bounce_softly(from, who, day) => report(from.name, "soft_bounce", who.address(), day)
    :leave(from, who, day) => report(from.name, "unsubscribe", "{who.name}@example.COM", day)
    :sign_up(who, day) => {
      run = run_command("lift {who.name}@example.com --at 2027-02-0{day}T00:00:00Z")
      expect run.stderr == warning_after(past)
    }
    :leave_by_letter(who, day) => import_row("<{who.name}@Example.com>,unsubscribe", day, past)
    :sign_up_by_letter(who, day) => import_row("{who.name}@Example.com,sign_up", day, past)
    :restore_from_export => {
      backup = run_command("export").stdout
      write_file("backup.csv", backup)
      remove_file("data/suppressions.json")
      expect run_command("import --new backup.csv").exit_code == 0
      expect run_command("export").stdout == backup
    }
    :send_to_all => send([:ann, :bob], [], past)
    :send(own, copies) => send(own, copies, past)
    :sync_while_down(down) => {
      set_peer(down.name, :status(401))
      expect sync_after(past).exit_code == 3
      set_peer(down.name, :ok)
    }
    :move(feed) => {
      // The old server is read for the last time, and the new one has none of its events.
      expect sync_after(past).exit_code == 0
      Peers.feeds[feed.name] = []
    }
    :lose_power => power_loss()
    :mislay_list => if past.has(:send_to_all) {
      list = read_file("data/suppressions.json") else panic("a sync has saved it")
      remove_file("data/suppressions.json")
      since = checkpoint()
      expect sync_after(past).exit_code == 2 and since.outgoing_calls("").is_empty()
      expect read_file("data/suppressions.json") is none
      write_file("data/suppressions.json", list)
    }
  }
}

test "each batch goes to just those whom a model allows" (drawn: Actions, is_mild: Bool) {
  // A complaint or a hard bounce hides everything else, so half of the runs have none.
  var actions =
    drawn.filter(action => not (is_mild and action is :complain(_, _) | :bounce_hard(_, _)))
  actions.push(:send_to_all)
  with_services(() => {
    expect sync_after([]).exit_code == 0
    for index, action in actions {
      perform(action, actions[..index])
      expect run_command("why ann@example.com").stderr == warning_after(actions[..index + 1])
    }
  })
}
