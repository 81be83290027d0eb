// The fake provider and preference page, and the helpers that run a sync against them.
import io
import json
import server/scenarios {
  Behavior, CommandResult, FakeResponse, PeerRequest, Peers, checkpoint, peer_address, run_command,
  set_peer_behavior, start_command, wait_for, write_file,
}
import ../main
import ./helpers { lines }

with scenarios

// ## The servers

// How the provider may take one post of a batch. A status of 0 breaks the connection.
pub table Answer | status: Int | does_send: Bool | asks_to_wait: Bool {
  accepted       | 202         | true            | false
  invalid        | 400         | false           | false
  too_slow       | 408         | false           | false
  too_many       | 429         | false           | true
  failed_early   | 500         | false           | false
  failed_late    | 500         | true            | false
  busy_late      | 503         | true            | true
  redirected     | 303         | true            | false
  cut_off        | 0           | true            | false
}

pub shared type World {
  pub feeds: Map<Text, List<Text>> = Map(),  // each service's events as JSON, served two to a page
  pub sent: Map<Text, List<Text>> = Map(),  // the recipients of each batch, by its idempotency key
  pub answers: List<Answer> = [],  // how the provider takes the next posts, before it recovers
}

pub World is Peers {
  fn respond(edit self, request: PeerRequest) -> FakeResponse {
    expect request.header("authorization") == "Bearer {request.peer}-token"
    match request.route {
      ["GET", "events"] => @feed_page(request)
      ["POST", "batches"] if request.peer == "provider" => @send_batch(request)
      else => FakeResponse { status: 404 }
    }
  }
}

with Peers = World {}

fn World.feed_page(self, request: PeerRequest) -> FakeResponse {
  events = @feeds.get(request.peer) else []
  start = (request.query.get("after") else "0").to_int() else return FakeResponse { status: 400 }
  if start > events.size { return FakeResponse { status: 400 } }
  end = min(start + 2, events.size)
  page = json.object().raw_list("events", events[start..end])
  FakeResponse { body: page.put("cursor", "{end}").put("has_more", end < events.size).finish() }
}

// Sends once for each key. Mail to gone@example.com bounces at once, and a batch with
// refused@example.com is refused.
fn World.send_batch(edit self, request: PeerRequest) -> FakeResponse {
  key = request.header("idempotency-key") else return FakeResponse { status: 400 }
  recipients = json.parse(request.body).at("recipients").decode<List<Text>>() catch _ {
    return FakeResponse { status: 400 }
  }

  if recipients.is_empty() or recipients.has("refused@example.com") {
    return FakeResponse { status: 422 }
  }

  answer = if @answers.is_empty() { Answer.accepted } else { @answers.remove(0) }
  if answer.does_send and not @sent.has(key) {
    @sent[key] = recipients
    if recipients.has("gone@example.com") {
      @feeds.get_or_insert("provider", []).push(event_json("hard_bounce", "gone@example.com", 1))
    }
  }

  FakeResponse {
    status: answer.status,
    headers: if answer.asks_to_wait { [("retry-after", "1")] } else { [] },
  }
}

pub fn with_services(scene: fn()) {
  settings: [Str] = [
    "PROVIDER_URL={peer_address("provider")}",
    "PROVIDER_TOKEN=provider-token",
    "PREFERENCES_URL={peer_address("preferences")}",
    "PREFERENCES_TOKEN=preferences-token",
  ]
  scenarios.run(main.main, autostart: false, settings: settings, scene)
}

// ## Feeds and batches

pub fn event_json(kind: Str, recipient: Str, day: Int) -> Text {
  at = "2027-02-{day.zero_pad(2)}T00:00:00Z"
  json.object().put("type", kind).put("address", recipient).put("at", at).finish()
}

// Adds an event to a feed. It happened on that day of February.
pub fn report(service: Str, kind: Str, recipient: Str, day: Int = 1) {
  Peers.feeds.get_or_insert(service, []).push(event_json(kind, recipient, day))
}

pub fn batch_json(recipients: [Text]) -> Text {
  message = json.object().put("from", "news@team.example").put("subject", "Hi").put("body", "News")
  message.raw_list("recipients", recipients.map(recipient => json.quote(recipient))).finish()
}

pub fn enqueue(name: Str, recipients: [Text]) {
  write_file("data/queue/{name}", batch_json(recipients))
}

// `read_file` would miss a link.
pub fn is_queued(name: Str) -> Bool { io.exists("data/queue/{name}") }

// ## Running a sync

pub fn is_suppressed(recipient: Str) -> Bool {
  run = run_command("why {recipient}")
  expect run.exit_code == 0
  run.stdout.contains("is suppressed")
}

// Runs a command that has to succeed, and returns the server and the path of each page it asks for.
pub fn feed_requests(command: Str) -> List<Text> {
  since = checkpoint()
  expect run_command(command).exit_code == 0
  since.outgoing_calls("GET").map(call => "{call.peer} {call.text.words().list()[1]}")
}

// The bodies of the batches that have been posted since then.
pub fn posts_since(since: scenarios.Checkpoint) -> List<Text> {
  since.outgoing_calls("POST").map(call => call.body)
}

// Runs a sync, and returns how it ended and the bodies that it posted.
pub fn sync_posts(options: Str = "") -> (CommandResult, List<Text>) {
  since = checkpoint()
  run = run_command("sync {options}")
  (run, posts_since(since))
}

// Runs a sync that has to succeed, print just these lines and post just these bodies.
pub fn expect_sync(printed: [Str], posts: [Text], options: Str = "") {
  (run, posted) = sync_posts(options)
  expect run == CommandResult { stdout: lines(printed) } and posted == posts
}

// Starts a sync, and returns while the provider is slow to confirm its first batch.
pub fn start_sync_until_call() -> scenarios.HostProcess {
  set_peer_behavior("provider", Behavior { path: "/batches", delay: 10s })
  since = checkpoint()
  process = start_command("sync")
  wait_for(5s, () => not posts_since(since).is_empty())
  process
}

// Runs a sync, and makes a change during its first batch's call.
pub fn sync_during(change: fn()) -> CommandResult {
  process = start_sync_until_call()
  change()
  exit_code = process.wait_for_exit(1m) else panic("the sync ends")
  CommandResult { exit_code, stdout: process.stdout(), stderr: process.stderr() }
}

// ## Batches that are held

pub const name_was_used = "another batch with that name was already sent"
pub const name_was_tried = "an earlier version may have been sent under that name"
pub fn held_line(name: Str, why: Str) -> Text { "syncer: {name} stays in the queue: {why}\n" }

// Runs a sync that has to hold just this batch, with no call.
pub fn expect_held(name: Str, why: Str) {
  expect sync_posts() == (CommandResult { exit_code: 1, stderr: held_line(name, why) }, [])
  expect is_queued(name)
}
