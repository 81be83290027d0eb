// A queued batch whose name is in sent/ too.
import codec
import file_details
import io
import json
import sha256
import server/scenarios { CommandResult, Peers, read_file, run_command, write_file }
import ./helpers { AnnOrBob, Person, lift_command, write_complainers }
import ./servers {
  Answer, World, batch_json, enqueue, expect_held, expect_sync, is_queued, is_suppressed,
  name_was_tried, name_was_used, report, sync_posts, with_services,
}

with scenarios, Peers = World {}

const cannot_tell = "it matches the file in sent/, but tried/ has no record of whether it went out"

// Changes a file under all its names, as `>` does.
fn overwrite(path: Path, contents: Str) {
  file = io.open_to_write(path)
  file.resize(0)
  file.add(contents)
}

test "a batch that's in both folders isn't submitted again" {
  with_services(() => {
    enqueue("1.json", ["cat@example.com"])
    Peers.answers = List.filled(4, each(Answer.accepted, Answer.failed_late))
    _ = run_command("sync")

    // A run that dies during the move may or may not have closed the name.
    enqueue("1.json", ["cat@example.com"])
    write_file("data/sent/1.json", batch_json(["cat@example.com"]))
    expect_sync(["1.json: already sent"], posts: [])
    expect not is_queued("1.json")
  })
}

test "a batch that needed no call is held if it's queued again once someone in it may get mail" {
  with_services(() => {
    report("preferences", "unsubscribe", "bob@example.com")
    for _ in 0..2 {
      enqueue("welcome.json", ["bob@example.com"])
      expect_sync(["welcome.json: 0 submitted, 1 suppressed"], posts: [])
      expect not is_queued("welcome.json")
    }

    expect run_command(lift_command("bob@example.com")).exit_code == 0
    enqueue("welcome.json", ["bob@example.com"])
    expect_held("welcome.json", cannot_tell)

    io.rename("data/queue/welcome.json", "data/queue/welcome-2.json")
    expect run_command("sync").exit_code == 0
    expect Peers.sent.keys() == ["welcome-2.json"]
    expect Peers.sent["welcome-2.json"] == ["bob@example.com"]
  })
}

test "sent/ keeps what was sent when a linked draft is overwritten, and the new batch is held" {
  with_services(() => {
    io.make_folders("data/queue")
    write_file("draft.json", batch_json(["bob@example.com"]))
    file_details.make_hard_link("draft.json", "data/queue/news.json")
    expect run_command("sync") == CommandResult { stdout: "news.json: 1 submitted, 0 suppressed\n" }

    overwrite("draft.json", batch_json(["cat@example.com"]))
    file_details.make_hard_link("draft.json", "data/queue/news.json")
    expect_held("news.json", name_was_used)
    expect read_file("data/sent/news.json") == batch_json(["bob@example.com"])
  })
}

test "a copy of a file in sent/ is dropped only if that file is as it was sent" {
  with_services(() => {
    enqueue("news.json", ["bob@example.com"])
    expect run_command("sync").exit_code == 0

    io.copy_file("data/sent/news.json", "data/queue/news.json")
    expect_sync(["news.json: already sent"], posts: [])

    write_file("data/sent/news.json", batch_json(["bob@example.com", "cat@example.com"]))
    io.copy_file("data/sent/news.json", "data/queue/news.json")
    expect_held("news.json", name_was_tried)
  })
}

// ## Every state of sent/ and tried/

type Listing = has_recipient | all_suppressed | malformed
type InSent = nothing | same_bytes | other_bytes
type InTried = nothing | open | closed | other_hash | damaged
type Ending = submitted | nobody_left | already_sent | held(why: Str)

const record_is_damaged = "a file in tried/ is damaged: must be JSON, but is empty"

table ending_of(in_sent: InSent, in_tried: InTried, listing: Listing) -> Ending {
  :other_bytes | _                | _               => :held(name_was_used)
  _            | :damaged         | _               => :held(record_is_damaged)
  _            | :other_hash      | _               => :held(name_was_tried)
  :same_bytes  | :open or :closed | _               => :already_sent
  _            | :nothing         | :malformed      => :held("must be JSON, but is empty")
  _            | _                | :malformed      => :held(name_was_tried)
  _            | :closed          | _               => :held(name_was_used)
  _            | _                | :all_suppressed => :nobody_left
  :same_bytes  | _                | :has_recipient  => :held(cannot_tell)
  :nothing     | _                | :has_recipient  => :submitted
}

fn record_json(contents: Str, is_closed: Bool) -> Text {
  hash = codec.hex(sha256.sha256(contents))
  json.object().put("sha256", hash).put("is_closed", is_closed).finish()
}

test "what becomes of a batch, for everything that sent/ and tried/ may have under its name" {
  with_services(() => {
    write_complainers(["ann@example.com"])
    (in_sent, in_tried, listing) = (each(InSent.all), each(InTried.all), each(Listing.all))
    contents = match listing {
      :has_recipient => batch_json(["bob@example.com"])
      :all_suppressed => batch_json(["ann@example.com"])
      :malformed => ""
    }

    sent: Text? = match in_sent {
      :nothing => none
      :same_bytes => contents
      :other_bytes => "other"
    }

    record: Text? = match in_tried {
      :nothing => none
      :open => record_json(contents, is_closed: false)
      :closed => record_json(contents, is_closed: true)
      :other_hash => record_json("other", is_closed: each(false, true))
      :damaged => ""
    }

    write_file("data/queue/1.json", contents)
    if sent is some(text) { write_file("data/sent/1.json", text) }
    if record is some(text) { write_file("data/tried/1.json", text) }

    ending = ending_of(in_sent, in_tried, listing)
    match ending {
      :submitted => expect_sync(["1.json: 1 submitted, 0 suppressed"], posts: [contents])
      :nobody_left => expect_sync(["1.json: 0 submitted, 1 suppressed"], posts: [])
      :already_sent => expect_sync(["1.json: already sent"], posts: [])
      :held(why) => expect_held("1.json", why)
    }

    files = (read_file("data/sent/1.json"), read_file("data/tried/1.json"))
    if ending is :held(_) {
      expect files == (sent, record)
    } else {
      was_tried = ending is :submitted or record is not none
      expect not is_queued("1.json") and files.0 == contents
      expect files.1 == if was_tried { record_json(contents, is_closed: true) } else { none }
    }
  })
}

// ## A model of queuing a batch again

type Queuing = written | hard_link | symbolic_link
type Meddling = left_alone | sent_cleared | sent_edited(AnnOrBob) | record_lost
data Round { meddling: Meddling, recipient: AnnOrBob, queuing: Queuing, is_suppressed: Bool }
type Rounds = List<Round> where it.size <= 5

fn batch_for(person: Person) -> Text { batch_json([person.address()]) }

fn queue_from_draft(person: Person, queuing: Queuing) {
  overwrite("data/queue/draft", batch_for(person))
  io.remove("data/queue/news.json")
  match queuing {
    :written => write_file("data/queue/news.json", batch_for(person))
    :hard_link => file_details.make_hard_link("data/queue/draft", "data/queue/news.json")
    :symbolic_link => file_details.make_symlink("draft", "data/queue/news.json")
  }
}

test "however a batch is queued, it leaves only if it went out or has nobody to go to" (
  rounds: Rounds,
) {
  with_services(() => {
    expect run_command("sync").exit_code == 0
    var posted: AnnOrBob? = none, in_sent: AnnOrBob? = none
    for Round { meddling, recipient, queuing, is_suppressed } in rounds {
      match meddling {
        :left_alone => {}
        :sent_cleared => {
          io.remove("data/sent/news.json")
          in_sent = none
        }
        :sent_edited(person) => {
          write_file("data/sent/news.json", batch_for(person))
          in_sent = person
        }
        :record_lost => {
          io.remove("data/tried/news.json")
          posted = none
        }
      }

      write_complainers(if is_suppressed { [recipient.address()] } else { [] })
      queue_from_draft(recipient, queuing)
      (run, posts) = sync_posts()

      if in_sent == recipient and posted == recipient {
        expect run == CommandResult { stdout: "news.json: already sent\n" } and posts.is_empty()
      } else if posted is none and is_suppressed and (in_sent else recipient) == recipient {
        expect run == CommandResult { stdout: "news.json: 0 submitted, 1 suppressed\n" }
        expect posts.is_empty()
        in_sent = recipient
      } else if posted is none and in_sent is none {
        expect run.exit_code == 0 and posts == [batch_for(recipient)]
        (posted, in_sent) = (recipient, recipient)
      } else {
        expect run.exit_code == 1 and run.stderr.contains("news.json") and posts.is_empty()
      }

      expect is_queued("news.json") == (run.exit_code == 1)
      overwrite("data/queue/draft", "the next batch")
      expect read_file("data/sent/news.json") == in_sent.map(person => batch_for(person))
    }
  })
}
