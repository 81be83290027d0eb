// What becomes of one queued batch. `decide` reads its files and chooses its fate, and `send`
// carries that out.
import json
import printf
import ./address { Address }
import ./batch { Batch }
import ./queue
import ./records { Record }
import ./services { Services }
import ./suppressions { Suppressions }

// ## Deciding

type Fate =
  | hold(why: LogLine)
  | drop_as_sent(contents: List<u8>)    // it has been tried, and sent/ has it
  | drop_as_empty(Filtered)             // nobody in it may get mail, and sent/ has it
  | move_as_empty(Filtered)             // nobody in it may get mail
  | submit(Filtered, earlier: Record?)  // its name is free, or has its own open record

// A queued batch, and what's left of it without the suppressed addresses.
data Filtered { queued: queue.Loaded, allowed: Batch }

fn Filtered.new(take queued: queue.Loaded, list: Suppressions) -> Filtered {
  Filtered { allowed: queued.batch.filter(list), queued }
}

fn Filtered.is_empty(self) -> Bool { @allowed.recipients.is_empty() }

const name_was_used: LogLine = "another batch with that name was already sent"
const name_was_tried: LogLine = "an earlier version may have been sent under that name"

const cannot_tell: LogLine =
  "it matches the file in sent/, but tried/ has no record of whether it went out"

fn decide(folder: Path, name: Str, list: Suppressions) -> Fate {
  claim never uses files except [files.read]

  match take queue.standing(folder, name) {
    :new => {
      earlier = records.load(folder, name)
      queued = queue.load(folder, name) catch json.Error(e) {
        // The version that was tried wasn't malformed.
        return :hold(if earlier is none { "{e}" } else { name_was_tried })
      }

      match records.usage(earlier, queued.contents) {
        :other_contents => :hold(name_was_tried)
        :closed => :hold(name_was_used)
        :free | :open => {
          filtered = Filtered(queued, list)
          if filtered.is_empty() { :move_as_empty(filtered) } else { :submit(filtered, earlier) }
        }
      }
    }

    // A power cut during the move to sent/ can leave a batch in both folders.
    :same(contents) => match records.usage(records.load(folder, name), contents) {
      :other_contents => :hold(name_was_tried)
      :open | :closed => :drop_as_sent(contents)

      // It needed no call, or went out before there were records.
      :free => {
        queued = queue.load(folder, name)
        if queued.contents != contents { return :hold(name_was_used) }  // It was just replaced.
        filtered = Filtered(queued, list)
        if filtered.is_empty() { :drop_as_empty(filtered) } else { :hold(cannot_tell) }
      }
    }

    // The provider would take it for a repeat, and drop it without a word.
    :name_reused => :hold(name_was_used)
  }
}

// ## Carrying it out

// What's the same for every batch of a run. `copies` are added to each one that's submitted.
pub data Sender { folder: Path, servers: Services, copies: List<Address> }

// A batch that's held stays in the queue, and doesn't stop the others.
pub type Outcome = done | held(why: LogLine)

pub fn Sender.send(self, name: Str, list: Suppressions) -> Outcome {
  // Main's rules about each call are proved from this one. With the code of a whole run to read,
  // the prover doesn't get as far as `decide`.
  claim before Services.submit(_, submitted_name, outgoing) {
    submitted_name == name
      and Services.submit never called
      and last queue.standing(_, checked_name) returned :new
      and checked_name == name
      and may_use_name(name)
      and has_saved_record(name)
      and last queue.load returned queued
      and is_call_for(outgoing, queued.batch, @copies, list)
  }

  fate = decide(@folder, name, list) catch e { :hold("{e}") }
  match fate {
    :hold(why) => :held(why)
    :drop_as_sent(contents) => @leave_queue(name, contents, "already sent")
    :drop_as_empty(filtered) => @leave_queue(name, filtered.queued.contents, @counts(filtered))
    :move_as_empty(filtered) => @move_to_sent(name, filtered.queued.contents, @counts(filtered))
    :submit(filtered, earlier) => {
      contents = filtered.queued.contents
      outgoing = filtered.allowed.with_copies(@copies, list)
      copied = outgoing.recipients.size - filtered.allowed.recipients.size
      match @submit(name, contents, outgoing, earlier) {
        :confirmed => @move_to_sent(name, contents, @counts(filtered, copied))
        :refused(e) | :unclear(e) => :held("the provider didn't confirm it: {e}")
      }
    }
  }
}

// Takes the name for these contents before the call. A refusal frees it again, if it was free.
fn Sender.submit(
  self,
  name: Str,
  contents: [u8],
  outgoing: Batch,
  earlier: Record?,
) -> services.Reply {
  // Even a record that's there is saved, since the last run may have died before it was durable.
  records.save(@folder, name, earlier else records.open_for(contents))
  reply = @servers.submit(name, outgoing)
  if reply is :refused(_) and earlier is none { records.remove(@folder, name) }
  reply
}

// The copy comes first, so that a run that dies after closing the record leaves a batch that the
// next one knows to be done.
fn Sender.move_to_sent(self, name: Str, contents: [u8], summary: Str) -> Outcome {
  queue.copy_to_sent(@folder, name, contents)
  @leave_queue(name, contents, summary)
}

// Takes a batch that's in sent/ out of the queue, and prints its line.
fn Sender.leave_queue(self, name: Str, contents: [u8], summary: Str) -> Outcome {
  departure = queue.close_and_remove(@folder, name, contents) catch records.DamagedRecord(e) {
    return :held("{e}")
  }

  Console.print("{printf.replace_control_chars(name)}: {summary}")
  match departure {
    :left_queue => :done
    :replaced => :held("it changed while the earlier version was sent")
  }
}

fn Sender.counts(self, filtered: Filtered, copied: Int = 0) -> Text {
  submitted = filtered.allowed.recipients.size
  suppressed = Set.of(filtered.queued.batch.recipients).size - submitted
  ending = if @copies.is_empty() { "" } else { ", {copied} copied" }
  "{submitted} submitted, {suppressed} suppressed{ending}"
}

// ## Terms for the claims

// Whether the name was free, or had an open record of the batch that was loaded.
pub spec fn may_use_name(name: Str) -> Bool {
  last records.load(_, recorded_name) returned earlier
    and last queue.load(_, loaded_name) returned queued
    and recorded_name == name
    and loaded_name == name
    and (earlier is none or earlier == records.open_for(queued.contents))
}

// Whether the name's open record of that batch has been saved, and not removed since.
pub spec fn has_saved_record(name: Str) -> Bool {
  last queue.load returned queued
    and last records.save(_, recorded_name, record) returned _
    and recorded_name == name
    and record == records.open_for(queued.contents)
    and after records.remove(_, _) returned _ { records.save called }
}

// Whether the call has the queued message, some of its own recipients and then the copies, and
// leaves out just those who are suppressed or are in it already.
spec fn is_call_for(outgoing: Batch, queued: Batch, copies: [Address], list: Suppressions) -> Bool {
  (mailed, own) = (outgoing.recipients, queued.recipients)
  outgoing == Batch { ..queued, recipients: mailed }
    and (every person: Address {
      mailed.has(person)
        == ((own.has(person) or copies.has(person)) and not list.suppresses(person))
    })
    and (every person in mailed { mailed.count_of(person) == 1 })
    and (any person in mailed { own.has(person) })
    and every j, person in mailed {
      not own.has(person) or every i in 0..j { own.has(mailed[i]) }
    }
}
