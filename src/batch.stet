// A batch of mail, and what's left of it once the suppressed addresses are taken out.
import json { Json }
import ./address { Address }
import ./suppressions { Suppressions }

pub data Batch { from: Text, subject: Text, body: Text, recipients: List<Address> }
pub Batch is Json

// A batch as it's written in the queue.
data Queued { from: Text, subject: Text, body: Text, recipients: List<address.Plain> }
Queued is Json

// An unknown field is refused, since it may be a "cc" that the author expects to be sent.
pub fn parse(bytes: [u8]) -> Batch {
  // It has the file's message, and the normalized form of each of its recipients.
  claim if succeeds {
    last json.decode_strict<Queued>(source, _, _) returned queued
      and source == bytes
      and (result.from, result.subject, result.body) == (queued.from, queued.subject, queued.body)
      and result.recipients.size == queued.recipients.size
      and every i, recipient in result.recipients {
        Str(recipient) == address.normalized(queued.recipients[i])
      }
  }

  Queued { from, subject, body, recipients } = json.decode_strict<Queued>(bytes)
  Batch { from, subject, body, recipients: recipients.map(text => address.normalize(text)) }
}

pub fn Batch.filter(self, list: Suppressions) -> Batch {
  // Nobody who is suppressed gets it.
  claim every sent in result.recipients { not list.suppresses(sent) }

  // Everyone else gets it, once, and nobody is added.
  claim every queued in @recipients { list.suppresses(queued) or result.recipients.has(queued) }
  claim every j in 0..result.recipients.size {
    every i in 0..j { result.recipients[i] != result.recipients[j] }
  }

  claim every sent in result.recipients { @recipients.has(sent) }
  claim result == Batch { ..self, recipients: result.recipients }

  allowed = @recipients.filter(recipient => not list.suppresses(recipient))
  Batch { ..self, recipients: Set.of(allowed).keys() }
}

// Adds copies to a batch that has been filtered. They're held to the list as its recipients were.
pub fn Batch.with_copies(self, copies: [Address], list: Suppressions) -> Batch {
  // The message and its own recipients stay as they were, and come first.
  claim result == Batch { ..self, recipients: result.recipients }
  claim result.recipients.size >= @recipients.size
    and result.recipients[..@recipients.size] == @recipients

  // If it has any, it gains just the copies that aren't suppressed.
  claim result.recipients.is_empty() == @recipients.is_empty()
  claim every person: Address {
    result.recipients.has(person)
      == (@recipients.has(person)
        or (not @recipients.is_empty() and copies.has(person) and not list.suppresses(person)))
  }

  // Nobody is added who was there already.
  claim every j in @recipients.size..result.recipients.size {
    every i in 0..j { result.recipients[i] != result.recipients[j] }
  }

  if @recipients.is_empty() or copies.is_empty() { return self }

  own = Set.of(@recipients)
  added = copies.filter(recipient => not list.suppresses(recipient) and not own.has(recipient))
  Batch { ..self, recipients: @recipients + Set.of(added).keys() }
}
