// The list as a series of entries, each one event or sign-up. That's how it's exported.
import ./address { Address }
import ./history { EventKind, History }
import ./suppressions { Suppressions }

pub type Kind = event(EventKind) | sign_up

pub data Entry { address: Address, kind: Kind, at: Moment }

// Entries go by the address's bytes, then by kind, and then by time.
fn Entry.sort_key(self) -> (Str, Int, Moment) {
  rank = match @kind {
    :event(kind) => Int(kind)
    :sign_up => EventKind.all.size
  }

  (Str(@address), rank, @at)
}

// Returns all that's on record for the plain addresses, in order.
pub fn of(list: Suppressions) -> List<Entry> {
  list.plain_addresses().flat_map(subject => of_history(subject, list.history(subject)))
}

fn of_history(subject: Address, known: History) -> List<Entry> {
  var found = known.events().map(((kind, at)) => Entry { address: subject, kind: :event(kind), at })
  if known.resubscribed_at is some(at) {
    found.push(Entry { address: subject, kind: :sign_up, at })
  }

  found.sort_by(entry => entry.sort_key())
  found
}
