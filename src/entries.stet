// The list as a series of entries, each one event or sign-up. That's how it's exported and
// imported.
import ./address { Address }
import ./history { EventKind, History }
import ./suppressions { Event, Suppressions }

pub type Kind = event(EventKind) | sign_up

pub data Entry { address: Address, kind: Kind, at: Moment }

// Entries go by the address's bytes, then by kind, and then by time.
fn Entry.sort_key(self) -> (Str, Int, Moment) {
  rank = match @kind {
    :event(kind) => Int(kind)
    :sign_up => EventKind.all.size
  }

  (Str(@address), rank, @at)
}

// Whether the list takes account of this entry.
pub spec fn Entry.is_in(self, list: Suppressions) -> Bool {
  known = list.history(@address)
  match @kind {
    :event(kind) => known.includes(kind, @at)
    :sign_up => known.resubscribed_at is some(latest) and latest >= @at
  }
}

// Each soft bounce counts for itself, and any other entry stands for the earlier ones of its kind.
pub spec fn Entry.stands_for(self, other: Entry) -> Bool {
  @address == other.address
    and @kind == other.kind
    and if @kind is :event(:soft_bounce) { other.at == @at } else { other.at <= @at }
}

// ## Exporting

// Returns all that's on record for the plain addresses, in order.
pub fn of(list: Suppressions) -> List<Entry> {
  list.plain_addresses().flat_map(subject => of_history(subject, list.history(subject)))
}

fn of_history(subject: Address, known: History) -> List<Entry> {
  var found = known.events().map(((kind, at)) => Entry { address: subject, kind: :event(kind), at })
  if known.resubscribed_at is some(at) {
    found.push(Entry { address: subject, kind: :sign_up, at })
  }

  found.sort_by(entry => entry.sort_key())
  found
}

// ## Importing

// How many addresses an import has moved each way.
pub data Tally { newly_suppressed: Int, no_longer_suppressed: Int }

pub Tally is Shown {
  fn text(self) -> Text {
    "{@newly_suppressed} newly suppressed, {@no_longer_suppressed} no longer suppressed"
  }
}

// Whether the list has all that an earlier one had, all these entries, and nothing else.
pub spec fn is_merge(list: Suppressions, earlier: Suppressions, listed: [Entry]) -> Bool {
  every entry: Entry {
    entry.is_in(list) == (entry.is_in(earlier) or any given in listed { given.stands_for(entry) })
  }
}

// Records each event as if a feed had given it, and each sign-up as `lift` would.
pub fn merge_into(edit list: Suppressions, listed: [Entry]) -> Tally {
  claim is_merge(list, old list, listed)

  earlier = copy list

  // The list is saved in the order that it was filled, which mustn't depend on the order of rows.
  for entry in listed.sorted_by(entry => entry.sort_key()) {
    match entry.kind {
      :event(kind) => list.merge(Event { kind, address: entry.address, at: entry.at })
      :sign_up => list.resubscribe(entry.address, entry.at)
    }
  }

  Tally {
    newly_suppressed: list.count_suppressed_unlike(earlier),
    no_longer_suppressed: earlier.count_suppressed_unlike(list),
  }
}
