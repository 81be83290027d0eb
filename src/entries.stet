// The list as a series of entries, each one event or sign-up. That's how it's exported and
// imported.
import ./address { Address }
import ./history { EventKind, History, Reason }
import ./suppressions { Event, Suppressions }

pub type Kind = event(EventKind) | sign_up

pub data Entry { address: Address, kind: Kind, at: Moment }

// Entries go by the address's bytes, then by kind, and then by time.
fn Entry.sort_key(self) -> (Str, Int, Moment) {
  rank = match @kind {
    :event(kind) => Int(kind)
    :sign_up => EventKind.all.size
  }

  (Str(@address), rank, @at)
}

// Whether the list takes account of this entry.
pub spec fn Entry.is_in(self, list: Suppressions) -> Bool { @is_in_history(list.history(@address)) }

spec fn Entry.is_in_history(self, known: History) -> Bool {
  match @kind {
    :event(kind) => known.includes(kind, @at)
    :sign_up => known.signed_up_at is some(latest) and latest >= @at
  }
}

// Each soft bounce counts for itself, and any other entry stands for the earlier ones of its kind.
pub spec fn Entry.stands_for(self, other: Entry) -> Bool {
  @address == other.address
    and @kind == other.kind
    and if @kind is :event(:soft_bounce) { other.at == @at } else { other.at <= @at }
}

// Whether one of these entries stands for this one.
spec fn Entry.is_among(self, listed: [Entry]) -> Bool {
  any given in listed { given.stands_for(self) }
}

// ## Exporting

// Returns all that's on record for the plain addresses, in order.
pub fn of(list: Suppressions) -> List<Entry> {
  claim every entry: Entry {
    entry.is_among(result) == (address.is_plain(Str(entry.address)) and entry.is_in(list))
  }

  list.plain_addresses().flat_map(subject => of_history(subject, list.history(subject)))
}

fn of_history(subject: Address, known: History) -> List<Entry> {
  claim every entry: Entry {
    entry.is_among(result) == (entry.address == subject and entry.is_in_history(known))
  }

  var found = known.events().map(((kind, at)) => Entry { address: subject, kind: :event(kind), at })
  if known.signed_up_at is some(at) { found.push(Entry { address: subject, kind: :sign_up, at }) }

  found.sort_by(entry => entry.sort_key())
  found
}

// ## Importing

// How many addresses an import has moved each way.
pub data Tally { newly_suppressed: Int, no_longer_suppressed: Int }

pub Tally is Shown {
  fn text(self) -> Text {
    "{@newly_suppressed} newly suppressed, {@no_longer_suppressed} no longer suppressed"
  }
}

// Whether the list has all that an earlier one had, all these entries, and nothing else.
pub spec fn is_merge(list: Suppressions, earlier: Suppressions, listed: [Entry]) -> Bool {
  every entry: Entry {
    entry.is_in(list) == (entry.is_in(earlier) or entry.is_among(listed))
  }
}

// Whether each sign-up on record is the earlier list's, or else a later one from these entries.
spec fn only_adds_sign_ups(list: Suppressions, earlier: Suppressions, listed: [Entry]) -> Bool {
  every person: Address {
    (now, was) = (list.history(person).signed_up_at, earlier.history(person).signed_up_at)
    now == was
      or (now is some(at)
        and at >= (was else at)
        and listed.has(Entry { address: person, kind: :sign_up, at }))
  }
}

// Whether every reason still applies, except an unsubscribe from before one of these sign-ups.
spec fn only_lifts_unsubscribes(
  list: Suppressions,
  earlier: Suppressions,
  listed: [Entry],
) -> Bool {
  every person: Address {
    every reason: Reason {
      was = earlier.history(person)
      if was.has(reason) and not list.history(person).has(reason) {
        reason is :unsubscribe and was.unsubscribed_at is some(left) and any entry in listed {
          entry.kind is :sign_up and entry.address == person and entry.at > left
        }
      }
    }
  }
}

pub fn merge_into(edit list: Suppressions, listed: [Entry]) -> Tally {
  claim is_merge(list, old list, listed) and list.keeps(old list)
  claim only_adds_sign_ups(list, old list, listed)
  claim only_lifts_unsubscribes(list, old list, listed)

  earlier = copy list

  // The list is saved in the order that it was filled, which mustn't depend on the order of rows.
  record_all(edit list, listed.sorted_by(entry => entry.sort_key()))

  Tally {
    newly_suppressed: list.count_suppressed_unlike(earlier),
    no_longer_suppressed: earlier.count_suppressed_unlike(list),
  }
}

// The loop has an invariant for each of `merge_into`'s claims.
fn record_all(edit list: Suppressions, listed: [Entry]) {
  for index, entry in listed {
    invariant is_merge(list, old list, listed[..index]) and list.keeps(old list)

    // Each sign-up so far is the old one, or came from an entry that's done.
    invariant only_adds_sign_ups(list, old list, listed[..index])
    invariant every person: Address {
      (now, was) = (list.history(person), (old list).history(person))
      (if was.unsubscribed_at is some(left) { now.includes(:unsubscribe, left) })
        and every reason: Reason {
          reason is :unsubscribe or now.has(reason) or not was.has(reason)
        }
    }

    record(edit list, entry)
  }
}

// Records an event as if a feed had given it, or a sign-up as `lift` would.
fn record(edit list: Suppressions, entry: Entry) {
  claim every other: Entry {
    other.is_in(list) == (other.is_in(old list) or entry.stands_for(other))
  }

  match entry.kind {
    :event(kind) => list.merge(Event { kind, address: entry.address, at: entry.at })
    :sign_up => list.sign_up(entry.address, entry.at)
  }
}

// ## Restoring and repeating

// Whether two lists have the same events and the same sign-up on record for every plain address.
pub spec fn agree(list: Suppressions, other: Suppressions) -> Bool {
  every entry: Entry {
    not address.is_plain(Str(entry.address)) or entry.is_in(list) == entry.is_in(other)
  }
}

pub proof fn export_restores_list(original: Suppressions, restored: Suppressions) {
  claim if is_merge(restored, Suppressions.new(), of(original)) { agree(restored, original) }
}

// An import of the same entries, in any order, records nothing that the first one didn't.
pub proof fn order_and_repeats_change_nothing(
  earlier: Suppressions,
  listed: [Entry],
  reordered: [Entry],
  first: Suppressions,
  second: Suppressions,
) {
  require is_permutation(listed, reordered), is_merge(first, earlier, listed)
  require is_merge(second, earlier, reordered) or is_merge(second, first, reordered)

  claim agree(first, second)
}

pub proof fn agreeing_lists_give_same_reasons(
  list: Suppressions,
  other: Suppressions,
  person: Address,
) {
  require agree(list, other), address.is_plain(Str(person))

  claim every reason: Reason {
    list.history(person).has(reason) == other.history(person).has(reason)
  }

  prove every kind: EventKind {
    every at: Moment {
      entry = Entry { address: person, kind: :event(kind), at }
      entry.is_in(list) == entry.is_in(other)
        and list.history(person).includes(kind, at) == other.history(person).includes(kind, at)
    }
  }

  prove every at: Moment {
    entry = Entry { address: person, kind: :sign_up, at }
    entry.is_in(list) == entry.is_in(other)
  }
}
