// The suppression list: a history for each normalized address.
import json { Json }
import ./address { Address }
import ./history { EventKind, History }

pub data Event { kind: EventKind, address: Address, at: Moment }

pub type Suppressions { histories: Map<Address, History> = Map() }
pub Suppressions is Json

pub fn Suppressions.new() -> Suppressions {
  claim every anyone: Address { result.history(anyone) == History {} }
  claim every anyone: Address { not result.suppresses(anyone) }

  Suppressions {}
}

pub fn Suppressions.is_empty(self) -> Bool { @histories.is_empty() }

pub fn Suppressions.history(self, of: Address) -> History { @histories.get(of) else History {} }

// Returns those that have a history, sorted by their bytes.
pub fn Suppressions.plain_addresses(self) -> List<Address> {
  claim every subject in result { address.is_plain(Str(subject)) }
  claim every subject: Address {
    result.has(subject) or not address.is_plain(Str(subject)) or @history(subject) == History {}
  }

  var subjects = @histories.keys()
  subjects.retain(subject => address.is_plain(Str(subject)))
  subjects.sort_by(subject => Str(subject))
  subjects
}

pub fn Suppressions.suppresses(self, recipient: Address) -> Bool {
  claim result == history.Reason.all.any(reason => @history(recipient).has(reason))

  @history(recipient).reason() is not none
}

// Returns each plain address that's suppressed, in order, with its strongest reason.
pub fn Suppressions.reasons(self) -> List<(Address, history.Reason)> {
  claim every subject: Address {
    every reason: history.Reason {
      result.has((subject, reason))
        == (address.is_plain(Str(subject)) and @history(subject).reason() == reason)
    }
  }

  @plain_addresses().filter_map(subject => (subject, try @history(subject).reason()))
}

// Counts the addresses that this list suppresses and the other doesn't.
pub fn Suppressions.count_suppressed_unlike(self, other: Suppressions) -> Int {
  @histories.count((subject, known) => known.reason() is not none and not other.suppresses(subject))
}

// Whether the list takes account of this event.
pub spec fn Suppressions.includes(self, event: Event) -> Bool {
  @history(event.address).includes(event.kind, event.at)
}

// Whether mail may still go to the address after this event.
pub spec fn Suppressions.allows_mail_after(self, event: Event) -> Bool {
  event.kind is :soft_bounce
    or (event.kind is :unsubscribe and @history(event.address).cancels(event.at))
}

// Whether the list takes account of every event that an earlier one did.
pub spec fn Suppressions.keeps(self, earlier: Suppressions) -> Bool {
  every event: Event {
    if earlier.includes(event) { @includes(event) }
  }
}

// Whether it also has just the same sign-ups, and gives nobody a weaker reason.
pub spec fn Suppressions.only_adds_to(self, earlier: Suppressions) -> Bool {
  @keeps(earlier) and every person: Address {
    (now, was) = (@history(person), earlier.history(person))
    now.signed_up_at == was.signed_up_at
      and (@suppresses(person) or not earlier.suppresses(person))
      and history.strength(now.reason()) >= history.strength(was.reason())
  }
}

// Whether a list that takes account of this event takes account of the other one too.
pub spec fn Event.stands_for(self, other: Event) -> Bool {
  @address == other.address and @kind == other.kind and history.stands_for(@kind, @at, other.at)
}

// Whether one of these events stands for this one.
pub spec fn Event.is_among(self, listed: [Event]) -> Bool {
  any given in listed { given.stands_for(self) }
}

pub fn Suppressions.merge(edit self, event: Event) {
  claim @includes(event)
  claim every known: Event {
    if @includes(known) { (old self).includes(known) or event.stands_for(known) }
  }

  claim @only_adds_to(old self)

  claim every other: Address {
    other == event.address or @history(other) == (old self).history(other)
  }

  @histories.get_or_insert(event.address, History {}).merge(event.kind, event.at)
}

pub fn Suppressions.merge_all(edit self, events: [Event]) {
  claim every event in events { @includes(event) }
  claim every known: Event {
    if @includes(known) { (old self).includes(known) or known.is_among(events) }
  }

  claim @only_adds_to(old self)

  for event in events { @merge(event) }
}

pub fn Suppressions.sign_up(edit self, person: Address, at: Moment) {
  claim @keeps(old self)
  claim every other: Address {
    other == person or @history(other) == (old self).history(other)
  }

  claim every reason: history.Reason {
    reason is :unsubscribe or @history(person).has(reason) == (old self).history(person).has(reason)
  }

  claim @history(person).has(:unsubscribe)
    == ((old self).history(person).has(:unsubscribe)
      and (old self).history(person).unsubscribed_at is some(left)
      and left >= at)

  claim @history(person) == History {
    ..(old self).history(person),
    signed_up_at: max((old self).history(person).signed_up_at else at, at),
  }

  @histories.get_or_insert(person, History {}).sign_up(at)
}

// ## Events that earlier releases saved
//
// They kept an event for "rfc822; ann@example.com" under that whole text, and its feed may have
// expired it since.

// Counts each such event for the addresses in its text.
pub fn Suppressions.unwrap_addresses(edit self) {
  claim @only_adds_to(old self)
  claim every event: Event {
    @includes(event) == ((old self).includes(event) or (old self).includes_wrapped(event))
  }

  var events = List<Event>()
  for spelling, known in @histories {
    invariant every event: Event {
      event.is_among(events)
        == any done, kept in @histories { not _rest.has(done) and wraps(done, kept, event) }
    }

    if not address.is_plain(Str(spelling)) {
      events.append(events_for(address.named_in(Str(spelling)), known))
    }
  }

  @merge_all(events)
}

// Whether the list takes account of this event under a text that has its address in it.
pub spec fn Suppressions.includes_wrapped(self, event: Event) -> Bool {
  any spelling, known in @histories { wraps(spelling, known, event) }
}

spec fn wraps(spelling: Address, known: History, event: Event) -> Bool {
  known.includes(event.kind, event.at)
    and not address.is_plain(Str(spelling))
    and address.is_named_in(event.address, Str(spelling))
}

// Returns the events on record in a history, once for each of these addresses.
fn events_for(subjects: [Address], known: History) -> List<Event> {
  claim every event: Event {
    event.is_among(result) == (known.includes(event.kind, event.at) and subjects.has(event.address))
  }

  var events = List<Event>()
  for subject in subjects {
    events.append(known.events().map(((kind, at)) => Event { kind, address: subject, at }))
  }

  events
}
