// What's known about one address, and the rules that decide whether it's suppressed.
//
// A history keeps each kind of evidence apart, and the reason is worked out from all of it. So
// events may arrive late, twice or in any order, and lifting an unsubscribe uncovers what's below.
import json { Json }

const soft_bounce_period = 24h * 30

pub type EventKind = complaint | hard_bounce | unsubscribe | soft_bounce

// Why an address is suppressed, strongest first.
pub table Reason        | strength: Int | label: Str {
  complaint             | 4             | "complaint"
  hard_bounce           | 3             | "hard bounce"
  unsubscribe           | 2             | "unsubscribe"
  repeated_soft_bounces | 1             | "repeated soft bounces"
}

// Each optional time is that of the latest such event.
pub data History {
  complained_at: Moment? = none,
  hard_bounced_at: Moment? = none,
  unsubscribed_at: Moment? = none,
  signed_up_at: Moment? = none,
  soft_bounces: List<Moment> = [],
}

// Saved lists have always had this name for it.
pub History is Json { signed_up_at as "resubscribed_at" }

// ## Reasons

pub fn History.has(self, reason: Reason) -> Bool {
  // A reason applies exactly when the events behind it are on record.
  claim if reason is :complaint {
    result == any at: Moment { @includes(:complaint, at) }
  }

  claim if reason is :hard_bounce {
    result == any at: Moment { @includes(:hard_bounce, at) }
  }

  claim if reason is :unsubscribe {
    result == any at: Moment { @includes(:unsubscribe, at) and not @cancels(at) }
  }

  claim if reason is :repeated_soft_bounces { result == has_three_in_30_days(@soft_bounces) }

  match reason {
    :complaint => @complained_at is not none
    :hard_bounce => @hard_bounced_at is not none
    :unsubscribe => @unsubscribed_at is some(at) and not @has_signed_up_after(at)
    :repeated_soft_bounces => are_repeated(@soft_bounces)
  }
}

// A tie goes to the unsubscribe, since mailing someone who has left is the worse mistake.
fn History.has_signed_up_after(self, at: Moment) -> Bool {
  @signed_up_at is some(signed_up) and signed_up > at
}

// Whether three are in different seconds of the clock, and within 30 days by their exact times.
// This has its own numbers, so that a slip in the constant above can't change it too.
pub spec fn has_three_in_30_days(bounces: [Moment]) -> Bool {
  any first in bounces {
    any middle in bounces {
      any final in bounces {
        first.seconds() < middle.seconds() < final.seconds() and final - first <= 720h
      }
    }
  }
}

fn are_repeated(bounces: [Moment]) -> Bool {
  claim result == has_three_in_30_days(bounces)

  // The closest three around a bounce have the last of an earlier second and the first of a later.
  times = bounces.sorted()
  times.any(middle => {
    start = times.partition_point(at => at.seconds() < middle.seconds())
    end = times.partition_point(at => at.seconds() <= middle.seconds())
    start > 0 and end < times.size and times[end] - times[start - 1] <= soft_bounce_period
  })
}

// However often two bounces are reported, each within its own second, they suppress nobody.
pub proof fn two_bounces_are_never_repeated(known: History, one: Moment, other: Moment) {
  require every at in known.soft_bounces {
    at.seconds() == one.seconds() or at.seconds() == other.seconds()
  }

  claim not known.has(:repeated_soft_bounces)
}

// Returns the reason that takes precedence, or none if the address isn't suppressed.
pub fn History.reason(self) -> Reason? {
  claim (result is :complaint) == @has(:complaint)
  claim (result is :hard_bounce) == (@has(:hard_bounce) and not @has(:complaint))
  claim (result is :unsubscribe)
    == (@has(:unsubscribe) and not @has(:hard_bounce) and not @has(:complaint))
  claim (result is none) == not Reason.all.any(reason => @has(reason))

  Reason.all.first_where(reason => @has(reason))
}

pub spec fn strength(reason: Reason?) -> Int {
  if reason is some(known) { known.strength } else { 0 }
}

// ## Changes

// Whether the history takes account of this event.
pub spec fn History.includes(self, kind: EventKind, at: Moment) -> Bool {
  match kind {
    :complaint => @complained_at is some(latest) and latest >= at
    :hard_bounce => @hard_bounced_at is some(latest) and latest >= at
    :unsubscribe => @unsubscribed_at is some(latest) and latest >= at
    :soft_bounce => @soft_bounces.has(at)
  }
}

// Each soft bounce counts for itself, and any other event stands for the earlier ones of its kind.
pub spec fn stands_for(kind: EventKind, at: Moment, other_at: Moment) -> Bool {
  if kind is :soft_bounce { other_at == at } else { other_at <= at }
}

// Returns the events on record.
pub fn History.events(self) -> List<(EventKind, Moment)> {
  claim every kind: EventKind {
    every at: Moment {
      @includes(kind, at)
        == any event in result { event.0 == kind and stands_for(kind, event.1, at) }
    }
  }

  var events = @soft_bounces.map(at => (EventKind.soft_bounce, at))
  if @complained_at is some(at) { events.push((:complaint, at)) }
  if @hard_bounced_at is some(at) { events.push((:hard_bounce, at)) }
  if @unsubscribed_at is some(at) { events.push((:unsubscribe, at)) }
  events
}

// Adds an event. Soft bounces at the same instant are kept once, since a feed may repeat an event.
pub fn History.merge(edit self, kind: EventKind, at: Moment) {
  claim @includes(kind, at)
  claim every other: EventKind {
    every then: Moment {
      if (old self).includes(other, then) { @includes(other, then) }
    }
  }

  // Nothing else is recorded, and the event isn't recorded as later than it was.
  claim every other: EventKind {
    every then: Moment {
      if @includes(other, then) {
        (old self).includes(other, then) or (other == kind and stands_for(kind, at, then))
      }
    }
  }

  claim @soft_bounces
    == if kind is :soft_bounce and not (old self).includes(kind, at) {
      old @soft_bounces + [at]
    } else {
      old @soft_bounces
    }

  claim @signed_up_at == old @signed_up_at

  // A complaint is never lowered, and nor is any other reason.
  claim if (old self).reason() is :complaint { @reason() is :complaint }
  claim strength(@reason()) >= strength((old self).reason())

  // Nobody is left unsuppressed who has complained, bounced hard, or left and not come back.
  claim if kind is :complaint { @reason() is :complaint }
  claim if kind is :hard_bounce { @reason() is :complaint | :hard_bounce }
  claim if kind is :unsubscribe and @reason() is none {
    @signed_up_at is some(signed_up) and signed_up > at
  }

  match kind {
    :complaint => @complained_at = latest(@complained_at, at)
    :hard_bounce => @hard_bounced_at = latest(@hard_bounced_at, at)
    :unsubscribe => @unsubscribed_at = latest(@unsubscribed_at, at)
    :soft_bounce => if not @soft_bounces.has(at) { @soft_bounces.push(at) }
  }
}

// Whether a sign-up is on record that would cancel an unsubscribe made at this time.
pub spec fn History.cancels(self, left_at: Moment) -> Bool {
  @signed_up_at is some(signed_up) and signed_up > left_at
}

// Records that the person signed up again. That's kept even if they aren't unsubscribed, since
// their earlier unsubscribe may not have been pulled yet.
pub fn History.sign_up(edit self, at: Moment) {
  claim every reason: Reason {
    reason is :unsubscribe or @has(reason) == (old self).has(reason)
  }

  claim @has(:unsubscribe)
    == ((old self).has(:unsubscribe) and @unsubscribed_at is some(left) and left >= at)
  claim self == History { ..old self, signed_up_at: @signed_up_at }

  // The time on record is that of the latest sign-up.
  claim @signed_up_at == max(old @signed_up_at else at, at)

  // It cancels the unsubscribes that came before it and no others, even those not pulled yet.
  claim every left_at: Moment {
    @cancels(left_at) == ((old self).cancels(left_at) or left_at < at)
  }

  @signed_up_at = latest(@signed_up_at, at)
}

fn latest(known: Moment?, at: Moment) -> Moment { max(known else at, at) }
