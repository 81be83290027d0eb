// Tells an operator why an address is suppressed.
import ./address { Address }
import ./history { History, Reason }

// Lists every reason that applies, starting with the one that takes precedence.
pub fn explain(subject: Address, known: History) -> Text {
  reasons = Reason.all.filter(reason => known.has(reason))
  if reasons.is_empty() { return "{subject} is not suppressed" }

  lines = reasons.map(reason => "  {reason.label}, last at {last_seen(known, reason)}")
  "{subject} is suppressed:\n{lines.join("\n")}"
}

fn last_seen(known: History, reason: Reason) -> Moment {
  at = match reason {
    :complaint => known.complained_at
    :hard_bounce => known.hard_bounced_at
    :unsubscribe => known.unsubscribed_at
    :repeated_soft_bounces => known.soft_bounces.max()
  }

  at else panic("a reason that applies has an event behind it")
}
