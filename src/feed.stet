// Reads a feed of events. The provider and the preference page have the same kind.
import json { Json }
import time
import ./address
import ./history { EventKind }
import ./services { Services, Source }
import ./suppressions { Event }

// `cursor` is where the next request should go on from, now or in a later run.
pub data Page { events: List<Event>, cursor: Text, has_more: Bool }

// No field has a default, so that a reply of another shape isn't taken for "no news".
data ReportedPage { events: List<ReportedEvent>, cursor: Text, has_more: Bool }
data ReportedEvent { kind: EventKind, address: Text, at: time.Timestamp }

ReportedPage is Json
ReportedEvent is Json { kind as "type" }

// Returns the events that follow `cursor`, which is empty for the start of the feed.
pub fn fetch_page(servers: Services, source: Source, cursor: Str) -> Page {
  api = servers.client(source)
  reported = if cursor.is_empty() {
    api.get_json<ReportedPage>("/events")
  } else {
    api.get_json<ReportedPage>("/events?after={cursor}")
  }

  Page {
    events: reported.events.map(to_event),
    cursor: reported.cursor,
    has_more: reported.has_more,
  }
}

// An address that makes no sense is kept too. Anyone can type one into the preference page, so it
// mustn't stop the feed.
fn to_event(reported: ReportedEvent) -> Event {
  mailbox = address.unwrapped(reported.address)
  if not address.is_plain(mailbox) {
    Log.line("syncer: an event is for {reported.address}, which no recipient can match")
  }

  Event { kind: reported.kind, address: address.normalize(mailbox), at: reported.at.moment() }
}
