// Reads a feed of events. The provider and the preference page have the same kind.
import json { Json }
import time
import web
import ./address
import ./history { EventKind }
import ./services { Services, Source }
import ./suppressions { Event }

// `cursor` is where the next request should go on from, now or in a later run.
pub data Page { events: List<Event>, cursor: Text, has_more: Bool }

// No field has a default, so that a reply of another shape isn't taken for "no news".
data ReportedPage { events: List<ReportedEvent>, cursor: Text, has_more: Bool }
data ReportedEvent { kind: EventKind, address: Text, at: time.Timestamp }

ReportedPage is Json
ReportedEvent is Json { kind as "type" }

// Returns the events that follow `cursor`, which is empty for the start of the feed.
pub fn fetch_page(servers: Services, source: Source, cursor: Str) -> Page {
  // The page has every event of the server's reply, for each address that it counts for, and has
  // no others. It has the server's word on whether there's more.
  claim if succeeds {
    last web.Client.get_json<ReportedPage> returned reported
      and result.cursor == reported.cursor
      and result.has_more == reported.has_more
      and every event: Event {
        result.events.has(event) == any given in reported.events { is_read_from(event, given) }
      }
  }

  claim before web.Client.get_json<ReportedPage>(api, _) {
    identical(api, if source is :provider { servers.provider.api } else { servers.preferences.api })
  }

  claim web.Client.get_json.calls.size <= 1
  claim never uses network except [web.Client.get_json]

  api = servers.server(source).api
  reported = if cursor.is_empty() {
    api.get_json<ReportedPage>("/events")
  } else {
    api.get_json<ReportedPage>("/events?after={cursor}")
  }

  var events = List<Event>()
  for next in reported.events { events.append(to_events(next)) }

  Page { events, cursor: reported.cursor, has_more: reported.has_more }
}

spec fn is_read_from(event: Event, reported: ReportedEvent) -> Bool {
  event.kind == reported.kind
    and event.at == reported.at.moment()
    and if address.mailboxes(reported.address).is_empty() {
      Str(event.address) == address.normalized(reported.address)
    } else {
      address.is_named_in(event.address, reported.address)
    }
}

// An address that makes no sense is kept too. Anyone can type one into the preference page, so it
// mustn't stop the feed.
fn to_events(reported: ReportedEvent) -> List<Event> {
  claim every event: Event { result.has(event) == is_read_from(event, reported) }

  var subjects = address.named_in(reported.address)
  if subjects.is_empty() {
    Log.line("syncer: an event is for {reported.address}, which no recipient can match")
    subjects.push(address.normalize(reported.address))
  }

  at = reported.at.moment()
  subjects.map(subject => Event { kind: reported.kind, address: subject, at })
}
