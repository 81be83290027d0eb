import error
import web

fn server(site: web.Site) -> services.Server {
  services.Server { api: web.Client { site }, url_hash: "unused" }
}

// Returns the page that's read from this reply, and the address that was asked for.
fn fetch(cursor: Str, reply: Str, source: Source = :provider) -> (Page, Text) {
  var http = web.FakeHttp { replies: [web.reply(200, reply)] }
  servers = Services {
    provider: server(web.site("https://mail.example/v1")),
    preferences: server(web.site("https://team.example")),
    spacing: 0s,
  }

  page = with Http = edit http { fetch_page(servers, source, cursor) }

  (page, http.sent[0].url)
}

fn page_of(event: Str) -> Text { `{"cursor":"c1","has_more":true,"events":[` + event + "]\}" }

test "an event's address is unwrapped and normalized" {
  reported = `{"type":"hard_bounce","address":"<Ann@EXAMPLE.com>","at":"1970-01-01T02:00:00+01:00"}`
  event = Event { kind: :hard_bounce, address: "Ann@example.com", at: Moment.epoch() + 1h }
  expect fetch("", page_of(reported)).0 == Page { events: [event], cursor: "c1", has_more: true }
}

test "an address that makes no sense doesn't stop the feed" {
  reported = `{"type":"unsubscribe","address":"no thanks","at":"2027-01-01T00:00:00Z","extra":1}`
  expect fetch("", page_of(reported)).0.events.size == 1
}

// A piece of an event's address, and the recipient that it names, if any.
table Piece | text: Str                 | recipient: Str {
  ordinary  | "ann@example.com"         | "ann@example.com"
  capitals  | "O'Neil+a.b@Example.COM"  | "O'Neil+a.b@example.com"
  accented  | "jörg@BÜCHER.example"     | "jörg@bücher.example"
  final_dot | "bob@example.com."        | "bob@example.com"
  two_dots  | "cat@example.com.."       | ""
  two_ats   | "dan@eve@example.com"     | ""
  invisible | "fay@example.com\u{200b}" | ""
  no_local  | "@example.com"            | ""
  word      | "rfc822"                  | ""
  empty     | ""                        | ""
}

const separators: List<Char> = " \t\r\n\u{85}\u{a0}\u{2003}\u{3000}<>()[],;:\"\\".char_list()

test "an event counts for every plain address in it, and for no other" (
  first: Piece,
  rest: List<(u8, Piece)>,
) {
  var text = copy first.text, named = Set.of([copy first.recipient])
  for (choice, piece) in rest {
    text.add("{separators[Int(choice) % separators.size]}{piece.text}")
    named.add(piece.recipient)
  }

  named.retain(recipient => not recipient.is_empty())
  reported = json.object().put("type", "complaint").put("address", text)
  events = fetch("", page_of(reported.put("at", "1970-01-01T00:00:00Z").finish())).0.events
  expect events.all(event => event.kind is :complaint and event.at == Moment.epoch())

  counted = events.map(event => copy Str(event.address))
  if named.is_empty() {
    expect counted.size == 1 and not address.is_plain(counted[0])
  } else {
    expect Set.of(counted) == named
  }
}

test "a cursor is passed back as it came" {
  expect fetch("", page_of("")).1 == "https://mail.example/v1/events"
  expect fetch("a&b=/ c", page_of("")).1 == "https://mail.example/v1/events?after=a%26b%3D%2F%20c"
  expect fetch("..", page_of("")).1 == "https://mail.example/v1/events?after=.."
}

test "each feed is asked at its own server" {
  expect fetch("c1", page_of(""), :provider).1 == "https://mail.example/v1/events?after=c1"
  expect fetch("c1", page_of(""), :preferences).1 == "https://team.example/events?after=c1"
}

test "a page that can't be understood in full is refused" {
  reply = each(
    "\{\}",
    "<html>",
    `{"events":[],"cursor":"c1"}`,
    page_of(`{"type":"spam_report","address":"ann@example.com","at":"2027-01-01T00:00:00Z"}`),
    page_of(`{"type":"complaint","address":"ann@example.com","at":"yesterday"}`),
    page_of(`{"type":"complaint","at":"2027-01-01T00:00:00Z"}`),
  )
  expect fetch("", reply) fails error.Error { .. }
}
