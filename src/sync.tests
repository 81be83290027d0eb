// These tests script both servers' bytes, to check the order and the pace of a run's calls.
import client
import fake_net
import json
import system { FakeDisk }
import test_peers { Step, response_steps, with_peers }
import web

const provider_port = 80
const preferences_port = 81
const batches_url = "http://provider:80/batches"

fn disk_with_batches() -> FakeDisk {
  batch = """
    \{"from": "news@team.example", "subject": "Hi", "body": "News", "recipients": [
      "ann@EXAMPLE.com", "bob@example.com", "cat@example.com", "dan@example.com"
    ]\}
    """
  var disk = FakeDisk.new()
  for name in ["1.json", "2.json"] { disk.files["data/queue/{name}"] = copy batch.bytes }
  disk
}

with fake_net, Http = client.new_pool(), Fs, Disk, FileInfo, FileControl = disk_with_batches()

// A request that a server has to get next, and how it replies.
data Exchange { port: Int, request: Text, reply: List<Step> }

fn page(
  port: Int,
  query: Str,
  event: (Str, Str)?,
  cursor: Str,
  has_more: Bool = false,
) -> Exchange {
  var events = List<Text>()
  if event is some((kind, recipient)) {
    reported = json.object().put("type", kind).put("address", recipient)
    events.push(reported.put("at", "2027-01-01T00:00:00Z").finish())
  }

  body = json.object().raw_list("events", events).put("cursor", cursor).put("has_more", has_more)
  Exchange { port, request: "GET /events{query} ", reply: response_steps(5, 200, body.finish()) }
}

fn batch_reply(take reply: List<Step>) -> Exchange {
  Exchange { port: provider_port, request: "POST /batches ", reply }
}

// Ann complains and Bob unsubscribes before the first batch, and Cat bounces before the second.
// `setbacks` come before the first batch is accepted.
fn script(setbacks: List<Exchange> = []) -> List<Exchange> {
  before_first: List<Exchange> = [
    page(provider_port, "", none, "p1", has_more: true),
    page(provider_port, "?after=p1", ("complaint", "ann@example.com"), "p2"),
    page(preferences_port, "", ("unsubscribe", "bob@example.com"), "u1"),
  ]
  rest: List<Exchange> = [
    batch_reply(response_steps(5, 202, "")),
    page(provider_port, "?after=p2", ("hard_bounce", "cat@example.com"), "p3"),
    page(preferences_port, "?after=u1", none, "u1"),
    batch_reply(response_steps(5, 202, "")),
  ]
  before_first + setbacks + rest
}

data Heard { at_ms: Int, text: Text }

// Runs a sync that has to follow the script, and returns the requests that the provider got.
fn play(exchanges: [Exchange], rate: services.Rate) -> List<Heard> {
  servers = Services.new(
    services.Server { api: web.Client { site: web.site("http://provider:80") }, url_hash: "a" },
    services.Server { api: web.Client { site: web.site("http://preferences:81") }, url_hash: "b" },
    rate,
  )
  var heard = List<Heard>(), next = 0
  outcome = with_peers(
    1h,
    [test_peers.Server { port: provider_port }, test_peers.Server { port: preferences_port }],
    [],
    (event, received) => {
      text = test_peers.read_http_message(edit received) else return []
      expect event.port == exchanges[next].port and text.starts_with(exchanges[next].request)
      if event.port == provider_port { heard.push(Heard { at_ms: event.at_ms, text }) }
      next += 1
      exchanges[next - 1].reply
    },
    () => sync("data", servers) catch _ { -1 },
  )
  expect outcome.result == 0 and next == exchanges.size
  expect outcome.unfinished_steps.is_empty()
  heard
}

// Whether this list has every address that the feed's reply is about.
fn has_addresses_in(list: [u8], reply: web.Response) -> Bool {
  if reply.body.is_empty() { return true }
  page = reply.parse_json<Reported>() catch _ { return false }
  page.events.all(event => list.contains(event.address))
}

data Reported is json.Json { events: List<ReportedAddress> }
data ReportedAddress is json.Json { address: Text }

test "each suppression is saved before the next batch is submitted" {
  posts = play(script(), 600).filter(request => request.text.starts_with("POST"))
  expect posts[0].text.ends_with(`"recipients":["cat@example.com","dan@example.com"]}`)
  expect posts[1].text.ends_with(`"recipients":["dan@example.com"]}`)

  expect Http.send(batches_url).calls.size == 2
  expect before Http.send(url, _, _) {
    if url == batches_url {
      // The list was written with every address that had been pulled.
      every Http.send(_, _, _) returned answer {
        answer is :ok(:response(reply))
          and any Disk.write_at(_, _, list) returned :done { has_addresses_in(list, reply) }
      }
    }
  }

  expect before Http.send(url, _, _) {
    if url == batches_url {
      // What was written had replaced the old list, and that had reached the disk.
      (after Disk.write_at(_, _, _) returned _ { Disk.publish returned :done })
        and after Disk.publish(_, _, _) returned _ { Disk.sync_yielding returned :done }
    }
  }
}

test "pulls, sends and retries together stay within the provider's rate" {
  heard = play(script([batch_reply(response_steps(5, 503, ""))]), rate: 6)
  for i in 1..heard.size {
    expect 10_000 <= heard[i].at_ms - heard[i - 1].at_ms <= 12_000
  }
}

test "a busy provider is left alone for as long as it asks, and then gets the same request" {
  busy = "HTTP/1.1 429 Too Many Requests\r\nretry-after: 40\r\ncontent-length: 0\r\n\r\n"
  heard = play(script([batch_reply([test_peers.send(5, busy)])]), 600)
  (refused, repeated) = (heard[2], heard[3])
  expect repeated.at_ms - refused.at_ms >= 40_000
  expect repeated.text == refused.text and refused.text.contains("idempotency-key: 1.json")
}

test "a batch is submitted again with the same key if the connection breaks" {
  heard = play(script([batch_reply([Step { action: :reset }])]), 600)
  expect heard[3].text == heard[2].text and heard[2].text.contains("idempotency-key: 1.json")
}
