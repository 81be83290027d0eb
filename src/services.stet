// The two servers that the syncer calls, and how hard it tries them.
import codec
import error
import json
import rate_limit
import sha256
import web
import ./batch { Batch }

pub table Source | feed_name: LogLine {
  provider       | "the provider's feed"
  preferences    | "the preference page's feed"
}

// The most calls that the provider takes in a minute.
pub type Rate = Int where it >= 1

// Tells one URL from another without giving away a key that may be in its query.
pub type UrlHash = Text

// `spacing` is the least time between two calls to the provider.
pub data Services { provider: Server, preferences: Server, spacing: Duration }
pub data Server { api: web.Client, url_hash: UrlHash }

pub fn from_env(rate: Rate) -> Services {
  provider = web.from_env(url: "PROVIDER_URL", bearer: "PROVIDER_TOKEN")
  preferences = web.from_env(url: "PREFERENCES_URL", bearer: "PREFERENCES_TOKEN")
  Services.new(
    Server { api: provider, url_hash: hash_setting(Env.get("PROVIDER_URL")) },
    Server { api: preferences, url_hash: hash_setting(Env.get("PREFERENCES_URL")) },
    rate,
  )
}

// A client can't be asked for its URL, since it leaves out the query.
fn hash_setting(url: Str?) -> UrlHash {
  codec.hex(sha256.sha256(url else panic("a client was made from this setting")))
}

pub fn Services.new(provider: Server, preferences: Server, rate: Rate) -> Services {
  // Evenly spaced calls stay within the limit however the provider measures it. Pulls, sends and
  // retries all count, since they go through one client.
  spacing = 1m / rate + 1us  // Division rounds down.
  max_rate = rate_limit.WindowLimit { n: 1, per: spacing }
  Services {
    provider: Server { ..provider, api: web.Client { ..with_retries(provider.api), max_rate } },
    preferences: Server { ..preferences, api: with_retries(preferences.api) },
    spacing,
  }
}

// The time limit keeps a long Retry-After from sending a batch that was filtered hours before.
const retry = web.Retry { statuses: [429, 500, 502, 503, 504], first_delay: 1s, time_limit: 3m }

fn with_retries(api: web.Client) -> web.Client { web.Client { ..api, timeout: 30s, retry } }

pub fn Services.server(self, source: Source) -> read Server {
  match source {
    :provider => @provider
    :preferences => @preferences
  }
}

// A batch that's refused can't have been sent by any of its tries. One that's unclear may have
// been.
pub type Reply = confirmed | refused(error.Error) | unclear(error.Error)

// Asks the provider to send a batch. Its name is the idempotency key, so a batch whose reply was
// lost can be submitted again, in this run or a later one, and is still sent only once.
pub fn Services.submit(self, name: Str, outgoing: Batch) -> Reply {
  // It posts just this batch to the provider, under its name.
  claim before web.Client.send(api, path, call) {
    identical(api, web.Client { ..@provider.api, retry: none })
      and path == "/batches"
      and call.method == "POST"
      and call.headers == [("idempotency-key", name.percent_encode())]
      and call.body is :json(body)
      and json.spells(body, outgoing)
  }

  claim if result is :confirmed {
    any web.Client.send(_, _, _) returned answer {
      answer.status() is some(200..=299) or (answer is :response(got) and got.says_it_was_done())
    }
  }

  claim if result is :refused(_) {
    every web.Client.send(_, _, _) returned answer { is_refusal(answer) }
  }

  claim never uses network except [web.Client.send]

  call = web.Request {
    method: "POST",
    headers: [("idempotency-key", name.percent_encode())],
    body: :json(json.encode(outgoing)),
    truncate_body: true,
  }

  // The client's own retries would hide the earlier answers, and take a 503 for a refusal.
  api = web.Client { ..@provider.api, retry: none }
  var is_refused = true
  outcome = web.with_retries(call, web.Retry { ..retry, keep_last_response: true }, () => {
    answer = api.send("/batches", call)
    if not is_refusal(answer) { is_refused = false }
    answer
  })

  _ = outcome.require_success(call) catch e {
    return if is_refused { :refused(e) } else { :unclear(e) }
  }

  :confirmed
}

// Whether a try never left, or got a 4xx with no sign that it was carried out all the same.
fn is_refusal(answer: web.SendResult) -> Bool {
  match answer {
    :not_sent(_) | :invalid(_) => true
    :response(got) if got.maybe_duplicate or got.admits_effect() => false
    else => answer.status() is some(400..=499)
  }
}
