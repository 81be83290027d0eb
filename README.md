# Suppression List Syncer

`syncer` pulls complaints, bounces and unsubscribes from a mail provider and from your preference
page, and merges them into one suppression list. It saves the list, takes the suppressed addresses
out of each queued batch, and submits what's left to the provider.

The reasons, strongest first, are a complaint, a hard bounce, an unsubscribe, and three soft bounces
within 30 days. Only an unsubscribe can be lifted.

## Running it

Build it with `stet release -o out/syncer`, and ship the whole of out/. Then:

    export PROVIDER_URL=https://mail.example/v1 PROVIDER_TOKEN=…
    export PREFERENCES_URL=https://team.example/preferences PREFERENCES_TOKEN=…

    mkdir -p data/queue
    cat > data/queue/2027-01-news.json <<'END'
    {"from": "news@team.example", "subject": "January", "body": "Hello!",
     "recipients": ["ann@Example.com", "bob@example.com"]}
    END

    out/syncer sync                  # 2027-01-news.json: 1 submitted, 1 suppressed
    out/syncer why ann@example.com   # lists each reason, strongest first
    out/syncer lift ann@example.com --at 2027-01-05T12:00:00Z

- `sync` pulls both feeds before each batch, and moves each finished batch to data/sent/. It's safe
  to run again after any failure. Give every batch a name that has never been used. `--rate N` is
  the provider's limit in calls a minute, and is 600 by default.
- `lift` records that the person signed up again, and prints what still applies. `--at` is when they
  did so, and is now by default. Give it, so that an unsubscribe made since then still stands.
- `--data DIR` uses another folder in place of data/. The list is its suppressions.json.

| Exit code | Meaning |
|-|-|
| 0 | Done |
| 1 | A batch stays in the queue, or the address is still suppressed after `lift` |
| 2 | A wrong option or setting, or a file that can't be read or saved |
| 3 | A feed couldn't be read, so nothing more was submitted |

## What the servers have to offer

Each gets its token as `Authorization: Bearer`. Both have `GET /events`, which starts at the
beginning, and `GET /events?after=CURSOR`, which goes on from an earlier page's `cursor`:

    {"events": [{"type": "complaint", "address": "ann@example.com", "at": "2027-01-04T09:00:00Z"}],
     "cursor": "c17", "has_more": false}

The types are `complaint`, `hard_bounce`, `unsubscribe` and `soft_bounce`. A page may be up to
16 MiB.

The provider also has `POST /batches`, whose body is like a queued batch. The `Idempotency-Key` is
the batch's file name, percent-encoded. The provider has to send at most once for each key, and to
answer a repeat with a 2xx even if it has fewer or more recipients.

## What's proved, and what's tested

Proved:
- No batch is submitted with an address that the list suppresses, as it was last saved. That list
  has every event of every page that the run has read.
- Such an event leaves its address suppressed if it's a complaint, a hard bounce, or an unsubscribe
  with no later sign-up.
- The reason follows the order above, and merging an event never lowers it.
- Recording a sign-up clears only that address's unsubscribe, and only an earlier one.
- Normalizing lowercases the domain, leaves the local part unchanged, and gives the same result when
  applied twice.
- Filtering a batch keeps everyone who isn't suppressed, once each, and adds nobody.

Checked at run time: every address in the list or in a batch is normalized, and every queued
recipient is a plain address.

Only tested: reading and writing the JSON of pages, batches and the list; following the cursors;
counting soft bounces; that the list survives kills, power cuts and runs at the same time; that every
batch goes out, and only once; the rate limit; and what the commands print and exit with.
