# Suppression List Syncer

`syncer` pulls complaints, bounces and unsubscribes from a mail provider and from your preference
page, and merges them into one suppression list. It saves the list, takes the suppressed addresses
out of each queued batch, and submits what's left to the provider.

The reasons, strongest first, are a complaint, a hard bounce, an unsubscribe, and three soft bounces
within 30 days. Each stops every batch, including account notices. Only an unsubscribe can be
lifted.

## Trying it

Run this from the top of a fresh checkout. It needs `stet` and Python 3, and sends no mail.
example/servers.py stands in for the provider, to which Ann has complained, and for the preference
page, where Bob has unsubscribed.

```sh
stet build -o tmp/demo/syncer
cd tmp/demo

python3 ../../example/servers.py 8025 &
sleep 1
export PROVIDER_URL=http://127.0.0.1:8025/provider PROVIDER_TOKEN=demo
export PREFERENCES_URL=http://127.0.0.1:8025/preferences PREFERENCES_TOKEN=demo

mkdir -p data/queue
cat > data/queue/january.json <<'END'
{"from": "news@team.example", "subject": "January", "body": "Hello!",
 "recipients": ["ann@Example.com", "bob@example.com", "cat@example.com"]}
END

./syncer sync
./syncer why ann@example.com
./syncer lift bob@example.com --at 2026-12-01T12:00:00Z
./syncer import ../../example/old.csv
./syncer export --suppressed
kill $!
```

After the build's own lines, it prints this. To start over, remove tmp/demo.

```text
(the provider would now mail cat@example.com)
january.json: 1 submitted, 2 suppressed
ann@example.com is suppressed:
  complaint, last at 2026-11-02T09:00:00.000Z
bob@example.com is not suppressed
../../example/old.csv: 2 read, 2 newly suppressed, 0 no longer suppressed
address,reason
ann@example.com,complaint
dan@example.com,hard bounce
eve@example.com,unsubscribe
```

## Running it

Build it with `stet release -o out/syncer`, and ship the whole of out/.

- `sync` pulls both feeds before each batch, and moves each finished batch to data/sent/. It's safe
  to run again after any failure. Give every batch a name that has never been used. Each number in
  a batch's line counts different normalized addresses. `--rate N` is the provider's limit in calls
  a minute, and is 600 by default.
- `sync --copy-to ADDRESS` adds a plain address to each batch that the run submits. It may be given
  more than once. Copies go in the batch's own call, after its own recipients, in normalized form and
  in the order given. The batch's file is untouched, and its line reads
  `news.json: 2 submitted, 1 suppressed, 1 copied`, where the first two numbers count its own
  recipients. An address that's suppressed, or is in the call already, isn't added or counted, so
  ask `why` if a copy is missing. A batch with none of its own recipients left gets no call.
- If the list is missing though data/sent/ has a batch, or data/tried/ a name's record, `sync` calls
  nobody and exits with 2. Restore the list if you can, or use `import --new` on an export.
  `sync --rebuild` starts a new one, which lacks the sign-ups, the imports and any events that the
  feeds have expired. That option makes no difference where there's a list.
- `lift` records that the person signed up again, and prints what still applies. `--at` is when they
  did so, and is required, so that an unsubscribe made since then still stands.
- A feed whose URL has changed is read from its beginning, and the list keeps all that it had. A
  list from a release that didn't record the URLs has both feeds read from their beginnings once.
- A long pull saves the list as it goes, even while it waits for a server. If it's stopped or
  killed, it loses at most the pages of its last two seconds of pulling, which don't include time
  spent saving. The next `sync` goes on from the pages that were kept.
- After a `sync` saves the list partway or fails to read a feed, or `import --new` starts a list,
  the commands other than `sync` warn on standard error that the list may be behind, until a `sync`
  has read both feeds to their ends.
- `--data DIR` uses another folder in place of data/. The list is its suppressions.json.

| Exit code | Meaning |
|-|-|
| 0 | Done |
| 1 | A batch stays in the queue, or the address is still suppressed after `lift` |
| 2 | A wrong option or setting, a missing list, a bad CSV file, or a file or an export that can't be read or written |
| 3 | A feed couldn't be read, so nothing more was submitted |

## Importing and exporting

Neither calls a server or needs its settings, and each takes a few seconds for a million addresses.

`import FILE` merges a CSV file into the list, whole or not at all. The file is UTF-8, and its header
names these three columns, in any order. Other columns are ignored.

    address,type,at
    ann@example.com,unsubscribe,2026-03-01T09:00:00Z
    ann@example.com,sign_up,2026-04-01T12:00:00+02:00

- A `complaint`, `hard_bounce`, `unsubscribe` or `soft_bounce` counts as it would from a feed, for
  every plain address in it. It needs at least one.
- A `sign_up` counts as `lift` would. Its address has to be plain as it stands, and its time can't be
  in the future.
- If any row is bad, each is named by its line on standard error, and nothing is imported.
- It prints how many rows it read, and how many addresses became suppressed or stopped being so.
  `--dry-run` prints the same, and changes nothing.
- A folder with no list needs `--new`, which starts one, and makes no difference otherwise. The next
  `sync` then reads both feeds from their beginnings.

`export` prints such a file. For each plain address, it has the latest complaint, hard bounce and
unsubscribe, every soft bounce, and the latest sign-up, sorted by address and then in that order.
It doesn't have the feeds' positions or data/tried/. `export --suppressed` prints `address,reason`
for each plain address that's suppressed, with its strongest reason. If either exits with anything
but 0, its output may be incomplete.

## A batch's name

The provider sends at most one batch under each name. So once a batch may have been sent, its name
belongs to that file's contents, byte for byte. That's after any try without a clear answer, even if
a later try is refused, and after a run that's killed during the call.

- The unchanged file is tried again. Other contents under its name are held without a call.
- A batch that only ever got 4xx answers can be corrected under its name.
- A confirmed name stays taken after data/sent/ is cleared. A new batch of that name is held,
  whatever is in it.
- A queued batch with the name of one in data/sent/ is dropped as `already sent` only if it matches
  both that file and the name's record. If it differs from either, it's held. The first limit below
  says what happens if there's no record.

This is recorded in data/tried/, which has a small file for each name. Don't clear that folder.

The file in data/sent/ is a copy of the bytes that were read for sending, which only its owner can
read. So a batch can be queued with `ln`, and its draft can be used again.

## Limits

- If a queued batch matches its file in sent/ and its name has no record, `sync` can't tell whether
  it went out. It may have needed no call, or been sent before the folder had tried/. It's held,
  unless everyone in it is suppressed, when it leaves with its ordinary line. Rename it to send it.
- A record shows that a batch was tried, and not that it arrived. One that was never confirmed, and
  then moved to sent/ because everyone in it was suppressed, is `already sent` if it's queued again.
- A data folder doesn't know the names that other data folders have used, or those of batches that
  were tried before it had tried/ and aren't in sent/. If you give other contents such a name, the
  provider may drop them while `sync` reports them as submitted.
- An unconfirmed batch can be retried with other copies, or none. If the earlier try did get through,
  the provider won't send the new copies, though `sync` counts them as copied.
- If the provider refuses a call because of a copy's address, the whole batch is held. Run `sync`
  again without that copy.
- Soft bounces are "repeated" only if three are in three different seconds of the clock, fractions
  dropped, and within 30 days by their exact times. They then suppress the address for good. One
  bounce that's reported in two different seconds still counts twice.
- The time to merge one address's soft bounces grows with the square of their number. 100,000 take
  under a second, but a million take well over a minute.
- `import` refuses a sign-up in the future, even from an export. A list can have one if the clock was
  wrong when it was recorded. To restore such an export, correct or delete that row.
- An export prints addresses exactly as they're kept, and anyone can type one into the preference
  page. A spreadsheet may run one that starts with `=`, `+` or `-` as a formula.
- `Ann@example.com` and `ann@example.com` are different addresses, though most mail hosts treat
  them as one. So are a domain's other spellings, such as `bücher.de` and `xn--bcher-kva.de`, or
  `example.com` and `example。com`. An event for one doesn't stop mail to the other.

## What the servers have to offer

Each gets its token as `Authorization: Bearer`. Both have `GET /events`, which starts at the
beginning, and `GET /events?after=CURSOR`, which goes on from an earlier page's `cursor`:

    {"events": [{"type": "complaint", "address": "ann@example.com", "at": "2027-01-04T09:00:00Z"}],
     "cursor": "c17", "has_more": false}

The types are `complaint`, `hard_bounce`, `unsubscribe` and `soft_bounce`. A page may be up to
16 MiB.

An event's address is split at white space and at each of `< > ( ) [ ] , ; : " \`, and a final dot is
taken off each piece. The event counts for every piece that's a plain address, so one for
`rfc822; ann@example.com` counts for Ann. If none is, it's kept with a warning, and matches nobody.
A batch's recipients have to be plain addresses as they stand.

The provider also has `POST /batches`, whose body is like a queued batch. The `Idempotency-Key` is
the batch's file name, percent-encoded. The provider has to send at most once for each key, and to
answer a repeat with a 2xx even if it has other recipients.

## What's proved, and what's tested

The rules about a whole run are at the end of src/main.stet, and hold for every command.

**Proved of each batch that's submitted:**
- Both feeds have been read to their ends first, and again since the run's previous batch. No page
  is skipped: each request uses the cursor of that feed's previous page, or else the saved one. If
  that one came from another URL, the feed is read from its beginning.
- The list has been saved, with every event of those pages, and suppresses none of the recipients.
- No recipient was suppressed when the run began. None has a complaint or a hard bounce in those
  pages, or an unsubscribe that no later sign-up cancels.
- It has the queued batch's message, and everyone in it who isn't suppressed, once each. It's posted
  to the provider with its name as the idempotency key.
- It also has each address that `--copy-to` named and that isn't suppressed, once each, and nobody
  else. At least one of its recipients is the batch's own, and those come before the copies. The
  order among the copies is only tested.

**Proved of the queue:** a batch moves to sent/ only if the provider has confirmed it, or everyone
in it is suppressed. What goes there is the version that was read for sending, even if its file was
replaced or removed during the call. If `sync` exits with 0, every batch that it listed has left
the queue. One leaves only if sent/ has a copy of it. Unless this run had it confirmed, or found
everyone in it suppressed, its name's record also has to have the hash of those very bytes.

**Proved of a batch's name:**
- Before a batch is submitted, a record of its name and its contents' hash is saved in tried/.
  Computing the hash is only tested.
- A batch is submitted, or moved to sent/, only if its name has no record, or has an unfinished one
  with the same hash.
- A record never gets another hash. It's marked as finished before its batch leaves the queue, and
  stays that way.
- A record is removed only if it wasn't there before the call, and each try was refused. Which
  answers count as refusals is only tested.

**Proved of each list that's saved,** even during a pull or after a feed has failed:
- It keeps every event that was loaded, has every one that was pulled or read from an imported file,
  and has no others. An address's latest complaint, hard bounce or unsubscribe stands for the
  earlier ones of its kind.
- A sign-up is never lost or moved back. Only `lift` and `import` add one, for an address and a time
  that they were given, and never in the future.
- If `sync` saves it without having read both feeds to their ends, or `import` starts it, it's marked
  as behind. On an existing list, `lift` and `import` leave that mark and the feeds' positions alone.
  Printing the warning is only tested.
- Its JSON reads back as the same list and cursors. Loading adds only the events that an earlier
  release saved under a longer text, for the addresses found in it.
- A new list is started only if the file is missing, and then only with `--rebuild` or `--new`, or
  if no batch was found in sent/ or tried/. Looking for one there is only tested.

**Proved of importing and exporting.** These are about the functions that merge a file's events and
sign-ups, and that pick what to export. Getting those from CSV, and printing them, is only tested.
- An import takes away no reason, except an unsubscribe that came before one of its sign-ups.
- Repeating it or reordering its rows leaves the same events and sign-ups on record for every plain
  address. That the saved file is the same byte for byte is only tested.
- It saves the list at most once. A dry run saves nothing and creates no folder.
- An export, imported into a new list, gives every plain address the same events and sign-ups as the
  original. It gives the same reasons too. That the two lists still agree after later events is only
  tested.
- `export --suppressed` has just the suppressed plain addresses, each with its strongest reason.
- An export writes no file, and succeeds only if its write to standard output did. Neither command
  uses the network.

**Proved of one address:**
- Each reason applies exactly when its events are on record, which for soft bounces means three in
  different seconds, within 30 days. The reason follows the order above, and merging an event never
  lowers it.
- Two soft bounces never count as repeated, however often each is reported within its second.
- A sign-up clears only that address's unsubscribe, and only an earlier one, even if the unsubscribe
  is pulled afterwards.
- Normalizing lowercases the domain, leaves the local part unchanged, and gives the same result when
  applied twice.

**Where the proofs stop.** They're about one run, and end at the calls that read and write a file or
make a request.
- They take the servers' word that a feed has no more, and that a batch was accepted.
- An event that a feed gets after its last page was read can't stop the next batch, which may be
  retried for three minutes.
- If an unconfirmed try did get through, the mail went to that try's recipients, whoever is in the
  retry.
- A file that's replaced in the moment between its last reading and its removal isn't noticed, so
  the new version is removed unsent.
- An event only counts for a recipient with the same normalized address.
- They don't say that a run finishes, or that a good batch is never held.

**Checked at run time:** every address in the list or in a batch is normalized, and every queued
recipient and every copy is a plain address.

**Only tested:**
- the names of the JSON fields, and refusing a malformed page or batch or a damaged list or record
- which addresses count as plain, and finding them in an event's address
- which URL and token each server gets, telling URLs apart by their SHA-256 hashes, how a cursor
  goes into a URL, and the files' paths
- which files count as batches, their order, noticing that sent/ has one's name, and batches that
  are links
- that the list and tried/ survive kills, power cuts and runs at the same time
- that every good batch goes out, and only once, which also depends on the provider's keys
- that a stopped pull loses two seconds at most
- retries and the rate limit
- which rows are bad and their line numbers, an import's counts, and an export's order
- what the commands print, and their other exit codes

One test compares sequences of events, lifts, imports, restores, syncs, copies, outages, moved feeds
and power cuts with a plain model. Another does so for a batch's name, with edits, kills and every
kind of answer.
