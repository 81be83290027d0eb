# Suppression List Syncer

`syncer` is a command for a team that sends newsletters and account notices through a mail provider.
It keeps that mail from people who have complained or unsubscribed, and from addresses that bounce,
since mailing them hurts the team's reputation as a sender.

The provider and your preference page each report those events in a *feed*. `syncer sync` pulls both
feeds, merges them into one *suppression list*, and saves it. It then takes the suppressed addresses
out of each queued *batch*, which is one message and its recipients, and submits what's left to the
provider.

An address can be suppressed for four reasons. Strongest first, they are a complaint, a hard bounce,
an unsubscribe, and three soft bounces within 30 days. Each stops every batch, including account
notices. Only an unsubscribe can be lifted, when the person signs up again.

## Trying it

Run this from the top of a fresh checkout. It needs `stet` and Python 3, and sends no mail.
example/servers.py stands in for the provider, to which Ann has complained, and for the preference
page, where Bob has unsubscribed.

```sh
stet build -o tmp/demo/syncer
cd tmp/demo

python3 ../../example/servers.py 8025 &
sleep 1
export PROVIDER_URL=http://127.0.0.1:8025/provider PROVIDER_TOKEN=demo
export PREFERENCES_URL=http://127.0.0.1:8025/preferences PREFERENCES_TOKEN=demo

mkdir -p data/queue
cat > data/queue/january.json <<'END'
{"from": "news@team.example", "subject": "January", "body": "Hello!",
 "recipients": ["ann@Example.com", "bob@example.com", "cat@example.com"]}
END

./syncer sync
./syncer why ann@example.com
./syncer lift bob@example.com --at 2026-12-01T12:00:00Z
./syncer import ../../example/old.csv
./syncer export --suppressed
kill $!
```

After the build's own lines, it prints this. To start over, remove tmp/demo.

```text
(the provider would now mail cat@example.com)
january.json: 1 submitted, 2 suppressed
ann@example.com is suppressed:
  complaint, last at 2026-11-02T09:00:00.000Z
bob@example.com is not suppressed
../../example/old.csv: 2 read, 2 newly suppressed, 0 no longer suppressed
address,reason
ann@example.com,complaint
dan@example.com,hard bounce
eve@example.com,unsubscribe
```

## Everyday use

Build it with `stet release -o out/syncer`, and ship the whole of out/. For `sync`, set the four
variables of the example to your own servers and tokens. It keeps its files in data/, or in the
folder that `--data DIR` names.

| In the data folder | What it holds |
|-|-|
| suppressions.json | The list, and how far each feed has been read |
| queue/ | The batches that you want sent, each in a .json file like the example's |
| sent/ | A copy of each batch that's finished, which you may clear |
| tried/ | A small *record* for each name that mail may have gone out under, which you mustn't clear |

A *plain* address is one mailbox and nothing more, such as `ann@example.com`. Addresses are compared
in *normalized* form, which has the domain in lowercase.

| Exit code | Meaning |
|-|-|
| 0 | The command did its job. |
| 1 | A batch is *held*, so it stays in the queue, or the address is still suppressed after `lift`. |
| 2 | An option, a setting or a CSV file is wrong, the list is missing, or a file or an export can't be read or written. |
| 3 | A feed couldn't be read, so nothing more was submitted. |

### Sending

Put each batch in queue/, under a name that has never been used, and run `syncer sync`. A batch's
recipients have to be plain addresses as they stand. `sync` pulls both feeds before each batch, and
moves each finished one to sent/. It's safe to run again after any failure.

- It prints a line for each finished batch, and each number there counts different normalized
  addresses. A batch with none of its own recipients left gets no call.
- `--rate N` is the provider's limit in calls a minute, and is 600 by default.
- `--copy-to ADDRESS` adds a plain address to each batch that the run submits, and may be given more
  than once. Copies go in the batch's own call, after its own recipients, in normalized form and in
  the order given. The batch's file is untouched, and its line reads
  `news.json: 2 submitted, 1 suppressed, 1 copied`, where the first two numbers count its own
  recipients. An address that's suppressed, or is in the call already, isn't added or counted, so
  ask `why` if a copy is missing.
- The file in sent/ is a copy of the bytes that were read for sending, which only its owner can
  read. So a batch can be queued with `ln`, and its draft can be used again.

### Asking about an address, and lifting an unsubscribe

`why ADDRESS` lists each reason that applies to the address, strongest first.

`lift ADDRESS --at TIME` records that the person signed up again, and prints what still applies.
`--at` is when they did so, and can't be in the future. It's required, so that an unsubscribe made
since then still stands.

### Importing and exporting

Neither command calls a server or needs its settings, and each takes a few seconds for a million
addresses.

`import FILE` merges a CSV file into the list, whole or not at all. The file is UTF-8, and its header
names these three columns, in any order. Other columns are ignored.

    address,type,at
    ann@example.com,unsubscribe,2026-03-01T09:00:00Z
    ann@example.com,sign_up,2026-04-01T12:00:00+02:00

- A `complaint`, `hard_bounce`, `unsubscribe` or `soft_bounce` counts as it would from a feed, for
  every plain address in it. It needs at least one.
- A `sign_up` counts as `lift` would. Its address has to be plain as it stands, and its time can't be
  in the future.
- If any row is bad, each is named by its line on standard error, and nothing is imported.
- It prints how many rows it read, and how many addresses became suppressed or stopped being so.
  `--dry-run` prints the same, and changes nothing.
- A folder with no list needs `--new`, which starts one, and makes no difference otherwise. The next
  `sync` then reads both feeds from their beginnings.

`export` prints such a file. For each plain address, it has the latest complaint, hard bounce and
unsubscribe, every soft bounce, and the latest sign-up, sorted by address and then in that order.
It doesn't have the feeds' positions or tried/. `export --suppressed` prints `address,reason`
for each plain address that's suppressed, with its strongest reason. If either exits with anything
but 0, its output may be incomplete.

## What the servers have to offer

Each gets its token as `Authorization: Bearer`. Both have `GET /events`, which starts at the
beginning, and `GET /events?after=CURSOR`, which goes on from an earlier page's `cursor`:

    {"events": [{"type": "complaint", "address": "ann@example.com", "at": "2027-01-04T09:00:00Z"}],
     "cursor": "c17", "has_more": false}

The types are `complaint`, `hard_bounce`, `unsubscribe` and `soft_bounce`. A page may be up to
16 MiB.

An event's address is split at white space and at each of `< > ( ) [ ] , ; : " \`, and a final dot is
taken off each piece. The event counts for every piece that's a plain address, so one for
`rfc822; ann@example.com` counts for Ann. If none is, it's kept with a warning, and matches nobody.

The provider also has `POST /batches`, whose body is like a queued batch. The `Idempotency-Key` is
the batch's file name, percent-encoded. The provider has to send at most once for each key, and to
answer a repeat with a 2xx even if it has other recipients.

## When something goes wrong

### A batch is held because of its name

The provider sends at most one batch under each name. So once a batch may have been sent, its name
belongs to that file's contents, byte for byte, and its record in tried/ says so. That's after any
try without a clear answer, even if a later try is refused, and after a run that's killed during the
call.

- The unchanged file is tried again. Other contents under its name are held without a call.
- A batch that only ever got 4xx answers can be corrected under its name.
- A confirmed name stays taken after sent/ is cleared. A new batch of that name is held, whatever is
  in it.
- A queued batch with the name of one in sent/ is dropped as `already sent` only if it matches both
  that file and the name's record. If it differs from either, it's held. The limits below say what
  happens if there's no record.

### A pull is stopped, or the list may be behind

A long pull saves the list as it goes, even while it waits for a server. If it's stopped or killed,
it loses at most the pages of its last two seconds of pulling, which don't include time spent saving.
The next `sync` goes on from the pages that were kept.

If a `sync` saves the list partway or fails to read a feed, or `import --new` starts a list, the list
may be behind. That import and every later command but `sync` say so on standard error, until a
`sync` has read both feeds to their ends.

### The list is lost

If the list is missing though sent/ has a batch, or tried/ has a record, `sync` calls nobody and
exits with 2. Restore the list if you can, or use `import --new` on an export. `sync --rebuild`
starts a new one, which lacks the sign-ups, the imports and any events that the feeds have expired.
That option makes no difference where there's a list.

### A feed has moved, or the list is from an older release

A feed whose URL has changed is read from its beginning, and the list keeps all that it had. A list
from a release that didn't record the URLs has both feeds read from their beginnings once.

An event that an older release saved under its whole text, such as `rfc822; ann@example.com`, counts
for the plain addresses in it too.

## Limits

### Addresses
- `Ann@example.com` and `ann@example.com` are different addresses, though most mail hosts treat
  them as one. So are a domain's other spellings, such as `bücher.de` and `xn--bcher-kva.de`, or
  `example.com` and `example。com`. An event for one doesn't stop mail to the other.
- An event for `'ann@example.com'`, for `"ann"@example.com` or for her address with an invisible
  character in it doesn't stop mail to Ann. The first gives no warning, and nor do the others if the
  event has a plain address beside them.
- Soft bounces are "repeated" only if three are in three different seconds of the clock, fractions
  dropped, and within 30 days by their exact times. They then suppress the address for good. One
  bounce that's reported in two different seconds still counts twice.
- The time to merge one address's soft bounces grows with the square of their number. 100,000 take
  under a second, but a million take well over a minute.

### Feeds and the list
- An event that a feed gets after its last page was read can't stop the next batch. The provider's
  feed is read first, so it goes stale while the preference page is slow, and the batch may then be
  retried for three minutes.
- One event with an unknown type, a missing field or a time with no zone stops all mail, since it may
  hide a complaint. `sync` keeps the pages before it, and exits with 3 until the server mends it.
- A new token doesn't restart a feed. If it's for another account at the same URL, the feed goes on
  from the old account's cursor, and may skip the new one's first events.
- A pull that's stopped before it has saved anything leaves the list as it was, with no new warning.
- `import` waits for a running `sync`, so an imported complaint doesn't stop that run's batches.
- A running `sync` doesn't notice a list that's copied over its own, and may save over it. So restore
  a list only while nothing is running.
- If the list is lost while sent/ and tried/ are still empty, `sync` starts a new one without a word.
  It lacks whatever had been imported or lifted.

### Batches
- If a queued batch matches its file in sent/ and its name has no record, `sync` can't tell whether
  it went out. It may have needed no call, or been sent before the folder had tried/. It's held,
  unless everyone in it is suppressed, when it leaves with its ordinary line. Rename it to send it.
- A record shows that a batch was tried, and not that it arrived. One that was never confirmed, and
  then moved to sent/ because everyone in it was suppressed, is `already sent` if it's queued again.
- A run that's stopped while it waits to retry takes the batch's name, even after a 429, when nothing
  was sent. A corrected batch is then held until it's renamed.
- A data folder doesn't know the names that other data folders have used, or those of batches that
  were tried before it had tried/ and aren't in sent/. If you give other contents such a name, the
  provider may drop them while `sync` reports them as submitted.
- If an unconfirmed try did get through, the mail went to that try's recipients, but the batch's line
  describes the retry. A retry may have other copies, or none. A new copy, or someone who has been
  lifted since, is counted and gets nothing. If everyone has been suppressed since, the line says
  `0 submitted` of a batch that went out.
- If the provider refuses a call because of a copy's address, the whole batch is held. Run `sync`
  again without that copy.
- A file that's replaced in the moment between its last reading and its removal isn't noticed, so
  the new version is removed unsent.
- A batch that's a symbolic link to a file outside queue/ is held.

### Exports
- `import` refuses a sign-up in the future, even from an export. A list can have one if the clock was
  wrong when it was recorded. To restore such an export, correct or delete that row.
- An export prints addresses exactly as they're kept, and anyone can type one into the preference
  page. A spreadsheet may run one that starts with `=`, `+` or `-` as a formula.

## What's proved

`stet prove` proves all of this section, for every input. The rules about a whole run are at the end
of src/main.stet, and hold for every command.

The proofs are about one run, and end at the calls that read and write a file or make a request. They
take the servers' word that a feed has no more, and that a batch was accepted. They count an event
only for a recipient with the same normalized address. They don't say that a run finishes, or that a
good batch is never held. The limits above still apply.

### Each batch that's submitted
- Both feeds have been read to their ends first, and again since the run's previous batch. No page
  is skipped: each request uses the cursor of that feed's previous page, or else the saved one. If
  that one came from another URL, the feed is read from its beginning.
- The list has been saved, with every event of those pages, and suppresses none of the recipients.
- No recipient was suppressed when the run began. None has a complaint or a hard bounce in those
  pages, or an unsubscribe that no later sign-up cancels.
- It has the queued batch's message. It goes to everyone in that batch or named by `--copy-to` who
  isn't suppressed, once each, and to nobody else.
- At least one of its recipients is the batch's own, and those come before the copies.
- It's posted to the provider with its name as the idempotency key.

### The queue and the records
- A batch moves to sent/ only if the provider has confirmed it, or everyone in it is suppressed. What
  goes there is the version that was read for sending, even if its file was replaced or removed
  during the call.
- A batch leaves the queue only if sent/ has a copy of it. Unless this run had it confirmed, or found
  everyone in it suppressed, its name's record also has to have the hash of those very bytes.
- If `sync` exits with 0, every batch that it listed has left the queue.
- Before a batch is submitted, a record of its name and its contents' hash is saved in tried/.
- A record is closed before its batch leaves the queue. It's never opened again, and never gets
  another hash.
- A batch is submitted, or moved to sent/, only if its name has no record, or has an open one with
  the same hash.
- A record is removed only if it wasn't there before the call, and each try was refused.

### Each list that's saved, even during a pull or after a feed has failed
- It keeps every event that was loaded, has every one that was pulled or read from an imported file,
  and has no others. An address's latest complaint, hard bounce or unsubscribe stands for the
  earlier ones of its kind.
- A sign-up is never lost or moved back. Only `lift` and `import` add one, for an address and a time
  that they were given, and never in the future.
- If `sync` saves it without having read both feeds to their ends, or `import` starts it, it's marked
  as behind. On an existing list, `lift` and `import` leave that and the feeds' positions alone.
- Its JSON reads back as the same list and cursors. Loading adds only the events that an older
  release saved under a longer text, for the addresses found in it.
- A new list is started only if the file is missing, and then only with `--rebuild` or `--new`, or
  if no batch was found in sent/ or tried/.

### Importing and exporting
These are about the events and sign-ups that are merged or picked for export, and not their CSV text.
- An import takes away no reason, except an unsubscribe that came before one of its sign-ups.
- Repeating it or reordering its rows leaves every plain address the same events and sign-ups.
- It saves the list at most once. A dry run saves nothing and creates no folder.
- An export, imported into a new list, gives every plain address the same events, sign-ups and
  reasons as the original.
- `export --suppressed` has just the suppressed plain addresses, each with its strongest reason.
- An export writes no file, and succeeds only if its write to standard output did. Neither command
  uses the network.

### One address
- Each reason applies exactly when the list has its events, which for soft bounces means three in
  different seconds, within 30 days. The strongest takes precedence, and merging an event never
  lowers it.
- Two soft bounces never count as repeated, however often each is reported within its second.
- A sign-up clears only that address's unsubscribe, and only an earlier one, even if the unsubscribe
  is pulled afterwards.
- Normalizing lowercases the domain, leaves the local part unchanged, and gives the same result when
  applied twice.

## What's only checked or tested

The program checks as it runs that every address in the list or in a batch is normalized, and that
every queued recipient and every copy is a plain address.

The rest of this section is only tested.
- **Addresses.** Tests cover which ones count as plain, and finding them in an event's address.
- **Servers.** Tests cover which URL and token each gets, telling URLs apart by their SHA-256 hashes,
  how a cursor goes into a URL, retries, the rate limit, and which answers count as refusals.
- **Files.** Tests cover their paths, the names of the JSON fields, and refusing a malformed page or
  batch or a damaged list or record. They also cover looking in sent/ and tried/ when the list is
  missing.
- **Batches.** Tests cover which files count as batches, their order, batches that are links,
  noticing that sent/ has one's name, computing its hash, and the order among its copies. They show
  that every good batch goes out, and only once, which also depends on the provider's keys.
- **Crashes.** Tests show that the list and tried/ survive kills, power cuts and runs at the same
  time, and that a stopped pull loses two seconds at most.
- **CSV.** Tests cover reading and printing it, which rows are bad and their line numbers, an import's
  counts, and an export's order. They show that a repeated or reordered import saves the same file
  byte for byte, and that a restored list still agrees with its original after later events.
- **Output.** Tests cover what the commands print, including the warning that the list may be behind,
  and their other exit codes.

One test compares sequences of events, lifts, imports, restores, syncs, copies, outages, moved feeds
and power cuts with a plain model. Another does so for a batch's name, with edits, kills and every
kind of answer.

`stet test --scripts` runs them all. Each module's tests are beside it in src/, those that run whole
commands on a simulated machine are in src/scenes/, and the scripts in test/ run the built program.
