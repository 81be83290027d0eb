# Reviews

## 2027-01-07, at ed4c6c2

I ran the built program against a scripted provider and preference page. It has two bugs, both about
the files in sent/. Nobody whom the saved list suppressed was ever submitted.

### What I tried
- **Feeds:** odd addresses, times and cursors, repeated JSON keys, pages of 16 MiB and a byte more,
  a moved URL, a feed that's down, and the edges of 30 days and of a tied sign-up.
- **Sending:** 2xx, redirects, 4xx, 500, `Retry-After`, dropped and slow calls, `--rate 1`, three runs
  at once, and a kill or a replaced file during a call. Copies that were repeated, suppressed,
  refused, malformed or in the batch already.
- **Files:** links, a pipe, a folder and odd names in the queue, a damaged list or record, and a
  lost list.
- **CSV:** other encodings and line ends, stray quotes, a file given twice, `export` piped into
  `import`, and restoring times that differ by microseconds.
- **Size:** a million addresses import in 1 s, a batch of a million takes 2 s, and 50 small batches
  against that list take 12 to 17 s.

### Bugs
**1. A batch that was never sent is deleted as "already sent", with exit code 0.**

    # draft.json is a batch for bob@example.com, with the subject "Jan".
    ln draft.json data/queue/news.json
    syncer sync    # news.json: 1 submitted, 0 suppressed
    # Overwrite draft.json in place, as `>` does, with a batch for cat@example.com, "Feb".
    ln draft.json data/queue/news.json
    syncer sync    # news.json: already sent

- *Right answer:* the second batch is held, and `sync` exits with 1, as it does with `cp` in place of
  `ln`. README.md says that a name "belongs to that file's contents, byte for byte", and that other
  contents under it are held.
- *What it did:* it took the batch out of the queue, made no call, and exited with 0. Cat gets
  nothing, and nobody is told. sent/news.json holds "Feb", which never went out, and "Jan" is gone.
- *Without a link:* send news.json, add a forgotten recipient to sent/news.json, and copy that file
  to the queue. It's removed as "already sent" too, and the new recipient gets nothing.

**2. A batch that's queued as a symbolic link is sent, but sent/ doesn't get its contents.**

    # data/queue/news.draft is a batch for bob@example.com.
    ln -s news.draft data/queue/news.json
    syncer sync                # news.json: 1 submitted, 0 suppressed
    cat data/sent/news.json    # No such file or directory

- *Right answer:* sent/news.json has the bytes that were sent, or the batch is held. README.md says
  that what goes to sent/ "is the version that was read for sending".
- *What it did:* it exited with 0, and left a link in sent/ that leads nowhere. Once the draft is
  reused or deleted, the folder has no copy of what was sent. (A link that leads out of queue/ is
  held.)

### For the owner to decide
README.md or NOTES.md names each of these gaps. I tried them, and each could hurt a user.
1. **A complainer can get mail under another spelling.** After complaints for `Ann@example.com` and
   `a@xn--bcher-kva.de`, a batch went to `ann@example.com` and `a@bücher.de`. SPEC.md asks for the
   first. Complaints for `'ann@example.com'`, `"ann"@example.com`, or Ann's address with an invisible
   character didn't stop her mail either. The first of those gives no warning, and nor do the others
   if the event has a plain address beside them.
2. **A complaint that arrives during a retry doesn't stop it.** The first try got a 429, the feed
   then had Bob's complaint, and the second try went to Bob 5 s later.
3. **A file that's replaced just before its move is lost.** The new version went to sent/ unsent,
   and `sync` exited with 0. With a 20 MB batch, I could hit that moment over at least 10 ms.
4. **After an unconfirmed try, the printed line can be wrong.** If that try got through, a copy or a
   lifted address is counted in the retry, but gets nothing. If everyone has been suppressed since,
   the line says `0 submitted` of a batch that went out.
5. **A second data folder can reuse a name.** It reports other contents as submitted under a key
   that the provider has to drop.
6. **An archive mailbox can stop getting copies for good.** Three soft bounces in January 2025 still
   suppress it, `lift` can't undo that, and the only sign is `0 copied`. See the question in NOTES.md.
7. **One bad event stops all mail.** With `"address": null`, or a time with no zone, `sync` exits
   with 3, and can't get past that page until the server mends it. And one copy that the provider
   refuses holds its whole batch.
8. **An unsubscribe dated 2099 can't be lifted** until then.
9. **An export can hold a formula,** such as `=1+1@x.com`, that anyone could have typed into the
   preference page.
10. **A million soft bounces for one address take 147 s** to import. 100,000 take under a second.

## 2027-01-07, at 0f83b44

A second review of the same code, in the places that the first didn't look. I ran the built program
against scripted servers, and found two small bugs. Neither loses data or mails a suppressed address.
The first review's two bugs are still open.

### What I tried
- **Feeds:** the years 0 and 9999, a leap second and other spellings of a time, through `export` and
  `import`. Null fields, bad UTF-8, half a surrogate pair, and gzipped, chunked and cut-off pages.
- **Stopping:** SIGTERM, SIGINT and SIGHUP during a pull, a call and a wait. A full or closed standard
  output, and a write that fails after a batch is confirmed. 374 kills at random moments over 400
  batches, after which each batch had gone out and was in sent/, and no complaint was lost.
- **Pace:** repeated 429s at `--rate` 1 and 2, `Retry-After` on each side of the three minutes, and
  kept connections that the server drops.
- **Files:** the list, the data folder and each folder in it as a link, one data folder inside
  another's queue, permissions, and names that aren't UTF-8 or that look percent-encoded.
- **Input:** repeated and misplaced options, control characters in a message, repeated recipients,
  a CSV file inside a CSV field, and lone CRs.
- **Size:** a million events in 20,000 pages take 6 s, and 3,000 batches take 7 s, with `--rate` out
  of the way. A million bad rows are all named in 1 s. 200 batches against a million addresses take
  50 s, of which the default rate accounts for about 40.

### Bugs
**1. One damaged file in tried/ can stop every later batch, on every run.** It takes a batch that's
in both queue/ and sent/, as after a kill during its move, or when it's queued twice.

    # data/queue/1.json is a good batch.
    syncer sync                        # 1.json: 1 submitted, 0 suppressed
    cp data/sent/1.json data/queue/
    : > data/tried/1.json
    # Queue 2.json, a good batch for cat@example.com.
    syncer sync                        # syncer: a file in tried/ is damaged: must be JSON, but is empty

- *Right answer:* 1.json is held by name, 2.json goes out, and `sync` exits with 1. NOTES.md says "A
  batch whose file in tried/ is damaged is held", and stops the run only if that file can't be saved.
  That's also what happens once sent/1.json is removed.
- *What it did:* it exited with 2 and never submitted 2.json, and the next run did the same. The
  message names neither the batch nor the file, and README.md says not to clear tried/.

**2. A batch's line counts a repeated recipient once if they're mailed, but each time if they're
suppressed.** Ann has complained, and 1.json lists ann@example.com twice and bob@example.com twice.

- *Right answer:* `1.json: 1 submitted, 1 suppressed`. README.md says that both numbers count the
  batch's own recipients, and it has two.
- *What it did:* it printed `1.json: 1 submitted, 2 suppressed`, which adds up to neither the two
  people nor the four entries. The call itself was right.

### For the owner to decide
Each of these follows from a rule or a gap in README.md or NOTES.md, and isn't in the list above. I
tried them, and each could hurt a user.
1. **An imported complaint doesn't stop a `sync` that's running.** I imported Bob's complaint during
   the first of five batches. `import` waited, and the other four went to Bob.
2. **Two soft bounces can suppress an address for good.** An old CSV file had Bob's two to the
   second, and the feed had the same two to the millisecond. After `import --new` and `sync` they
   counted as four, and `lift` can't undo that.
3. **A batch that needed no call is "already sent" when it's queued again.** welcome.json was for
   Bob alone, who had unsubscribed, so it moved to sent/. I lifted that and queued the same file. It
   was removed with `already sent` and exit code 0, and Bob got nothing.
4. **A `sync` that's stopped during a pull keeps none of it, and leaves no warning.** With a backlog
   of 100 pages, three runs of `timeout 5 syncer sync` each read about 45, from the same start. `why`
   then said that a complainer on the first page "is not suppressed", and not that the list may be
   behind. Under a scheduler's time limit, a long backlog would never be finished.
5. **A list that's lost before the first batch is started again without a word.** I imported Cat's
   complaint and removed suppressions.json. `sync` mailed Cat, and exited with 0.
6. **A list that's restored during a `sync` is overwritten.** I copied a backup with Bob's complaint
   over suppressions.json during the first batch. The run saved its own list over it, and mailed Bob.
7. **A token for another account keeps the old account's cursor.** At the same URL, with cursors that
   are numbers, the new account's first events were skipped, and a complainer got mail.
8. **A slow preference feed leaves the provider's feed stale.** It asked for a wait of two minutes,
   the provider's feed got Bob's complaint meanwhile, and the batch's first try went to Bob.
9. **A `lift` for the wrong address can't be undone.** It's accepted for someone who isn't suppressed,
   and it cancelled their earlier unsubscribe when that was pulled.
10. **Ctrl-C during the wait after a 429 takes the batch's name,** though nothing was sent. The
    corrected batch is held until it's renamed.
