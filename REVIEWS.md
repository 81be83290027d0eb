# Reviews

## 2027-01-07, at ed4c6c2

I ran the built program against a scripted provider and preference page. It has two bugs, both about
the files in sent/. Nobody whom the saved list suppressed was ever submitted.

### What I tried
- **Feeds:** odd addresses, times and cursors, repeated JSON keys, pages of 16 MiB and a byte more,
  a moved URL, a feed that's down, and the edges of 30 days and of a tied sign-up.
- **Sending:** 2xx, redirects, 4xx, 500, `Retry-After`, dropped and slow calls, `--rate 1`, three runs
  at once, and a kill or a replaced file during a call. Copies that were repeated, suppressed,
  refused, malformed or in the batch already.
- **Files:** links, a pipe, a folder and odd names in the queue, a damaged list or record, and a
  lost list.
- **CSV:** other encodings and line ends, stray quotes, a file given twice, `export` piped into
  `import`, and restoring times that differ by microseconds.
- **Size:** a million addresses import in 1 s, a batch of a million takes 2 s, and 50 small batches
  against that list take 12 to 17 s.

### Bugs
**1. A batch that was never sent is deleted as "already sent", with exit code 0.**

    # draft.json is a batch for bob@example.com, with the subject "Jan".
    ln draft.json data/queue/news.json
    syncer sync    # news.json: 1 submitted, 0 suppressed
    # Overwrite draft.json in place, as `>` does, with a batch for cat@example.com, "Feb".
    ln draft.json data/queue/news.json
    syncer sync    # news.json: already sent

- *Right answer:* the second batch is held, and `sync` exits with 1, as it does with `cp` in place of
  `ln`. README.md says that a name "belongs to that file's contents, byte for byte", and that other
  contents under it are held.
- *What it did:* it took the batch out of the queue, made no call, and exited with 0. Cat gets
  nothing, and nobody is told. sent/news.json holds "Feb", which never went out, and "Jan" is gone.
- *Without a link:* send news.json, add a forgotten recipient to sent/news.json, and copy that file
  to the queue. It's removed as "already sent" too, and the new recipient gets nothing.

**2. A batch that's queued as a symbolic link is sent, but sent/ doesn't get its contents.**

    # data/queue/news.draft is a batch for bob@example.com.
    ln -s news.draft data/queue/news.json
    syncer sync                # news.json: 1 submitted, 0 suppressed
    cat data/sent/news.json    # No such file or directory

- *Right answer:* sent/news.json has the bytes that were sent, or the batch is held. README.md says
  that what goes to sent/ "is the version that was read for sending".
- *What it did:* it exited with 0, and left a link in sent/ that leads nowhere. Once the draft is
  reused or deleted, the folder has no copy of what was sent. (A link that leads out of queue/ is
  held.)

### For the owner to decide
README.md or NOTES.md names each of these gaps. I tried them, and each could hurt a user.
1. **A complainer can get mail under another spelling.** After complaints for `Ann@example.com` and
   `a@xn--bcher-kva.de`, a batch went to `ann@example.com` and `a@bücher.de`. SPEC.md asks for the
   first. Complaints for `'ann@example.com'`, `"ann"@example.com`, or Ann's address with an invisible
   character didn't stop her mail either. The first of those gives no warning, and nor do the others
   if the event has a plain address beside them.
2. **A complaint that arrives during a retry doesn't stop it.** The first try got a 429, the feed
   then had Bob's complaint, and the second try went to Bob 5 s later.
3. **A file that's replaced just before its move is lost.** The new version went to sent/ unsent,
   and `sync` exited with 0. With a 20 MB batch, I could hit that moment over at least 10 ms.
4. **After an unconfirmed try, the printed line can be wrong.** If that try got through, a copy or a
   lifted address is counted in the retry, but gets nothing. If everyone has been suppressed since,
   the line says `0 submitted` of a batch that went out.
5. **A second data folder can reuse a name.** It reports other contents as submitted under a key
   that the provider has to drop.
6. **An archive mailbox can stop getting copies for good.** Three soft bounces in January 2025 still
   suppress it, `lift` can't undo that, and the only sign is `0 copied`. See the question in NOTES.md.
7. **One bad event stops all mail.** With `"address": null`, or a time with no zone, `sync` exits
   with 3, and can't get past that page until the server mends it. And one copy that the provider
   refuses holds its whole batch.
8. **An unsubscribe dated 2099 can't be lifted** until then.
9. **An export can hold a formula,** such as `=1+1@x.com`, that anyone could have typed into the
   preference page.
10. **A million soft bounces for one address take 147 s** to import. 100,000 take under a second.
