# Notes

## Rules that must always hold
1. A submitted batch never contains an address whose normalized form is suppressed.
2. Before each batch is submitted, both feeds are read to their ends, and every suppression from a
   pulled event is saved.
3. No page of a feed is skipped, however a pull is stopped, and even if the feed's URL changes.
4. No event or sign-up that has been saved is ever lost, by a later save, a new URL or an import.
5. A complaint outranks a hard bounce, which outranks an unsubscribe, which outranks repeated soft
   bounces. No event lowers a complaint to a weaker reason.
6. A sign-up, whether from `lift` or an import, clears only an unsubscribe, and only one that came
   before it.
7. Two reports of a soft bounce in the same second never count as two.
8. Normalizing an address lowercases its domain, leaves its local part unchanged, and gives the same
   result when applied twice.
9. An event counts for every plain address in it, and for no other.
10. Everyone in a batch who isn't suppressed gets its message as it was queued, with or without
    copies, and nobody gets it twice.
11. A copy is never the only reason for a call.
12. A batch's name stands for one file's bytes. A batch is never reported as submitted when other
    bytes may have been sent under its name from this folder, and it's dropped as already sent only
    if its own were tried under that name.
13. Once a batch may have been sent, a missing list is started again only if the operator asks.
14. An import takes effect whole or not at all, even if it's killed. Repeating it or reordering its
    rows gives the same list.
15. An export, imported into a new list, gives every plain address the same reasons as the original
    does, also after the same later events and sign-ups.
16. An export never exits with 0 unless all its output was written.

## Other rules

### The list and the feeds
- Events and sign-ups are ordered by when they happened, not by when they arrived, and an unsubscribe
  wins a tie. So one that a feed dates in the future can't be lifted until then.
- `lift` records a sign-up even if the address isn't unsubscribed, and no command undoes it.
- Soft bounces for one address at the same instant are kept as one.
- Any change to a URL's text, even its query or a final slash, makes it another URL. A feed's old
  position is kept until the new URL has given one.
- `sync`, `lift` and `import` wait for each other, even in a dry run. `why` and `export` don't wait.
- Only `sync` pulls. `why`, `lift` and `export` refuse a folder that has no list. Every command
  refuses a damaged one, even with `--rebuild` or `--new`. A file that's valid JSON but has no list
  in it counts as damaged.

### Batches
- Batches go out in the order of their names. Only files that end in .json and don't start with a dot
  count, so write a batch under another name and then rename it.
- A plain address has no name, spaces, quotes, brackets or invisible characters. A batch with any
  other recipient, or with an unknown field, is malformed.
- Recipients are submitted in normalized form.
- An address that's both a batch's own recipient and a copy keeps its place and is counted as the
  batch's own. One that's given twice as a copy keeps its first place.
- A batch that's malformed, refused or unconfirmed stays in the queue and doesn't stop the others.
  An unconfirmed one may have been sent, so renaming it may send it twice.
- A call is tried up to four times, within three minutes.
- A try leaves a name free only if it never reached the provider, or got a 4xx that doesn't say that
  something was done. A redirect or any 5xx takes the name, even a 503 with Retry-After.
- A batch that never needed a call leaves its name free once sent/ is cleared. One that needs none
  after an unconfirmed try keeps its name for good.
- A batch whose record is damaged is held, even if it's in sent/ too. If a record can't be saved, the
  run stops.
- A file that replaces a batch while it's being sent is held. A batch that's removed during a run but
  before its turn isn't sent, and is reported as held.

### Importing
- `import` checks its file before it looks at the data folder, so a bad file creates nothing. A
  sign-up is in the future if it's later than that check.
- Column names and types are matched exactly, and no field is trimmed. A header may repeat only the
  names that are ignored. An empty file lacks the columns, but a header alone is a good file.
- A row with more or fewer fields than the header is bad, since a stray comma may have cut off an
  address. Only an empty line is blank, so a line of spaces or commas is a bad row.
- A bad row is named once, for its first fault.
