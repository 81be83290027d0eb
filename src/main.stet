// syncer [--data DIR] sync [--rate N] [--rebuild] [--copy-to ADDRESS]...
// syncer [--data DIR] why ADDRESS
// syncer [--data DIR] lift ADDRESS --at TIME
// syncer [--data DIR] import FILE [--new] [--dry-run]
// syncer [--data DIR] export [--suppressed]
//
// The rules at the end of this file are proved of every command, including any that's added.
import cli
import io
import time
import ./address { Address }
import ./batch { Batch }
import ./entries
import ./explain { explain }
import ./feed
import ./records
import ./pulling { Puller }
import ./queue
import ./sending
import ./services
import ./sheet
import ./store
import ./sync

// Keeps a suppression list, and holds back mail to the addresses on it.
data Options {
  folder: cli.File?,  // the folder with the list and the queue (default: data)
  command: Command,
}

type Command =
  | sync(Sync)                          // pull new events, and submit the queued batches
  | why(address: address.Plain)         // list why an address is suppressed
  | lift(address: address.Plain, Lift)  // lift an unsubscribe, for someone who signed up again
  | import(file: cli.File, Import)      // merge a CSV file of events and sign-ups into the list
  | export(Export)                      // print the list as CSV

data Sync {
  rate: services.Rate = 600,  // make at most N calls a minute to the provider
  rebuild: Bool,  // start a missing list again from the feeds, even if batches have been sent
  copy_to: List<address.Plain>,  // add this address to each batch, unless it's suppressed
}

data Lift {
  at: time.Timestamp,  // when they signed up, as in 2027-03-01T09:00:00Z
}

data Import {
  new: Bool,      // start the list if the folder has none, even if batches have been sent
  dry_run: Bool,  // say what the import would do, and change nothing
}

data Export {
  suppressed: Bool,  // print just the suppressed addresses, each with its strongest reason
}

Options is cli.Cli { folder as "--data DIR", command as "COMMAND" }
Sync is cli.Cli { rate as "--rate N", copy_to as "--copy-to ADDRESS" }
Lift is cli.Cli { at as "--at TIME" }

type Refusal = no_list | no_list_for_import | future_sign_up | bad_setting(LogLine)

// Exits with 1 if a batch stays in the queue.
fn run_sync(folder: Path, given: Sync) -> u8 {
  claim if succeeds and result == 0 { last sync.sync returned 0 }

  servers = services.from_env(given.rate) catch e { fail Refusal.bad_setting("{e}") }
  copies = given.copy_to.map(text => address.normalize(text))

  // The rules about copies speak of the command line, and `sync` only sees this list.
  prove every person: Address { copies.has(person) == given.names_copy(person) }

  held = sync.sync(folder, servers, may_rebuild: given.rebuild, copies: copies)
  if held > 0 { 1 } else { 0 }
}

// An operator mustn't be led to think that nobody is suppressed, by naming the wrong folder or by
// a feed that hasn't been read to its end.
fn load_existing(folder: Path) -> store.State {
  state = store.load(folder) else fail Refusal.no_list
  warn_if_behind(state)
  state
}

fn warn_if_behind(state: store.State) {
  if state.is_behind {
    Log.line("syncer: the list may be behind, until a sync has read both feeds to their ends")
  }
}

// This exists for the rule that no saved sign-up is in the future, which compares each with a time
// that the run has read. That rule can't name `Clock.now`, because a pull's requests call it from
// another task, and a rule can't look back at another task's calls. Only the main task calls this.
fn current_time() -> Moment {
  claim last Clock.now() returned now and result == now

  Clock.now()
}

fn why(folder: Path, subject: Address) -> u8 {
  Console.print(explain(subject, load_existing(folder).list.history(subject)))
  0
}

// Exits with 1 if the address is still suppressed.
fn lift(folder: Path, person: Address, signed_up_at: Moment) -> u8 {
  // If it reports a result, the saved list has the sign-up.
  claim if succeeds {
    last store.save(_, saved) returned _
      and saved.list.history(person).signed_up_at is some(recorded)
      and recorded >= signed_up_at
      and (result == 0) == not saved.list.suppresses(person)
  }

  // Such a sign-up would cancel unsubscribes that haven't happened yet.
  if signed_up_at > current_time() { fail Refusal.future_sign_up }

  _lock = store.lock(folder)
  var state = load_existing(folder)
  state.list.sign_up(person, signed_up_at)
  store.save(folder, state)

  Console.print(explain(person, state.list.history(person)))
  if state.list.suppresses(person) { 1 } else { 0 }
}

fn import_file(folder: Path, file: cli.File, given: Import) -> u8 {
  claim if given.dry_run { store.create_folder never called and store.save never called }
  claim never uses files except [files.read, store.create_folder, store.lock, store.save]
  claim never uses network

  // The list is saved in one piece, and always before an import is reported as done.
  claim store.save.calls.size <= 1
  claim if succeeds and not given.dry_run { store.save returned _ }

  rows = sheet.read(io.read(file.path()), current_time())

  if given.new and not given.dry_run { store.create_folder(folder) }
  _lock: io.Lock? = store.lock(folder) catch io.Error { reason: :missing, .. } {
    // Only a dry run of --new can go on without a folder.
    if not (given.new and given.dry_run) { fail Refusal.no_list_for_import }
    none
  }

  saved = store.load(folder)
  if saved is none and not given.new { fail Refusal.no_list_for_import }

  var state = saved else store.State { is_behind: true }
  warn_if_behind(state)
  tally = entries.merge_into(edit state.list, rows.entries)
  if not given.dry_run { store.save(folder, state) }

  Console.print("{file.text()}: {rows.row_count} read, {tally}")
  0
}

fn export(folder: Path, given: Export) -> u8 {
  claim if succeeds { io.write_stdout returned _ }
  claim never uses files except [files.read]
  claim never uses network

  list = load_existing(folder).list
  text = if given.suppressed {
    sheet.of_reasons(list.reasons())
  } else {
    sheet.of_entries(entries.of(list))
  }

  io.write_stdout(text)
  0
}

fn run(options: Options) -> u8 {
  folder: Path = if options.folder is some(named) { named.path() } else { "data" }
  match options.command {
    :sync(given) => run_sync(folder, given)
    :why(text) => why(folder, address.normalize(text))
    :lift(text, given) => lift(folder, address.normalize(text), given.at.moment())
    :import(file, given) => import_file(folder, file, given)
    :export(given) => export(folder, given)
  }
}

const ways_to_recover: LogLine = "restore it, or use import --new or sync --rebuild"

fn main() -> u8 {
  // A sync that holds a batch, or fails partway, never looks like a success.
  claim if result == 0 { sync.sync never called or last sync.sync returned 0 }

  options = cli.read<Options>("syncer") catch e { return cli.report(e) }
  run(options) catch failure {
    match failure {
      Refusal(:no_list) => io.report(2, "syncer: the data folder has no suppression list yet")
      Refusal(:no_list_for_import) =>
        io.report(2, "syncer: the data folder has no suppression list, so use --new to start one")
      Refusal(:future_sign_up) => io.report(2, "syncer: --at is in the future")
      Refusal(:bad_setting(line)) => io.report(2, "syncer: {line}")
      sheet.BadSheet(e) => {
        for fault in e.faults { Log.line("syncer: line {fault.line}: {fault.problem}") }
        io.report(2, "syncer: nothing was imported")
      }
      store.DamagedList(e) => io.report(2, "syncer: suppressions.json is damaged: {e.reason}")
      io.Error(e) => io.report(2, "syncer: {e}")
      sync.LostList(_) => io.report(
        2,
        "syncer: the list is missing though batches may have been sent, so {ways_to_recover}",
      )
      pulling.FeedFailure(e) => io.report(3, "syncer: {e}")
    }
  }
}

// ## Rules: who gets no mail

// A submitted batch never contains an address that the saved list suppresses.
claim before services.Services.submit(_, _, outgoing) {
  last store.save(_, saved) returned _
    and every recipient in outgoing.recipients { not saved.list.suppresses(recipient) }
}

// Every event that has been pulled is in that list by then.
claim before services.Services.submit(_, _, _) {
  last store.save(_, saved) returned _ and pulling.includes_all_pulled(saved.list)
}

// Nobody who was suppressed when the run began gets mail.
claim before services.Services.submit(_, _, outgoing) {
  last store.load returned loaded and every recipient in outgoing.recipients {
    not store.or_empty(loaded).list.suppresses(recipient)
  }
}

// Nobody gets mail whose complaint or hard bounce the run has pulled, or whose unsubscribe it has
// pulled, unless a sign-up from after that was already on the list.
claim before services.Services.submit(_, _, outgoing) {
  last store.load returned loaded
    and every Puller.next_page(_, _, _, _) returned page {
      every event in page.events {
        not outgoing.recipients.has(event.address)
          or store.or_empty(loaded).list.allows_mail_after(event)
      }
    }
}

// ## Rules: reading the feeds

// Both feeds have been read to their ends by then, and again since any earlier batch, whether or
// not the provider confirmed that one.
claim before services.Services.submit(_, _, _) {
  pulling.has_read_both_feeds()
    and after services.Services.submit(_, _, _) returned _ { pulling.has_read_both_feeds() }
}

// A feed is always asked for the page after its latest one, in this run or the one that saved. If
// what's saved came from another URL, it's asked for its first.
claim before Puller.next_page(_, servers, source, cursor) {
  last store.load returned loaded and {
    saved = store.or_empty(loaded).position(source)
    has_moved = saved.url_hash != servers.server(source).url_hash
    pulling.is_position(source, cursor, if has_moved { "" } else { saved.cursor })
  }
}

// No cursor is saved without the events before it and the URL that it came from, even when a feed
// has failed.
claim before store.save(_, saved) {
  pulling.includes_all_pulled(saved.list)
    and last store.load returned loaded
    and every source: services.Source {
      pulling.is_kept_or_given(source, saved, store.or_empty(loaded))
    }
}

// A list that's saved is marked as behind unless both feeds have just been read to their ends.
// A command that reads no feed leaves the mark as it was, and marks a list that it starts.
claim before store.save(_, saved) {
  last store.load returned loaded
    and if Puller.next_page never called {
      saved.is_behind == (loaded is none or store.or_empty(loaded).is_behind)
    } else {
      saved.is_behind or pulling.has_read_both_feeds()
    }
}

// ## Rules: what's saved

// What's saved keeps every event that was loaded.
claim before store.save(_, saved) {
  last store.load returned loaded and saved.list.keeps(store.or_empty(loaded).list)
}

// It has no other events than those and the ones that were pulled, unless a file was imported. Then
// it has just what was loaded and all of that file's entries.
claim before store.save(_, saved) {
  last store.load returned loaded
    and if sheet.read never called {
      pulling.adds_only_pulled(saved.list, store.or_empty(loaded).list)
    } else {
      last sheet.read returned rows
        and entries.is_merge(saved.list, store.or_empty(loaded).list, rows.entries)
    }
}

// That's the file that the command line named for an import.
claim before sheet.read(contents, _) {
  last io.read(path, _) returned seen
    and seen == contents
    and any cli.read<Options>(_, _, _, _, _) returned options {
      options.command is :import(file, _) and path == file.path()
    }
}

// A saved sign-up is the one that was loaded, or one that `lift` or `import` was given, if that's
// later.
claim before store.save(_, saved) {
  last store.load returned loaded and every person: Address {
    was = store.or_empty(loaded).list.history(person).signed_up_at
    now = saved.list.history(person).signed_up_at
    now == was
      or (now is some(at)
        and at >= (was else at)
        and (was_asked_to_lift(person, at) or was_imported(person, at)))
  }
}

// Whether the command line gave this sign-up and its time, which isn't in the future.
spec fn was_asked_to_lift(person: Address, at: Moment) -> Bool {
  (any current_time() returned now { at <= now })
    and any cli.read<Options>(_, _, _, _, _) returned options {
      options.command is :lift(text, given)
        and Str(person) == address.normalized(text)
        and at == given.at.moment()
    }
}

// Whether the imported file has this sign-up, which isn't in the future.
spec fn was_imported(person: Address, at: Moment) -> Bool {
  (any current_time() returned now { at <= now })
    and last sheet.read returned rows
    and rows.entries.has(entries.Entry { address: person, kind: :sign_up, at })
}

// Once a batch may have been sent, a missing list stops every call and every save, until the
// operator asks for a new one.
claim before Puller.next_page(_, _, _, _) { has_list_or_may_start_one() }
claim before store.save(_, _) { has_list_or_may_start_one() }

spec fn has_list_or_may_start_one() -> Bool {
  (last store.load returned loaded and loaded is not none)
    or last queue.may_have_sent_any returned false
    or any cli.read<Options>(_, _, _, _, _) returned options {
      (options.command is :sync(given) and given.rebuild)
        or (options.command is :import(_, asked) and asked.new)
    }
}

// The list was loaded just once, from the folder that it's saved in, and after that was locked.
claim before store.save(folder, _) { store.was_loaded_locked(folder) }

// ## Rules: who gets mail

// What's submitted is the queued batch of that name, with everyone who isn't suppressed, once each.
// Anyone else in it was named by --copy-to, and is there once too.
claim before services.Services.submit(_, name, outgoing) {
  last store.save(_, saved) returned _
    and last queue.load(_, loaded_name) returned queued
    and loaded_name == name
    and outgoing == Batch { ..queued.batch, recipients: outgoing.recipients }
    and (every recipient in outgoing.recipients {
      (queued.batch.recipients.has(recipient) or was_asked_to_copy(recipient))
        and outgoing.recipients.count_of(recipient) == 1
    })
    and every recipient in queued.batch.recipients {
      saved.list.suppresses(recipient) or outgoing.recipients.has(recipient)
    }
}

// It also has everyone whom --copy-to named and who isn't suppressed.
claim before services.Services.submit(_, _, outgoing) {
  last store.save(_, saved) returned _ and every person: Address {
    not was_asked_to_copy(person)
      or saved.list.suppresses(person)
      or outgoing.recipients.has(person)
  }
}

// A copy is never the only reason for a call, and never comes before one of the batch's own.
claim before services.Services.submit(_, _, outgoing) {
  last queue.load returned queued
    and (any recipient in outgoing.recipients { queued.batch.recipients.has(recipient) })
    and every j, recipient in outgoing.recipients {
      not queued.batch.recipients.has(recipient)
        or every i in 0..j { queued.batch.recipients.has(outgoing.recipients[i]) }
    }
}

// Whether this run's command line gave this address to --copy-to.
spec fn was_asked_to_copy(person: Address) -> Bool {
  last cli.read<Options>(_, _, _, _, _) returned options
    and options.command is :sync(given)
    and given.names_copy(person)
}

spec fn Sync.names_copy(self, person: Address) -> Bool {
  any text in @copy_to { Str(person) == address.normalized(text) }
}

// ## Rules: sent/, and leaving the queue

// No batch is submitted if sent/ has one of that name.
claim before services.Services.submit(_, name, _) {
  last queue.standing(_, checked_name) returned :new and checked_name == name
}

// A batch moves to sent/ only if the provider has confirmed it, or everyone in it is suppressed.
// What goes there is the batch that was loaded, and not one that has taken its name since.
claim before queue.copy_to_sent(_, name, contents) { is_done(name, contents) }

spec fn is_done(name: Str, contents: [u8]) -> Bool {
  last store.save(_, saved) returned _
    and last queue.load(_, loaded_name) returned queued
    and loaded_name == name
    and queued.contents == contents
    and (services.Services.submit(name: name) returned :confirmed
      or every recipient in queued.batch.recipients { saved.list.suppresses(recipient) })
}

// A batch is removed only if sent/ has a copy.
claim before queue.close_and_remove(_, name, contents) {
  (last queue.copy_to_sent(_, copied_name, copied) returned _
      and copied_name == name
      and copied == contents)
    or (last queue.standing(_, checked_name) returned :same(sent)
      and checked_name == name
      and sent == contents)
}

// That doesn't show that there was a call. So those very bytes have to have been tried under its
// name, unless this run has seen them through.
claim before queue.close_and_remove(_, name, contents) {
  (last records.load(_, recorded_name) returned some(record)
      and recorded_name == name
      and record.sha256 == records.open_for(contents).sha256)
    or is_done(name, contents)
}

// ## Rules: a batch's name

// A batch is submitted, or taken for done, only if its name was free, or had an open record of the
// same contents.
claim before services.Services.submit(_, name, _) { sending.may_use_name(name) }
claim before queue.copy_to_sent(_, name, _) { sending.may_use_name(name) }

// Its record is saved before the call, so that it outlasts a kill during it.
claim before services.Services.submit(_, name, _) { sending.has_saved_record(name) }

// A record is never changed to other contents, and is never opened again.
claim before records.save(_, name, record) {
  last records.load(_, recorded_name) returned earlier
    and recorded_name == name
    and if earlier is some(was) {
      record.sha256 == was.sha256 and (record.is_closed or not was.is_closed)
    }
}

// A name is freed only if it was free before this call, and every try of the call was refused.
claim before records.remove(_, name) {
  last records.load(_, recorded_name) returned earlier
    and last services.Services.submit(_, submitted_name, _) returned :refused(_)
    and (recorded_name, submitted_name) == (name, name)
    and earlier is none
}

// ## Rules: no other way to write or send

claim never uses files except [
  files.read,
  records.save,
  records.remove,
  store.create_folder,
  store.lock,
  store.save,
  queue.create,
  queue.copy_to_sent,
  queue.close_and_remove,
]

claim never uses network except [feed.fetch_page, services.Services.submit]

// So the rules about pages see every request to a feed.
claim never uses feed.fetch_page except [Puller.next_page]
