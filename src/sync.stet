// A run of the sync command: pull, save, and then filter and submit each queued batch.
import error
import io
import tasks
import ./address { Address }
import ./feed
import ./queue
import ./sending { Sender }
import ./services { Services, Source }
import ./store { Position, State }
import ./suppressions { Event, Suppressions }

pub type FeedFailure = unreadable(Source, error.Error) | stuck(Source)

pub FeedFailure is Shown {
  fn text(self) -> LogLine {
    match self {
      :unreadable(source, e) => "can't read {source.feed_name}: {e}"
      :stuck(source) => "{source.feed_name} has more, but its cursor doesn't move on"
    }
  }
}

// The list is missing from a folder that may have sent batches.
pub data LostList {}

// How long a page may wait to be saved. A stopped pull may lose two seconds' worth, and a large
// list takes a good part of the rest to save.
const save_delay = 1500ms

// `is_saved` is true if this run has saved `state` and hasn't changed it since. `save_by` is when
// the oldest page that isn't saved falls due.
type Run {
  folder: Path,
  services: Services,
  state: State,
  is_saved: Bool = false,
  save_by: MonotonicTime? = none,
}

// Returns the number of batches that were held. `copies` are added to each one that's submitted.
// Its failures are listed so that damage to one batch's files can't become one, and stop the rest.
pub fn sync(
  folder: Path,
  services: Services,
  may_rebuild: Bool = false,
  copies: [Address] = [],
) -> Int fails io.Error | store.DamagedList | LostList | FeedFailure {
  // If none was held, every batch that was in the queue has left it.
  claim if succeeds and result == 0 {
    last queue.names returned names and every name in names { has_left_queue(name) }
  }

  // Main's rules about what's saved are proved from this one, and not from the code of a pull.
  claim before store.save(saved_in, saved) {
    store.was_loaded_locked(saved_in)
      and last store.load returned loaded
      and may_be_saved(saved, store.or_empty(loaded))
      and (loaded is not none or may_rebuild or last queue.may_have_sent_any returned false)
  }

  queue.create(folder)
  _lock = store.lock(folder)

  // Each process counts its own calls, and the run before this one may have just made its last.
  _ = tasks.sleep(services.spacing)

  // A new list would lack the events that the feeds have expired, and the sign-ups.
  saved = store.load(folder)
  if saved is none and not may_rebuild and queue.may_have_sent_any(folder) { fail LostList {} }

  var run = Run { folder, services, state: saved else State {} }
  sender = Sender { folder, servers: services, copies }
  names = queue.names(folder)
  run.catch_up()

  var held = 0
  for index, name in names {
    invariant was_last_saved(run.state) and includes_all_pulled(run.state.list)
    invariant has_read_both_feeds()
    invariant every source: Source {
      last feed.fetch_page(source: source) returned page and page.cursor == run.cursor(source)
    }

    invariant last store.load returned loaded
      and run.state.list.only_adds_to(store.or_empty(loaded).list)
      and adds_only_pulled(run.state.list, store.or_empty(loaded).list)
      and every source: Source { is_kept_or_given(source, run.state, store.or_empty(loaded)) }
    invariant held >= 0 and (held > 0 or every done in names[..index] { has_left_queue(done) })
    invariant index > 0 or services.Services.submit never called

    // The last batch may have drawn bounces and complaints already.
    if index > 0 { run.catch_up() }

    // Without this step, main's rule about those who were already suppressed is slow to prove.
    prove last store.load returned loaded and every person: Address {
      run.state.list.suppresses(person) or not store.or_empty(loaded).list.suppresses(person)
    }

    if sender.send(name, run.state.list) is :held(why) {
      Log.line("syncer: {name} stays in the queue: {why}")
      held += 1
    }
  }

  held
}

spec fn has_left_queue(batch_name: Str) -> Bool {
  queue.close_and_remove(name: batch_name) returned :left_queue
}

// ## Pulling

pub spec fn includes_all_pulled(list: Suppressions) -> Bool {
  every feed.fetch_page(_, _, _) returned page {
    every event in page.events { list.includes(event) }
  }
}

// Whether every event in the list was in an earlier one, or has been pulled.
pub spec fn adds_only_pulled(list: Suppressions, earlier: Suppressions) -> Bool {
  every known: Event {
    not list.includes(known)
      or earlier.includes(known)
      or any feed.fetch_page(_, _, _) returned page {
        any event in page.events { event.stands_for(known) }
      }
  }
}

// Whether the latest request to this feed got a page that said there was no more.
pub spec fn has_read_to_end(feed_source: Source) -> Bool {
  last feed.fetch_page(source: feed_source) returned page and not page.has_more
}

pub spec fn has_read_both_feeds() -> Bool {
  has_read_to_end(:provider) and has_read_to_end(:preferences)
}

// Whether this is the cursor of the feed's latest page, or `start` if it hasn't been asked.
pub spec fn is_position(feed_source: Source, cursor: Str, start: Str) -> Bool {
  (feed.fetch_page(source: feed_source) never called and cursor == start)
    or (last feed.fetch_page(source: feed_source) returned page and cursor == page.cursor)
}

// Whether the feed's position is the earlier one, or else has the cursor and the URL of a page.
pub spec fn is_kept_or_given(feed_source: Source, state: State, earlier: State) -> Bool {
  position = state.position(feed_source)
  position == earlier.position(feed_source)
    or any feed.fetch_page(servers, asked, _) returned page {
      asked == feed_source
        and page.cursor == position.cursor
        and servers.server(asked).url_hash == position.url_hash
    }
}

// Whether the state is an earlier one, with the events and a position of the pages pulled so far.
spec fn has_just_what_was_pulled(state: State, earlier: State) -> Bool {
  includes_all_pulled(state.list)
    and state.list.only_adds_to(earlier.list)
    and adds_only_pulled(state.list, earlier.list)
    and every source: Source { is_kept_or_given(source, state, earlier) }
}

// Whether it's also marked as behind, unless both feeds have been read.
spec fn may_be_saved(state: State, earlier: State) -> Bool {
  has_just_what_was_pulled(state, earlier)
    and feed.fetch_page called
    and (state.is_behind or has_read_both_feeds())
}

spec fn was_last_saved(state: State) -> Bool {
  last store.save(_, saved) returned _ and identical(saved, state)
}

// Where a feed goes on from. A cursor means nothing at another URL, so that's read from its start.
fn Run.cursor(self, source: Source) -> Text {
  Position { cursor, url_hash } = @state.position(source)
  if url_hash == @services.server(source).url_hash { cursor } else { "" }
}

// Pulls both feeds to their ends, and saves what they said.
fn Run.catch_up(edit self) {
  require @save_by is none

  claim if succeeds { has_read_both_feeds() and @save_by is none }
  claim before feed.fetch_page(servers, source, from) {
    identical(servers, old @services) and is_position(source, from, (old self).cursor(source))
  }

  claim every source: Source { is_kept_or_given(source, @state, old @state) }

  claim if succeeds {
    every source: Source {
      is_position(source, @cursor(source), (old self).cursor(source))
    }
  }

  claim if succeeds {
    includes_all_pulled(@state.list) and @state.list.only_adds_to(old @state.list)
  }

  claim if succeeds { adds_only_pulled(@state.list, old @state.list) }
  claim if succeeds {
    was_last_saved(@state)
      or (store.save never called and old @is_saved and identical(@state, old @state))
  }

  claim before store.save(folder, saved) {
    folder == old @folder and may_be_saved(saved, old @state)
  }

  {
    @pull(:provider)
    @pull(:preferences)
  } catch failure {
    @save(is_behind: true)  // The pages before the failure are kept.
    fail failure
  }

  @save(is_behind: false)
}

fn Run.pull(edit self, source: Source) {
  claim if succeeds { has_read_to_end(source) }
  claim feed.fetch_page called
  claim before feed.fetch_page(servers, asked, from) {
    identical(servers, old @services)
      and asked == source
      and is_position(source, from, (old self).cursor(source))
  }

  claim if succeeds {
    is_position(source, @cursor(source), (old self).cursor(source))
  }

  claim is_kept_or_given(source, @state, old @state)
  claim every other: Source {
    other == source
      or (feed.fetch_page(source: other) never called
        and @state.position(other) == old @state.position(other))
  }

  claim includes_all_pulled(@state.list) and @state.list.only_adds_to(old @state.list)
  claim adds_only_pulled(@state.list, old @state.list)
  claim if succeeds and @is_saved {
    was_last_saved(@state)
      or (store.save never called and old @is_saved and identical(@state, old @state))
  }

  claim before store.save(folder, saved) {
    folder == old @folder
      and has_just_what_was_pulled(saved, old @state)
      and (feed.fetch_page called or old @save_by is not none)
      and saved.is_behind
  }

  servers = copy @services  // The run changes while a request is under way.
  var visited = Set<Text>()
  loop {
    invariant has_just_what_was_pulled(@state, old @state)
    invariant feed.fetch_page called or @save_by == old @save_by

    cursor = @cursor(source)
    if visited.has(cursor) { fail FeedFailure.stuck(source) }
    visited.add(cursor)

    page = feed.fetch_page(servers, source, cursor, () => @save_when_due()) catch error.Error(e) {
      fail FeedFailure.unreadable(source, e)
    }

    if not page.events.is_empty() or page.cursor != cursor {
      @is_saved = false
      @save_by = @save_by else (Clock.monotonic() + save_delay)
      @state.list.merge_all(page.events)
      url_hash = @services.server(source).url_hash
      @state.set_position(source, Position { cursor: page.cursor, url_hash })
    }

    if not page.has_more { return }
  }
}

// Waits until `save_by`, and saves. A cancel only counts before then, or a feed that answers at
// once could put the save off again and again.
fn Run.save_when_due(edit self) {
  due = @save_by else return
  if tasks.sleep(due - Clock.monotonic()) is :woke or Clock.monotonic() >= due {
    tasks.uncanceled(forever, () => @save(is_behind: true))
  }
}

// A run saves at least once, since the last one may have died before its save was durable.
fn Run.save(edit self, is_behind: Bool) {
  @save_by = none
  if @is_saved and @state.is_behind == is_behind { return }
  @state.is_behind = is_behind
  store.save(@folder, @state)
  @is_saved = true
}
