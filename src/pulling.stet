// Pulls the two feeds into the list, and saves it as it goes.
import error
import tasks
import ./feed { Page }
import ./services { Services, Source }
import ./store { Position, State }
import ./suppressions { Event, Suppressions }

pub type FeedFailure = unreadable(Source, error.Error) | stuck(Source)

pub FeedFailure is Shown {
  fn text(self) -> LogLine {
    match self {
      :unreadable(source, e) => "can't read {source.feed_name}: {e}"
      :stuck(source) => "{source.feed_name} has more, but its cursor doesn't move on"
    }
  }
}

// How long a page may wait to be saved. A stopped pull may lose two seconds' worth, and a large
// list takes a good part of the rest to save.
const save_delay = 1500ms

// What a run has yet to save.
type Unsaved =
  | as_loaded                  // the last run may have died before its save was durable
  | pages(due: MonotonicTime)  // `due` is when the oldest of them has waited long enough
  | nothing

pub type Puller { folder: Path, pub readonly state: State, unsaved: Unsaved }

pub fn Puller.new(folder: Path, take state: State) -> Puller {
  Puller { folder, state, unsaved: :as_loaded }
}

// Pulls both feeds to their ends, and saves what they said.
pub fn Puller.catch_up(edit self, servers: Services) {
  require @unsaved is not :pages(_)

  claim has_just_what_was_pulled(@state, old @state)
  claim if succeeds {
    has_read_both_feeds() and @unsaved is :nothing and @is_saved(old self)
  }

  claim before Puller.next_page(_, via, source, from) {
    identical(via, servers) and is_position(source, from, cursor(old @state, servers, source))
  }

  claim if succeeds {
    every source: Source {
      is_position(source, cursor(@state, servers, source), cursor(old @state, servers, source))
    }
  }

  claim before store.save(folder, saved) {
    folder == old @folder and may_be_saved(saved, old @state)
  }

  {
    @pull(servers, :provider)
    @pull(servers, :preferences)
  } catch failure {
    @save(is_behind: true)  // The pages before the failure are kept.
    fail failure
  }

  @save(is_behind: false)
}

fn Puller.pull(edit self, servers: Services, source: Source) {
  claim has_just_what_was_pulled(@state, old @state)
  claim if succeeds { has_read_to_end(source) }
  claim if succeeds and @unsaved is :nothing { @is_saved(old self) }
  claim Puller.next_page called
  claim before Puller.next_page(_, via, asked, from) {
    identical(via, servers)
      and asked == source
      and is_position(source, from, cursor(old @state, servers, source))
  }

  claim if succeeds {
    is_position(source, cursor(@state, servers, source), cursor(old @state, servers, source))
  }

  claim every other: Source {
    other == source
      or (Puller.next_page(source: other) never called
        and @state.position(other) == old @state.position(other))
  }

  claim before store.save(folder, saved) {
    folder == old @folder
      and has_just_what_was_pulled(saved, old @state)
      and (Puller.next_page called or old @unsaved is :pages(_))
      and saved.is_behind
  }

  var visited = Set<Text>()
  loop {
    invariant has_just_what_was_pulled(@state, old @state)
    invariant Puller.next_page called or @unsaved == old @unsaved

    from = cursor(@state, servers, source)
    if visited.has(from) { fail FeedFailure.stuck(source) }
    visited.add(from)

    page = @next_page(servers, source, from) catch error.Error(e) {
      fail FeedFailure.unreadable(source, e)
    }

    if not page.events.is_empty() or page.cursor != from {
      if @unsaved is not :pages(_) { @unsaved = :pages(Clock.monotonic() + save_delay) }
      @state.list.merge_all(page.events)
      url_hash = servers.server(source).url_hash
      @state.set_position(source, Position { cursor: page.cursor, url_hash })
    }

    if not page.has_more { return }
  }
}

// Where a feed goes on from. A cursor means nothing at another URL, so that's read from its start.
pub fn cursor(state: State, servers: Services, source: Source) -> Text {
  position = state.position(source)
  if position.url_hash == servers.server(source).url_hash { position.cursor } else { "" }
}

// Fetches a page. That can take minutes, so the earlier ones are saved if they fall due meanwhile.
//
// The rules about pages name this and not `feed.fetch_page`. That runs in another task than the
// save, and a rule can't look back at another task's calls.
fn Puller.next_page(edit self, servers: Services, source: Source, from: Str) -> Page {
  claim if succeeds { feed.fetch_page(servers, source, from) returned result }
  claim feed.fetch_page.calls.size <= 1
  claim before feed.fetch_page(via, asked, start) {
    identical(via, servers) and asked == source and start == from
  }

  (_, page) = tasks.all(
    () => @save_when_due(),
    () => {
      fetched = feed.fetch_page(servers, source, from)
      tasks.cancel_siblings()
      fetched
    },
  )

  page
}

// Waits until the unsaved pages fall due, and saves them. A cancel only counts before then, or a
// feed that answers at once could put the save off again and again.
fn Puller.save_when_due(edit self) {
  :pages(due) = @unsaved else return
  if tasks.sleep(due - Clock.monotonic()) is :woke or Clock.monotonic() >= due {
    tasks.uncanceled(forever, () => @save(is_behind: true))
  }
}

fn Puller.save(edit self, is_behind: Bool) {
  if @unsaved is :nothing and @state.is_behind == is_behind { return }
  @state.is_behind = is_behind
  store.save(@folder, @state)
  @unsaved = :nothing
}

// ## Terms for the claims

pub spec fn includes_all_pulled(list: Suppressions) -> Bool {
  every Puller.next_page(_, _, _, _) returned page {
    every event in page.events { list.includes(event) }
  }
}

// Whether every event in the list was in an earlier one, or has been pulled.
pub spec fn adds_only_pulled(list: Suppressions, earlier: Suppressions) -> Bool {
  every known: Event {
    not list.includes(known)
      or earlier.includes(known)
      or any Puller.next_page(_, _, _, _) returned page { known.is_among(page.events) }
  }
}

// Whether the latest request to this feed got a page that said there was no more.
spec fn has_read_to_end(feed_source: Source) -> Bool {
  last Puller.next_page(source: feed_source) returned page and not page.has_more
}

pub spec fn has_read_both_feeds() -> Bool {
  has_read_to_end(:provider) and has_read_to_end(:preferences)
}

// Whether this is the cursor of the feed's latest page, or `start` if it hasn't been asked.
pub spec fn is_position(feed_source: Source, from: Str, start: Str) -> Bool {
  (Puller.next_page(source: feed_source) never called and from == start)
    or (last Puller.next_page(source: feed_source) returned page and from == page.cursor)
}

// Whether the feed's position is the earlier one, or else has the cursor and the URL of a page.
pub spec fn is_kept_or_given(feed_source: Source, state: State, earlier: State) -> Bool {
  position = state.position(feed_source)
  position == earlier.position(feed_source)
    or any Puller.next_page(_, servers, asked, _) returned page {
      asked == feed_source
        and page.cursor == position.cursor
        and servers.server(asked).url_hash == position.url_hash
    }
}

// Whether the state is an earlier one, with the events and a position of the pages pulled so far.
pub spec fn has_just_what_was_pulled(state: State, earlier: State) -> Bool {
  includes_all_pulled(state.list)
    and state.list.only_adds_to(earlier.list)
    and adds_only_pulled(state.list, earlier.list)
    and every source: Source { is_kept_or_given(source, state, earlier) }
}

// Whether it's also marked as behind, unless both feeds have been read.
pub spec fn may_be_saved(state: State, earlier: State) -> Bool {
  has_just_what_was_pulled(state, earlier)
    and Puller.next_page called
    and (state.is_behind or has_read_both_feeds())
}

pub spec fn was_last_saved(state: State) -> Bool {
  last store.save(_, saved) returned _ and identical(saved, state)
}

// Whether the state has just been saved, or else `earlier` had saved it and it hasn't changed.
spec fn Puller.is_saved(self, earlier: Puller) -> Bool {
  was_last_saved(@state)
    or (store.save never called
      and earlier.unsaved is :nothing
      and identical(@state, earlier.state))
}
