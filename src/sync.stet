// A run of the sync command.
import error
import io
import ./feed
import ./services { Services, Source }
import ./store { State }

pub type FeedFailure = unreadable(Source, error.Error) | stuck(Source)

pub FeedFailure is Shown {
  fn text(self) -> LogLine {
    match self {
      :unreadable(source, e) => "can't read {source.feed_name}: {e}"
      :stuck(source) => "{source.feed_name} has more, but its cursor doesn't move on"
    }
  }
}

// `is_saved` is true if this run has saved `state` and hasn't changed it since.
type Run { folder: Path, services: Services, state: State, is_saved: Bool = false }

pub fn sync(folder: Path, services: Services) {
  io.make_folders(folder)
  _lock = store.lock(folder)
  var run = Run { folder, services, state: store.load(folder) else State {} }
  run.catch_up()
}

// Pulls both feeds to their ends, and saves what they said.
fn Run.catch_up(edit self) {
  for source in Source.all {
    @pull(source) catch failure {
      @save()  // The pages before the failure are kept.
      fail failure
    }
  }

  @save()
}

fn Run.pull(edit self, source: Source) {
  var visited = Set<Text>()
  loop {
    cursor = copy @state.cursor(source)
    if visited.has(cursor) { fail FeedFailure.stuck(source) }
    visited.add(cursor)

    page = feed.fetch_page(@services.client(source), cursor) catch e {
      fail FeedFailure.unreadable(source, e)
    }

    if not page.events.is_empty() or page.cursor != cursor {
      @is_saved = false
      @state.list.merge_all(page.events)
      @state.set_cursor(source, page.cursor)
    }

    if not page.has_more { return }
  }
}

// A run saves at least once, since the last one may have died before its save was durable.
fn Run.save(edit self) {
  if @is_saved { return }
  store.save(@folder, @state)
  @is_saved = true
}
