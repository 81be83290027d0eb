// A run of the sync command: pull and save, and then send each queued batch, pulling again between.
import io
import tasks
import ./address { Address }
import ./pulling { FeedFailure, Puller }
import ./queue
import ./sending { Sender }
import ./services { Services, Source }
import ./store { State }

// The list is missing from a folder that may have sent batches.
pub data LostList {}

// Returns the number of batches that were held. `copies` are added to each one that's submitted.
// Its failures are listed so that damage to one batch's files can't become one, and stop the rest.
pub fn sync(
  folder: Path,
  servers: Services,
  may_rebuild: Bool = false,
  copies: [Address] = [],
) -> Int fails io.Error | store.DamagedList | LostList | FeedFailure {
  // If none was held, every batch that was in the queue has left it.
  claim if succeeds and result == 0 {
    last queue.names returned names and every name in names { has_left_queue(name) }
  }

  // Main's rules about what's saved are proved from this one, and not from the code of a pull.
  claim before store.save(saved_in, saved) {
    store.was_loaded_locked(saved_in)
      and last store.load returned loaded
      and pulling.may_be_saved(saved, store.or_empty(loaded))
      and (loaded is not none or may_rebuild or last queue.may_have_sent_any returned false)
  }

  queue.create(folder)
  _lock = store.lock(folder)

  // Each process counts its own calls, and the run before this one may have just made its last.
  _ = tasks.sleep(servers.spacing)

  // A new list would lack the events that the feeds have expired, and the sign-ups.
  saved = store.load(folder)
  if saved is none and not may_rebuild and queue.may_have_sent_any(folder) { fail LostList {} }

  var puller = Puller(folder, saved else State {})
  sender = Sender { folder, servers, copies }
  names = queue.names(folder)
  puller.catch_up(servers)

  var held = 0
  for index, name in names {
    invariant pulling.was_last_saved(puller.state) and pulling.has_read_both_feeds()
    invariant every source: Source {
      last Puller.next_page(source: source) returned page
        and page.cursor == pulling.cursor(puller.state, servers, source)
    }

    invariant last store.load returned loaded
      and pulling.has_just_what_was_pulled(puller.state, store.or_empty(loaded))
    invariant held >= 0 and (held > 0 or every done in names[..index] { has_left_queue(done) })
    invariant index > 0 or services.Services.submit never called

    // The last batch may have drawn bounces and complaints already.
    if index > 0 { puller.catch_up(servers) }

    // Without this step, main's rule about those who were already suppressed is slow to prove.
    prove last store.load returned loaded and every person: Address {
      puller.state.list.suppresses(person) or not store.or_empty(loaded).list.suppresses(person)
    }

    if sender.send(name, puller.state.list) is :held(why) {
      Log.line("syncer: {name} stays in the queue: {why}")
      held += 1
    }
  }

  held
}

spec fn has_left_queue(batch_name: Str) -> Bool {
  queue.close_and_remove(name: batch_name) returned :left_queue
}
