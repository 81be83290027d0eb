// The data folder, and the file in it that holds the suppression list.
import io
import json { Json }
import ./services { Source, UrlHash }
import ./suppressions { Event, Suppressions }

// The cursors are saved with the list, so that a crash can't move one past an event that was lost.
pub data State {
  provider_cursor: Text = "",
  preferences_cursor: Text = "",
  provider_url_hash: UrlHash = "",
  preferences_url_hash: UrlHash = "",
  list: Suppressions = Suppressions.new(),
  is_behind: Bool = false,  // a pull stopped short or an import began it, and none has ended since
}

pub State is Json { is_saved = true }

// How far a feed has been read, and at which URL. Earlier releases left the URL empty.
pub data Position { cursor: Text, url_hash: UrlHash }

pub fn State.position(self, source: Source) -> Position {
  match source {
    :provider => Position { cursor: @provider_cursor, url_hash: @provider_url_hash }
    :preferences => Position { cursor: @preferences_cursor, url_hash: @preferences_url_hash }
  }
}

pub fn State.set_position(edit self, source: Source, take position: Position) {
  Position { cursor, url_hash } = take position
  match source {
    :provider => (@provider_cursor, @provider_url_hash) = (cursor, url_hash)
    :preferences => (@preferences_cursor, @preferences_url_hash) = (cursor, url_hash)
  }
}

// What a run starts from, given what `load` returned.
pub spec fn or_empty(loaded: State?) -> State { loaded else State {} }

pub data DamagedList { reason: json.Error }

pub fn create_folder(folder: Path) { io.make_folders(folder) }

// Keeps out every other run that would change the folder, until the result is dropped.
pub fn lock(folder: Path) -> io.Lock { io.lock("{folder}/") }

// Whether the list has been loaded just once, from this folder, and after that was locked.
pub spec fn was_loaded_locked(folder: Path) -> Bool {
  load.calls.size == 1
    and load(folder) returned _
    and lock(folder) returned _
    and after lock(_) returned _ { load called }
}

fn list_file(folder: Path) -> Path { "{folder}/suppressions.json" }

// Returns none if no list has been saved yet. A damaged list is never taken for an empty one.
pub fn load(folder: Path) -> State? {
  claim before io.read(path, _) { path == list_file(folder) }
  claim if succeeds and result is none { io.read failed io.Error { reason: :missing, .. } }
  claim if succeeds and result is some(state) {
    last io.read returned saved
      and last decode returned stored
      and json.means_as_saved(json.unmarked(saved), stored)
      and identical(state, State { ..stored, list: state.list })
      and state.list.only_adds_to(stored.list)
      and every event: Event {
        state.list.includes(event)
          == (stored.list.includes(event) or stored.list.includes_wrapped(event))
      }
  }

  saved = io.read(list_file(folder)) catch io.Error { reason: :missing, .. } { return none }

  var state = decode(saved) catch reason { fail DamagedList { reason } }
  state.list.unwrap_addresses()
  state
}

// State's fields have defaults, so a file with cursors and no list would read as an empty list that
// is past every complaint. These have none, and tell that from a list that really is empty.
data Outline is Json { list: ListOutline }
data ListOutline is Json { histories: Map<Text, json.RawJson> }

fn decode(saved: [u8]) -> State {
  state = json.decode_saved<State>(saved)
  if state.list.is_empty() { _ = json.decode<Outline>(saved) }
  state
}

// The file is replaced whole, and survives a power cut once this returns.
pub fn save(folder: Path, state: State) {
  claim if succeeds { io.save returned _ }
  claim before io.save(path, contents, is_durable) {
    path == list_file(folder) and json.spells(contents, state) and is_durable
  }

  claim never uses files except [io.save]

  io.save(list_file(folder), json.encode(state))
}

// The next run loads just what this one saved.
pub proof fn saved_state_reads_back(state: State) {
  claim json.decode_saved<State>(json.encode(state)) == state
}
