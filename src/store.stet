// The data folder, and the file in it that holds the suppression list.
import io
import json { Json }
import ./services { Source }
import ./suppressions { Suppressions }

// The cursors are saved with the list, so that a crash can't move one past an event that was lost.
pub data State {
  provider_cursor: Text = "",
  preferences_cursor: Text = "",
  list: Suppressions = Suppressions.new(),
}

pub State is Json { is_saved = true }

pub fn State.cursor(self, source: Source) -> Str {
  match source {
    :provider => @provider_cursor
    :preferences => @preferences_cursor
  }
}

pub fn State.set_cursor(edit self, source: Source, cursor: Str) {
  match source {
    :provider => @provider_cursor = cursor
    :preferences => @preferences_cursor = cursor
  }
}

// What a run starts from, given what `load` returned.
pub spec fn or_empty(loaded: State?) -> State { loaded else State {} }

pub data DamagedList { reason: json.Error }

// Keeps out every other run that would change the folder, until the result is dropped.
pub fn lock(folder: Path) -> io.Lock { io.lock("{folder}/") }

// Returns none if no list has been saved yet. A damaged list is never taken for an empty one.
pub fn load(folder: Path) -> State? {
  saved = io.read("{folder}/suppressions.json") catch io.Error { reason: :missing, .. } {
    return none
  }

  json.decode_saved<State>(saved) catch reason { fail DamagedList { reason } }
}

// The file is replaced whole, and survives a power cut once this returns.
pub fn save(folder: Path, state: State) {
  io.save("{folder}/suppressions.json", json.encode(state))
}
