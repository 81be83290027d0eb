// The batches in the data folder. Each is a file in queue/, and moves to sent/ when it's done.
import io
import ./batch { Batch }

// Creates the data folder too, if it's missing.
pub fn create(folder: Path) {
  io.make_folders("{folder}/queue")
  io.make_folders("{folder}/sent")
}

// Returns the batches' file names, in order. Other files may be batches that are being written.
pub fn names(folder: Path) -> List<Text> {
  io.list_names("{folder}/queue")
    .filter(name => name.ends_with(".json") and not name.starts_with("."))
}

pub fn load(folder: Path, name: Str) -> Batch { batch.parse(io.read("{folder}/queue/{name}")) }

// How a queued batch compares with the one of that name in sent/.
pub type Standing = new | already_sent | name_reused

pub fn standing(folder: Path, name: Str) -> Standing {
  sent = io.read("{folder}/sent/{name}") catch io.Error { reason: :missing, .. } { return :new }
  if sent == io.read("{folder}/queue/{name}") { :already_sent } else { :name_reused }
}

pub fn remove(folder: Path, name: Str) { io.remove("{folder}/queue/{name}") }

pub fn mark_sent(folder: Path, name: Str) {
  io.rename_new("{folder}/queue/{name}", "{folder}/sent/{name}")
}
