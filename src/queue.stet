// The batches in the data folder. Each is a file in queue/, and moves to sent/ when it's done.
import io
import ./batch { Batch }

// Creates the data folder too, if it's missing.
pub fn create(folder: Path) {
  io.make_folders("{folder}/queue")
  io.make_folders("{folder}/sent")
}

// Returns the batches' file names, in order. Other files may be batches that are being written.
pub fn names(folder: Path) -> List<Text> {
  io.list_names("{folder}/queue")
    .filter(name => name.ends_with(".json") and not name.starts_with("."))
}

fn queued_file(folder: Path, name: Str) -> Path { "{folder}/queue/{name}" }
fn sent_file(folder: Path, name: Str) -> Path { "{folder}/sent/{name}" }

pub fn load(folder: Path, name: Str) -> Batch {
  claim before io.read(path, _) { path == queued_file(folder, name) }
  claim before batch.parse(bytes) { last io.read returned contents and contents == bytes }
  claim if succeeds { last batch.parse returned parsed and result == parsed }

  batch.parse(io.read(queued_file(folder, name)))
}

// How a queued batch compares with the one of that name in sent/.
pub type Standing = new | already_sent | name_reused

pub fn standing(folder: Path, name: Str) -> Standing {
  sent = io.read(sent_file(folder, name)) catch io.Error { reason: :missing, .. } { return :new }
  if sent == io.read(queued_file(folder, name)) { :already_sent } else { :name_reused }
}

pub fn remove(folder: Path, name: Str) { io.remove(queued_file(folder, name)) }

pub fn mark_sent(folder: Path, name: Str) {
  io.rename_new(queued_file(folder, name), sent_file(folder, name))
}
