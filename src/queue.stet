// The batches in the data folder. Each is a file in queue/, and moves to sent/ when it's done.
import io
import ./batch { Batch }
import ./marks

// Creates the data folder too, if it's missing.
pub fn create(folder: Path) {
  io.make_folders("{folder}/queue")
  io.make_folders("{folder}/sent")
  io.make_folders("{folder}/tried")
}

// Returns the queued batches' file names, in order.
pub fn names(folder: Path) -> List<Text> { io.list_names("{folder}/queue").filter(is_batch) }

// A name's record in tried/ counts too, since it's still there once sent/ has been cleared.
pub fn may_have_sent_any(folder: Path) -> Bool {
  io.list_names("{folder}/sent").any(is_batch) or io.list_names("{folder}/tried").any(is_batch)
}

// Other files may be batches that are being written.
fn is_batch(name: Str) -> Bool { name.ends_with(".json") and not name.starts_with(".") }

fn queued_file(folder: Path, name: Str) -> Path { "{folder}/queue/{name}" }
fn sent_file(folder: Path, name: Str) -> Path { "{folder}/sent/{name}" }

// A batch, and the contents of the file that it was read from.
pub data Loaded { batch: Batch, contents: List<u8> }

pub fn load(folder: Path, name: Str) -> Loaded {
  claim before io.read(path, _) { path == queued_file(folder, name) }
  claim before batch.parse(bytes) { last io.read returned contents and contents == bytes }
  claim if succeeds { last batch.parse returned parsed and result.batch == parsed }
  claim if succeeds {
    last io.read returned contents and result.contents == contents
  }

  contents = io.read(queued_file(folder, name))
  Loaded { batch: batch.parse(contents), contents }
}

// How a queued batch compares with the one of that name in sent/.
pub type Standing = new | already_sent | name_reused

pub fn standing(folder: Path, name: Str) -> Standing {
  if not io.exists(sent_file(folder, name)) { return :new }

  // A batch that was a link may lead nowhere from sent/, but its name is still taken.
  sent = io.read(sent_file(folder, name)) catch io.Error { reason: :missing, .. } {
    return :name_reused
  }

  if sent == io.read(queued_file(folder, name)) { :already_sent } else { :name_reused }
}

// Takes a batch that's in sent/ already out of the queue.
pub fn remove(folder: Path, name: Str) {
  claim before io.remove(_, _) { marks.close(folder, name) returned _ }

  marks.close(folder, name)
  io.remove(queued_file(folder, name))
}

// Whether a batch that's done is out of the queue, or another has taken its name there.
pub type Departure = left_queue | replaced

// Puts the batch that was loaded with these contents in sent/. Whoever writes batches doesn't take
// the lock, so its file may have been replaced or removed since.
pub fn mark_sent(folder: Path, name: Str, contents: [u8]) -> Departure {
  // Nothing else is put there, so a file is only moved if it has just been seen to be that batch.
  claim before io.rename(from, _, _) {
    last io.read(path, _) returned seen and path == from and seen == contents
  }

  claim before io.save_private(_, saved) { saved == contents }
  claim never uses files except [files.read, io.rename, io.save_private, marks.close]

  // Its name is closed before it leaves the queue.
  claim before io.rename(_, _, _) { marks.close(folder, name) returned _ }
  claim if succeeds { marks.close(folder, name) returned _ }

  // It has left the queue only if it was moved, or its file is gone.
  claim if succeeds and result is :left_queue {
    io.rename returned _ or io.read failed io.Error { reason: :missing, .. }
  }

  // The copy comes first, so that a run that dies after closing the name leaves a batch that the
  // next one knows to be done. It's private, since the original's permissions may have gone.
  io.save_private(sent_file(folder, name), contents)
  marks.close(folder, name)

  queued: List<u8>? = io.read(queued_file(folder, name)) catch io.Error { reason: :missing, .. } {
    none
  }

  if queued is some(seen) and seen == contents {
    io.rename(queued_file(folder, name), sent_file(folder, name))
    return :left_queue
  }

  if queued is none { :left_queue } else { :replaced }
}
