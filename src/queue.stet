// The batches in the data folder. Each is a file in queue/, and moves to sent/ when it's done.
import io
import ./batch { Batch }
import ./records

// Creates the data folder too, if it's missing.
pub fn create(folder: Path) {
  io.make_folders("{folder}/queue")
  io.make_folders("{folder}/sent")
  io.make_folders("{folder}/tried")
}

// Returns the queued batches' file names, in order.
pub fn names(folder: Path) -> List<Text> { io.list_names("{folder}/queue").filter(is_batch) }

// A name's record in tried/ counts too, since it's still there once sent/ has been cleared.
pub fn may_have_sent_any(folder: Path) -> Bool {
  io.list_names("{folder}/sent").any(is_batch) or io.list_names("{folder}/tried").any(is_batch)
}

// Other files may be batches that are being written.
fn is_batch(name: Str) -> Bool { name.ends_with(".json") and not name.starts_with(".") }

fn queued_file(folder: Path, name: Str) -> Path { "{folder}/queue/{name}" }
fn sent_file(folder: Path, name: Str) -> Path { "{folder}/sent/{name}" }

// A batch, and the contents of the file that it was read from.
pub data Loaded { batch: Batch, contents: List<u8> }

pub fn load(folder: Path, name: Str) -> Loaded {
  claim before io.read(path, _) { path == queued_file(folder, name) }
  claim before batch.parse(bytes) { last io.read returned contents and contents == bytes }
  claim if succeeds { last batch.parse returned parsed and result.batch == parsed }
  claim if succeeds {
    last io.read returned contents and result.contents == contents
  }

  contents = io.read(queued_file(folder, name))
  Loaded { batch: batch.parse(contents), contents }
}

// How a queued batch compares with the one of that name in sent/. That they're the same doesn't
// show that it went out, since it may have needed no call, or the file there may have been edited.
pub type Standing = new | same(contents: List<u8>) | name_reused

pub fn standing(folder: Path, name: Str) -> Standing {
  claim if succeeds and result is :same(contents) {
    any io.read(path, _) returned sent { path == sent_file(folder, name) and sent == contents }
  }

  if not io.exists(sent_file(folder, name)) { return :new }

  // An earlier release moved links to sent/. One may lead nowhere, but its name is still taken.
  sent = io.read(sent_file(folder, name)) catch io.Error { reason: :missing, .. } {
    return :name_reused
  }

  if sent == io.read(queued_file(folder, name)) { :same(sent) } else { :name_reused }
}

// Puts a batch's contents in sent/. That's a copy, since the queued file may be a link to a draft
// that will change. It's private, since the original's permissions may have gone.
pub fn copy_to_sent(folder: Path, name: Str, contents: [u8]) {
  claim if succeeds { io.save_private returned _ }
  claim before io.save_private(path, saved) {
    path == sent_file(folder, name) and saved == contents
  }

  claim never uses files except [io.save_private]

  io.save_private(sent_file(folder, name), contents)
}

// Whether a batch that's done is out of the queue, or another has taken its name there.
pub type Departure = left_queue | replaced

// Closes the name's record, and takes the batch that has these contents out of the queue. Whoever
// writes batches doesn't take the lock, so its file may have been replaced or removed since it was
// read.
pub fn close_and_remove(folder: Path, name: Str, contents: [u8]) -> Departure {
  // A file is only removed if it has just been seen to be that batch.
  claim before io.remove(removed, _) {
    last io.read(path, _) returned seen and path == removed and seen == contents
  }

  claim never uses files except [files.read, io.remove, records.close]

  // Its record is closed before it leaves the queue.
  claim before io.remove(_, _) { records.close(folder, name) returned _ }
  claim if succeeds { records.close(folder, name) returned _ }

  // It has left the queue only if it was removed, or its file is gone.
  claim if succeeds and result is :left_queue {
    io.remove returned _ or io.read failed io.Error { reason: :missing, .. }
  }

  records.close(folder, name)
  queued = io.read(queued_file(folder, name)) catch io.Error { reason: :missing, .. } {
    return :left_queue
  }

  if queued != contents { return :replaced }
  io.remove(queued_file(folder, name))
  :left_queue
}
