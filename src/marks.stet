// What may have been sent under each batch's name. The provider drops whatever else comes under it.
// The marks are files in tried/, so that they outlast both sent/ and the list.
import codec
import io
import json { Json }
import sha256

// A mark is closed once its batch is done, and then nothing more may be sent under that name.
pub data Mark { sha256: Text, is_closed: Bool }
pub Mark is Json { is_saved = true }

// The mark of a batch that has these contents, and isn't done yet.
pub fn open_for(contents: [u8]) -> Mark {
  Mark { sha256: codec.hex(sha256.sha256(contents)), is_closed: false }
}

fn mark_file(folder: Path, name: Str) -> Path { "{folder}/tried/{name}" }

// Returns none if nothing can have been sent under this name.
pub fn load(folder: Path, name: Str) -> Mark? {
  claim before io.read(path, _) { path == mark_file(folder, name) }
  claim if succeeds and result is none { io.read failed io.Error { reason: :missing, .. } }
  claim if succeeds and result is some(mark) {
    last io.read returned saved and json.means_as_saved(json.unmarked(saved), mark)
  }

  saved = io.read(mark_file(folder, name)) catch io.Error { reason: :missing, .. } { return none }
  json.decode_saved<Mark>(saved) catch reason { fail DamagedMark { reason } }
}

pub data DamagedMark { reason: json.Error }

pub DamagedMark is Shown {
  fn text(self) -> LogLine { "a file in tried/ is damaged: {@reason}" }
}

// The mark survives a power cut once this returns.
pub fn save(folder: Path, name: Str, mark: Mark) {
  claim if succeeds { io.save returned _ }
  claim before io.save(path, contents, is_durable) {
    path == mark_file(folder, name) and json.spells(contents, mark) and is_durable
  }

  claim never uses files except [io.save]

  io.save(mark_file(folder, name), json.encode(mark))
}

// A batch that never needed a call has no mark, and leaves its name free.
pub fn close(folder: Path, name: Str) {
  claim if succeeds {
    last load(folder, name) returned earlier
      and (earlier is none or (last save(folder, name, saved) returned _ and saved.is_closed))
  }

  if load(folder, name) is some(mark) { save(folder, name, Mark { ..mark, is_closed: true }) }
}

pub fn remove(folder: Path, name: Str) { io.remove(mark_file(folder, name)) }

// The next run loads just the mark that this one saved.
pub proof fn saved_mark_reads_back(mark: Mark) {
  claim json.decode_saved<Mark>(json.encode(mark)) == mark
}
