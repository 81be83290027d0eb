// What may have been sent under each batch's name. The provider drops whatever else comes under it.
// The records are files in tried/, so that they outlast both sent/ and the list.
import codec
import io
import json { Json }
import sha256

// A record is closed once its batch is done, and then nothing more may be sent under that name.
pub data Record { sha256: Text, is_closed: Bool }
pub Record is Json { is_saved = true }

// The record of a batch that has these contents, and isn't done yet.
pub fn open_for(contents: [u8]) -> Record {
  Record { sha256: codec.hex(sha256.sha256(contents)), is_closed: false }
}

// Whether a name is free, has an open or a closed record of one batch, or belongs to another.
pub type Usage = free | open | closed | other_contents

pub fn usage(earlier: Record?, contents: [u8]) -> Usage {
  record = earlier else return :free
  if record.sha256 != open_for(contents).sha256 { return :other_contents }
  if record.is_closed { :closed } else { :open }
}

fn record_file(folder: Path, name: Str) -> Path { "{folder}/tried/{name}" }

// Returns none if nothing can have been sent under this name.
pub fn load(folder: Path, name: Str) -> Record? {
  claim before io.read(path, _) { path == record_file(folder, name) }
  claim if succeeds and result is none { io.read failed io.Error { reason: :missing, .. } }
  claim if succeeds and result is some(record) {
    last io.read returned saved and json.means_as_saved(json.unmarked(saved), record)
  }

  saved = io.read(record_file(folder, name)) catch io.Error { reason: :missing, .. } { return none }
  json.decode_saved<Record>(saved) catch reason { fail DamagedRecord { reason } }
}

pub data DamagedRecord { reason: json.Error }

pub DamagedRecord is Shown {
  fn text(self) -> LogLine { "a file in tried/ is damaged: {@reason}" }
}

// The record survives a power cut once this returns.
pub fn save(folder: Path, name: Str, record: Record) {
  claim if succeeds { io.save returned _ }
  claim before io.save(path, contents, is_durable) {
    path == record_file(folder, name) and json.spells(contents, record) and is_durable
  }

  claim never uses files except [io.save]

  io.save(record_file(folder, name), json.encode(record))
}

// A batch that never needed a call has no record, and leaves its name free.
pub fn close(folder: Path, name: Str) {
  claim if succeeds {
    last load(folder, name) returned earlier
      and (earlier is none or (last save(folder, name, saved) returned _ and saved.is_closed))
  }

  if load(folder, name) is some(record) { save(folder, name, Record { ..record, is_closed: true }) }
}

pub fn remove(folder: Path, name: Str) { io.remove(record_file(folder, name)) }

// The next run loads just the record that this one saved.
pub proof fn saved_record_reads_back(record: Record) {
  claim json.decode_saved<Record>(json.encode(record)) == record
}
