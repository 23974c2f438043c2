// Remembers the requests that may be on their way to the provider.
//
// That's all that has to be kept on this machine. The provider lists what exists and what's
// running, but it can't list a request that hasn't reached it yet.
import io
import json { Json }
import settings

// Only one run at a time has a stack's journal open.
pub type Journal { file: Path, lock: io.Lock }

pub data InUse { stack: Text }

data Entry { unconfirmed: List<Text> }

Entry is Json { is_saved = true }

pub fn folder() -> Path {
  settings.path("XDG_STATE_HOME/applier")
    else settings.path("HOME/.local/state/applier")
    else fail settings.invalid("HOME", "it isn't set")
}

pub fn open(folder: Path, stack: Str) -> Journal {
  io.make_private_folders(folder)
  lock = io.lock("{folder}/{stack}.lock", 0s) catch io.Error { reason: :busy, .. } {
    fail InUse { stack }
  }

  Journal { file: "{folder}/{stack}.json", lock }
}

// The ids of the operations that were about to be requested when a run stopped. Returns none if the
// file is damaged, so that they aren't known.
pub fn Journal.unconfirmed(self) -> List<Text>? {
  saved = io.read(@file) catch io.Error { reason: :missing, .. } { return [] }
  json.try_decode<Entry>(try saved.utf8())?.unconfirmed
}

pub fn Journal.record(self, ids: [Text]) { io.save(@file, json.encode(Entry { unconfirmed: ids })) }

// If a power cut brings the file back, the next run only checks the ids again.
pub fn Journal.clear(self) { io.remove(@file, durable: false) }
