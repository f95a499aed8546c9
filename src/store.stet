// The state folder, which has the ledger and a secret key.
import bytes
import codec
import io
import json
import sha256
import ./cache { Cache }
import ./ledger { Ledger, Refusal }

const key_bytes = 32

pub type Store { folder: io.Folder, pub readonly key: List<u8> }

// Opens the state folder, and sets it up first if it's new.
pub fn Store.create(path: Path) -> Store {
  io.make_private_folders(path)
  folder = io.Folder.open_to_edit(path)
  _lock = folder.lock()

  // The key comes last and only joins an empty ledger, so neither is made again if it's lost.
  if not folder.exists("key") and (not folder.exists("ledger") or is_empty(folder.read("ledger"))) {
    folder.save("ledger", encode(Ledger {}))
    folder.save("key", Random.bytes(key_bytes))
  }

  Store.open(path)
}

// A missing ledger is never taken for an empty one, which would have no holds.
pub fn Store.open(path: Path) -> Store {
  folder = io.Folder.open_to_edit(path)
  key = folder.read("key")
  if key.size != key_bytes {
    fail Refusal { reason: "{folder.name_of("key")} is damaged" }
  }

  Store { folder, key }
}

// A public name for this state folder.
pub fn Store.tag(self) -> Text { codec.hex(sha256.sha256(@key)[..4]) }

// It changes whenever the ledger is saved.
pub fn Store.version(self) -> io.Stat? { @folder.stat("ledger") }

pub fn Store.read(self) -> Ledger { @decode(@folder.read("ledger")) }

// A checksum comes first, since a damaged ledger could otherwise read as one with fewer holds.
fn sealed(body: [u8]) -> List<u8> { concat([sha256.sha256(body), body]) }

fn unsealed(saved: [u8]) -> [u8]? {
  body = try saved.slice(32, saved.size)
  if saved[..32] == sha256.sha256(body) { body } else { none }
}

fn encode(ledger: Ledger) -> List<u8> { sealed(bytes.encode(ledger)) }

// An older dmd wrote an empty ledger as other bytes.
fn is_empty(saved: [u8]) -> Bool {
  unsealed(saved) is some(body) and bytes.try_decode<Ledger>(body) == Ledger {}
}

fn Store.decode(self, saved: [u8]) -> Ledger {
  name = @folder.name_of("ledger")
  body = unsealed(saved) else fail Refusal { reason: "{name} is damaged" }
  bytes.try_decode<Ledger>(body) else fail Refusal { reason: "{name} is from a newer dmd" }
}

// The cache only saves time, so one that's missing or damaged is made again.
pub fn Store.read_cache(self) -> Cache {
  saved = @folder.read("cache") catch io.Error { reason: :missing, .. } { return Cache() }
  body = unsealed(saved) else return Cache()
  bytes.try_decode<Cache>(body) else Cache()
}

pub fn Store.save_cache(self, cache: Cache) {
  @folder.save("cache", sealed(bytes.encode(cache)), durable: false)
}

// One run's turn at the ledger. Other runs that would change it wait until this is dropped.
pub type Turn { pub ledger: Ledger, saved: List<u8>, _lock: io.Lock }

pub fn Store.take_turn(self) -> Turn {
  lock = @folder.lock()
  saved = @folder.read("ledger")
  Turn { ledger: @decode(saved), saved, _lock: lock }
}

// Makes the turn's ledger durable, and only then prints its news.
pub fn Store.save(self, edit turn: Turn) {
  encoded = encode(turn.ledger)

  // What was read may be from a run that was killed before its last sync.
  if encoded == turn.saved { @folder.sync() } else { @folder.save("ledger", encoded) }
  turn.saved = encoded
  for entry in turn.ledger.news { Console.print(json.encode(entry)) }
  turn.ledger.news.clear()
}

// Only one run at a time may survey the folders, so that the ledger never goes back to an older
// view.
pub fn Store.lock_out_other_watchers(self) -> io.File {
  file = @folder.open_to_write("watcher.lock", durable: false)
  file.lock(0s) catch io.Error { reason: :busy, .. } {
    fail Refusal { reason: "another watch or sweep is using {@folder.name}" }
  }

  file
}
