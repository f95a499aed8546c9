import io
import system { FileTime }
import ./description
import ./ledger { Item, Spot }
import ./survey { Sidecar, Sighting }

fn at(path: Str) -> Place { Place { folder: "one", path } }

fn contents_of(bytes: u8, inode: Int) -> Contents {
  Contents {
    fingerprint: [bytes; 32],
    inode: Inode { number: inode, created: 0 },
    is_being_written: false,
  }
}

fn recording_at(path: Str, bytes: u8, inode: Int) -> Item {
  spot = Spot { place: at(path), contents: contents_of(bytes, inode) }
  Item { kind: :recording, fingerprints: [[bytes; 32]], spots: [spot] }
}

// Matches one file against three recordings, of which b and c have equal contents.
fn matched(path: Str, bytes: u8, inode: Int, sidecar: Str) -> Text {
  var ledger = Ledger {}
  ledger.items["a"] = recording_at("a.wav", 1, 10)
  ledger.items["b"] = recording_at("b.wav", 2, 20)
  ledger.items["c"] = recording_at("c.wav", 2, 30)

  stat = io.Stat { kind: :file, size: 1, modified: FileTime.from_seconds(0), device: 0, inode }
  var survey = Survey { started: Moment.epoch(), ended: Moment.epoch() }
  survey.files[at(path)] = Sighting { stat, contents: contents_of(bytes, inode) }
  if sidecar != "" {
    survey.sidecars[at(path)] = Sidecar { stat, description: description.parse(sidecar) }
  }

  match_files(ledger, survey).map(found => "{found.basis.name} {found.owners.join(" ")}").join("")
}

test matched {
  "a.wav", 1, 10, `{"id":"b","kind":"recording"}`            => "described b"
  "x.wav", 1, 99, ""                                         => "same_bytes a"
  "x.wav", 2, 30, ""                                         => "same_bytes c"
  "x.wav", 2, 99, ""                                         => "same_bytes b c"
  "b.wav", 1, 20, ""                                         => "same_bytes a"
  "x.wav", 9, 10, ""                                         => "uncertain a"
  "a.wav", 9, 99, ""                                         => "uncertain a"
  "a.wav", 1, 10, "nonsense"                                 => "uncertain a"
  "a.wav", 1, 10, `{"id":"b","kind":"excerpt","from":["c"]}` => "uncertain a"
  "x.wav", 9, 99, ""                                         => ""
}
