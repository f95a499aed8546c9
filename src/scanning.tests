import system { FakeDisk }

fn disk() -> FakeDisk {
  var fake = FakeDisk.new()
  fake.write_file("calls/.dmd/id", "one\n")
  fake.write_file("calls/a.wav", "hello")
  fake.write_file("calls/a.wav.lineage.json", `{"id": "a", "kind": "recording"}`)
  fake.write_file("calls/may/copy.wav", "hello")
  fake.write_file("calls/may/empty.wav", "")
  fake
}

with Fs, Disk, FileInfo, FileControl = disk()

fn scan_with(edit scanner: Scanner, tops: [io.Stat] = []) -> Survey {
  var survey = Survey { started: Clock.now(), ended: Clock.now() }
  root = Root.open("calls")
  scanner.cache.begin_survey(Map.of_pairs([("one", "calls")]))
  scanner.scan(Scope { root, tops }, edit survey)
  survey
}

fn scanned(key: Str = "key", tops: [io.Stat] = []) -> Survey {
  var scanner = Scanner(key.bytes, Cache())
  scan_with(edit scanner, tops)
}

fn at(path: Str) -> Place { Place { folder: "one", path } }
fn contents_at(survey: Survey, path: Str) -> Contents { survey.files[at(path)].contents }

test "files and descriptions are found, and the program's own aren't" {
  survey = scanned()
  expect survey.files.keys() == [at("a.wav"), at("may/copy.wav"), at("may/empty.wav")]
  expect survey.sidecars[at("a.wav")].description?.id == "a" and survey.faults == []
}

test "a fingerprint depends on the contents and the key" {
  original = contents_at(scanned(), "a.wav").fingerprint
  expect original == contents_at(scanned(), "may/copy.wav").fingerprint
  expect original != contents_at(scanned("another key"), "a.wav").fingerprint
  expect contents_at(scanned(), "may/empty.wav").fingerprint is none
}

test "a link isn't followed" {
  file_details.make_symlink("may", "calls/june")
  expect scanned().files.size == 3 and scanned().has_move_from(at("june"))
  expect scanned().links.keys() == [at("june")] and scanned().renames.is_empty()
}

test "what can't be read is a fault" {
  path = each("calls/may", "calls/a.wav", "calls/a.wav.lineage.json")
  Fs.denied = [path]
  expect scanned().faults == ["can't read {path}: access is denied"]
}

test "a mount is a fault unless it's watched by itself" {
  io.make_folders("calls/disk")
  Fs.write_file("calls/disk/b.wav", "b")
  Fs.mount("calls/disk")
  expect scanned().faults == ["calls/disk is a mount, so enroll and watch it as a folder"]
  survey = scanned(tops: [io.stat("calls/disk") else panic("it's there")])
  expect survey.faults == [] and survey.files.size == 3
}

test "a file is read again only if it has changed, even if its size and time were put back" {
  var scanner = Scanner("key".bytes, Cache())
  _ = tasks.sleep(1m)
  first = scan_with(edit scanner)
  expect scanner.cache.has_grown
  expect scan_with(edit scanner).files == first.files and not scanner.cache.has_grown

  modified = first.files[at("a.wav")].stat.modified
  io.open_to_write("calls/a.wav").write_at(0, "j")
  file_details.set_times("calls/a.wav", modified, modified)
  expect contents_at(scan_with(edit scanner), "a.wav") != contents_at(first, "a.wav")
  expect not scanner.cache.has_grown  // It's too fresh to trust.
}
