// Works out which item each file is, even when it has been parted from its description.
import ./description { Id }
import ./ledger { Ledger }
import ./survey { Contents, Fingerprint, Inode, Place, Survey }

pub type Basis =
  | described   // the description beside it names the item
  | same_bytes  // it has no description, and has contents that a described file once had
  | uncertain   // its description isn't valid, or it has none and its contents have changed

pub data Match {
  place: Place,
  contents: Contents,
  basis: Basis,
  owners: List<Id>,  // several, if their contents are equal and nothing tells them apart
}

pub spec fn has_file(matches: [Match], id: Id) -> Bool {
  any file in matches { file.owners.has(id) }
}

type Index {
  versions: Map<Fingerprint, List<Id>> = Map(),
  identities: Map<Inode, List<Id>> = Map(),
  last_contents: Map<Fingerprint, List<Id>> = Map(),
  places: Map<Place, List<Id>> = Map(),
}

spec fn lists(versions: Map<Fingerprint, List<Id>>, version: Fingerprint, id: Id) -> Bool {
  versions.get(version) is some(ids) and ids.has(id)
}

spec fn Index.knows_versions(self, ledger: Ledger) -> Bool {
  every version: Fingerprint, id: Id {
    lists(@versions, version, id) == (@versions.has(version) and has_version(ledger, id, version))
  }
}

// Indexes only what will be looked up, since most files have a description.
fn Index.of(ledger: Ledger, wanted: [(Place, Contents)]) -> Index {
  claim result.knows_versions(ledger)

  var index = Index {}
  for (place, contents) in wanted {
    invariant every _, ids in index.versions { ids.is_empty() }

    index.places[place] = []
    if contents.identity() is some(identity) { index.identities[identity] = [] }
    if contents.fingerprint is some(fingerprint) {
      index.versions[fingerprint] = []
      index.last_contents[fingerprint] = []
    }
  }

  spec empty = index.versions
  for id, item in ledger.items {
    invariant every version: Fingerprint { index.versions.has(version) == empty.has(version) }
    invariant every version: Fingerprint, each: Id {
      lists(index.versions, version, each)
        == (empty.has(version) and has_version(ledger, each, version) and not _rest.has(each))
    }

    spec earlier = index.versions
    for done, fingerprint in item.fingerprints {
      invariant every version: Fingerprint { index.versions.has(version) == empty.has(version) }
      invariant every version: Fingerprint, each: Id {
        lists(index.versions, version, each)
          == (lists(earlier, version, each)
            or (each == id and empty.has(version) and item.fingerprints[..done].has(version)))
      }

      enter(edit index.versions, fingerprint, id)
    }

    for spot in item.spots {
      enter(edit index.places, spot.place, id)
      if spot.contents.identity() is some(identity) { enter(edit index.identities, identity, id) }
      if spot.contents.fingerprint is some(last) { enter(edit index.last_contents, last, id) }
    }
  }

  for _, case in ledger.cases {
    quarantined = case.contents?.fingerprint else continue
    for id in case.items { enter(edit index.last_contents, quarantined, id) }
  }

  index
}

fn enter<K: Key>(edit lists: Map<K, List<Id>>, key: K, id: Id) {
  edit ids = lists.get(key) else return
  if ids.last() != id { ids.push(id) }
}

// Contents count for more than identity, since a scratch file may be overwritten with another call.
fn Index.recognize(self, ledger: Ledger, place: Place, contents: Contents) -> (Basis, List<Id>) {
  claim result.0 is not :described
  claim if @knows_versions(ledger) and result.0 is :same_bytes {
    contents.fingerprint is some(fingerprint)
      and every id in result.1 { has_version(ledger, id, fingerprint) }
  }

  claim every id: Id {
    if @knows_versions(ledger)
        and contents.fingerprint is some(fingerprint)
        and has_version(ledger, id, fingerprint) {
      result.0 is :same_bytes and not result.1.is_empty()
    }
  }

  var same_file = List<Id>()
  if contents.identity() is some(identity) { same_file = @identities[identity] }
  if contents.fingerprint is some(fingerprint) {
    unchanged = same_file.filter(id => ledger.items[id].fingerprints.has(fingerprint))
    if not unchanged.is_empty() { return (:same_bytes, unchanged) }
    if not @versions[fingerprint].is_empty() { return (:same_bytes, @versions[fingerprint]) }
    if not @last_contents[fingerprint].is_empty() {
      return (:uncertain, Set.of(@last_contents[fingerprint]).keys())
    }
  }

  (:uncertain, if same_file.is_empty() { @places[place] } else { same_file })
}

spec fn has_version(ledger: Ledger, id: Id, fingerprint: Fingerprint) -> Bool {
  ledger.items.get(id) is some(item) and item.fingerprints.has(fingerprint)
}

// A match is certain, so that its file may be erased, just if a description or its contents say so.
spec fn is_well_founded(file: Match, ledger: Ledger, survey: Survey) -> Bool {
  survey.files.get(file.place)?.contents == file.contents
    and not file.owners.is_empty()
    and match file.basis {
      :described =>
        survey.sidecars.get(file.place)?.description is some(found) and file.owners == [found.id]
      :same_bytes => not survey.sidecars.has(file.place)
        and file.contents.fingerprint is some(fingerprint)
        and every id in file.owners { has_version(ledger, id, fingerprint) }
      :uncertain => if survey.sidecars.get(file.place) is some(sidecar) {
        not (sidecar.description is some(found) and ledger.accepts(found))
      } else {
        not is_recognizable(file.place, file.contents, ledger, survey)
      }
    }
}

spec fn is_recognizable(place: Place, contents: Contents, ledger: Ledger, survey: Survey) -> Bool {
  (survey.sidecars.get(place)?.description is some(found) and ledger.accepts(found))
    or (contents.fingerprint is some(fingerprint)
      and any id: Id { has_version(ledger, id, fingerprint) })
}

// Leaves out the files that belong to an open case, or to no item. The ledger has learned the
// survey's descriptions.
pub fn match_files(ledger: Ledger, survey: Survey) -> List<Match> {
  claim every file in result { is_well_founded(file, ledger, survey) }

  // A file is recognized if it has a valid description, or contents that an item has had.
  claim every place, seen in survey.files {
    if is_recognizable(place, seen.contents, ledger, survey)
        and not ledger.occupied_cells(survey).has(place) {
      any file in result { file.place == place }
    }
  }

  var matches = List<Match>(), undescribed = List<(Place, Contents)>()
  cells = ledger.occupied_cells(survey)
  for place, file in survey.files {
    invariant every pair in undescribed {
      survey.files.get(pair.0)?.contents == pair.1
        and not (survey.sidecars.get(pair.0)?.description is some(valid) and ledger.accepts(valid))
    }

    invariant every done, seen in survey.files {
      _rest.has(done)
        or cells.has(done)
        or undescribed.has((done, seen.contents))
        or any found in matches { found.place == done }
    }

    if cells.has(place) { continue }
    if survey.sidecars.get(place)?.description is some(description)
        and ledger.accepts(description) {
      matches.push(Match {
        place,
        contents: file.contents,
        basis: :described,
        owners: [description.id],
      })
    } else {
      undescribed.push((place, file.contents))
    }
  }

  // A described file's contents only become a version after this, and its copy may be here already.
  var index = Index.of(ledger, undescribed)
  for file in matches {
    if file.contents.is_being_written { continue }
    fingerprint = file.contents.fingerprint else continue
    for id in file.owners { enter(edit index.last_contents, fingerprint, id) }
  }

  for at, (place, contents) in undescribed {
    invariant every done, seen in survey.files {
      not is_recognizable(done, seen.contents, ledger, survey)
        or cells.has(done)
        or undescribed[at..].has((done, seen.contents))
        or any found in matches { found.place == done }
    }

    (basis, owners) = index.recognize(ledger, place, contents)
    if owners.is_empty() { continue }
    matches.push(Match {
      place,
      contents,
      basis: if survey.sidecars.has(place) { :uncertain } else { basis },
      owners,
    })
  }

  matches
}
