// Works out which item each file is, even when it has been parted from its description.
import ./description { Id }
import ./ledger { Ledger }
import ./survey { Contents, Fingerprint, Identity, Place, Survey }

pub type Basis =
  | described   // the description beside it names the item
  | same_bytes  // it has no description, and has contents that a described file once had
  | uncertain   // its description isn't valid, or it has none and its contents have changed

pub data Match {
  place: Place,
  contents: Contents,
  basis: Basis,
  owners: List<Id>,  // several, if their contents are equal and nothing tells them apart
}

pub spec fn has_file(matches: [Match], id: Id) -> Bool {
  any file in matches { file.owners.has(id) }
}

type Index {
  versions: Map<Fingerprint, List<Id>> = Map(),
  identities: Map<Identity, List<Id>> = Map(),
  last_contents: Map<Fingerprint, List<Id>> = Map(),
  places: Map<Place, List<Id>> = Map(),
}

// Indexes only what will be looked up, since most files have a description.
fn Index.of(ledger: Ledger, wanted: [(Place, Contents)]) -> Index {
  var index = Index {}
  for (place, contents) in wanted {
    index.places[place] = []
    if contents.identity is some(identity) { index.identities[identity] = [] }
    if contents.fingerprint is some(fingerprint) {
      index.versions[fingerprint] = []
      index.last_contents[fingerprint] = []
    }
  }

  for id, item in ledger.items {
    for fingerprint in item.fingerprints { enter(edit index.versions, fingerprint, id) }
    for spot in item.spots {
      enter(edit index.places, spot.place, id)
      if spot.contents.identity is some(identity) { enter(edit index.identities, identity, id) }
      if spot.contents.fingerprint is some(last) { enter(edit index.last_contents, last, id) }
    }
  }

  index
}

fn enter<K: Key>(edit lists: Map<K, List<Id>>, key: K, id: Id) {
  edit ids = lists.get(key) else return
  if ids.last() != id { ids.push(id) }
}

// Contents count for more than identity, since a scratch file may be overwritten with another call.
fn Index.recognize(self, ledger: Ledger, place: Place, contents: Contents) -> (Basis, List<Id>) {
  var same_file = List<Id>()
  if contents.identity is some(identity) { same_file = @identities[identity] }
  if contents.fingerprint is some(fingerprint) {
    unchanged = same_file.filter(id => ledger.items[id].fingerprints.has(fingerprint))
    if not unchanged.is_empty() { return (:same_bytes, unchanged) }
    if not @versions[fingerprint].is_empty() { return (:same_bytes, @versions[fingerprint]) }
    if not @last_contents[fingerprint].is_empty() {
      return (:uncertain, @last_contents[fingerprint])
    }
  }

  (:uncertain, if same_file.is_empty() { @places[place] } else { same_file })
}

// Leaves out the files that belong to an open case, or to no item. The ledger has learned the
// survey's descriptions.
pub fn match_files(ledger: Ledger, survey: Survey) -> List<Match> {
  var matches = List<Match>(), undescribed = List<(Place, Contents)>()
  cells = ledger.occupied_cells(survey)
  for place, file in survey.files {
    if cells.has(place) { continue }
    if survey.sidecars.get(place)?.description is some(description)
        and ledger.accepts(description) {
      matches.push(Match {
        place,
        contents: file.contents,
        basis: :described,
        owners: [description.id],
      })
    } else {
      undescribed.push((place, file.contents))
    }
  }

  index = Index.of(ledger, undescribed)
  for (place, contents) in undescribed {
    (basis, owners) = index.recognize(ledger, place, contents)
    if owners.is_empty() { continue }
    matches.push(Match {
      place,
      contents,
      basis: if survey.sidecars.has(place) { :uncertain } else { basis },
      owners,
    })
  }

  matches
}
