// Keeps track of folders that have been described as items. They're never removed, since nothing
// says what's in them, so their items can't be closed until a person has dealt with them.
import ./description { Id }
import ./ledger { Ledger, Subfolder }
import ./survey { Inode, Place, Survey }

spec fn is_noted(place: Place, folders: Map<Id, List<Subfolder>>, survey: Survey) -> Bool {
  if survey.sidecars.get(place)?.description is some(found) { folders.has(found.id) }
}

// Like a file, a folder is still followed once it's parted from its description.
pub fn note_subfolders(edit ledger: Ledger, survey: Survey) {
  claim every place, _ in survey.subfolders { is_noted(place, ledger.subfolders, survey) }

  var folders = Map<Id, List<Subfolder>>(), places = Map<Inode, Place>()
  for place, identity in survey.subfolders {
    invariant every done, _ in survey.subfolders {
      _rest.has(done) or is_noted(done, folders, survey)
    }

    if identity is some(known) { places[known] = place }
    id = survey.sidecars.get(place)?.description?.id else continue
    folders.get_or_insert(id, []).push(Subfolder { place, identity })
  }

  is_complete = ledger.is_covered_by(survey)
  for id, before in ledger.subfolders {
    invariant every done, _ in survey.subfolders { is_noted(done, folders, survey) }

    for folder in before {
      var place = folder.place
      if folder.identity is some(identity) and places.get(identity) is some(now) { place = now }
      if survey.subfolders.get(place) is some(identity) {
        folders.get_or_insert(id, []).push_unique(Subfolder { place, identity })
      } else if not is_complete {
        folders.get_or_insert(id, []).push_unique(folder)
      }
    }
  }

  ledger.subfolders = folders
}

// Drops those that were in a watched folder that's been retired.
pub fn forget(edit subfolders: Map<Id, List<Subfolder>>, retired: Str) {
  for _, edit folders in subfolders { folders.retain(folder => folder.place.folder != retired) }
  subfolders.retain((_, folders) => not folders.is_empty())
}

// One that has lost its description is trouble only once it's in the way of an erasure.
pub fn troubles(ledger: Ledger, survey: Survey) -> List<Text> {
  described = survey.subfolders.keys().filter(place => survey.sidecars.has(place))
  var all = described.map(place => "{ledger.name_of(place)} is described, but it's a folder")
  for id, folders in ledger.subfolders {
    for folder in folders {
      if survey.sidecars.has(folder.place) or ledger.is_left_in_place(id) { continue }
      all.push("{ledger.name_of(folder.place)} has to go with {id}, but it's a folder")
    }
  }

  all
}
