// Finds an erased item's contents in the file of an item that stays. Two calls can have the same
// words, so the file is left for a person.
import ./description { Id }
import ./ledger { Item, Ledger, Relic }
import ./matching { Match }
import ./survey { Fingerprint, Survey }

// Thousands of erased items may share stock words, such as "[no speech]". Each gets its event, but
// a line of trouble names only the first few.
const max_named = 10

// Returns the erased items whose contents have just come back. It has to run before this survey's
// contents become versions.
pub fn note_relics(edit ledger: Ledger, matches: [Match], survey: Survey) -> Set<Id> {
  changed = matches.filter_map(file => as_new_version(file, ledger))
  erased = erased_owners(ledger, changed.map(relic => relic.fingerprint))
  before = replace(edit ledger.relics, [])
  reported = Set.of(before.map(relic => (relic.holder, relic.fingerprint)))
  var returned = Set<Fingerprint>()
  for relic in changed {
    items = erased[relic.fingerprint]
    if items.is_empty() { continue }
    if not reported.has((relic.holder, relic.fingerprint)) {
      if survey.files[relic.place].contents.is_being_written { continue }
      _ = returned.add(relic.fingerprint)
    }

    ledger.relics.push(Relic { ..relic, items: items.first_items(max_named) })
  }

  if not ledger.is_covered_by(survey) {
    ledger.relics += before.filter(relic => not survey.files.has(relic.place))
  }

  Set.of(returned.keys().flat_map(fingerprint => erased[fingerprint]))
}

// Returns none unless the file's item has had other contents, and never these.
fn as_new_version(file: Match, ledger: Ledger) -> Relic? {
  if file.basis is not :described { return none }
  (holder, fingerprint) = (file.owners[0], try file.contents.fingerprint)
  item = ledger.items[holder]
  if item.fingerprints.is_empty() or item.fingerprints.has(fingerprint) { return none }
  if is_erased(item) or not ledger.is_kept(holder) { return none }
  Relic { place: file.place, fingerprint, holder, items: [] }
}

// An item counts as erased once its files have begun to go, since a case can keep it due for
// months.
fn is_erased(item: Item) -> Bool {
  item.stage is :erased or item.has_erasure_begun or item.leftovers is not none
}

fn erased_owners(ledger: Ledger, wanted: [Fingerprint]) -> Map<Fingerprint, List<Id>> {
  var owners = Map.of(wanted, fingerprint => (fingerprint, Set<Id>()))
  for id, item in ledger.items {
    if not is_erased(item) { continue }
    for version in item.fingerprints {
      if edit owners.get(version) is some(ids) { _ = ids.add(id) }
    }
  }

  for _, case in ledger.cases {
    edit ids = owners.get(case.contents?.fingerprint else continue) else continue
    ids.extend(case.items)
  }

  Map.of_pairs(owners.map((fingerprint, ids) => (fingerprint, ids.keys())))
}

// A pass reports each item once, however many of its files have come back.
pub fn report(edit ledger: Ledger, returned: Set<Id>, now: Moment) {
  reported = ledger.news.filter(entry => entry.event is :reappeared).map(entry => entry.item)
  for id in returned.difference(Set.of(reported)) { ledger.note(now, :reappeared, id) }
}

// A file that's about to go with its own item is no trouble.
pub fn troubles(ledger: Ledger) -> List<Text> {
  ledger.relics
    .filter(relic => ledger.is_kept(relic.holder))
    .map(relic => trouble_of(relic, ledger))
}

fn trouble_of(relic: Relic, ledger: Ledger) -> Text {
  (name, items) = (ledger.name_of(relic.place), relic.items.join(" or "))
  "{name} is described as {relic.holder}, but has the erased contents of {items}"
}

// Makes those contents a version of the item, and returns whether it had any.
pub fn accept(edit ledger: Ledger, id: Id) -> Bool {
  claim ledger.has_history_of(old ledger)
  claim every each: Id { ledger.stage_of(each) == (old ledger).stage_of(each) }

  own = ledger.relics.filter(relic => relic.holder == id)
  if own.is_empty() or not ledger.is_kept(id) { return false }
  ended = own.map(relic => trouble_of(relic, ledger))
  ledger.troubles.retain(trouble => not ended.has(trouble))
  ledger.relics.retain(relic => relic.holder != id)
  for relic in own { ledger.items[id].fingerprints.push_unique(relic.fingerprint) }
  true
}
