// Everything that the program remembers. It's saved as one value, so it changes all at once.
part terms, proofs/ledger

import bytes { Bytes }
import ./description { Description, Id, Kind }
import ./older
import ./record { Entry, Event, Signature }
import ./rules { Stage, Standing, Verdict }
import ./survey {
  Contents, Edition, Fingerprint, Inode, Mark, Place, Sidecar, Survey, quarantine_folder,
}

// One of an item's files, as it was last seen.
pub data Spot {
  place: Place,
  contents: Contents,
  is_spare: Bool = false,  // an undescribed copy, which was seen together with the item's own file
}

pub data Item {
  kind: Kind,
  stage: Stage = :live,
  sources: Set<Id> = Set(),
  fingerprints: List<Fingerprint> = [],  // of every version, since a restore may bring an old one
  spots: List<Spot> = [],
  outlives: List<Id> = [],  // the deleted calls that a person has kept it in spite of
  has_erasure_begun: Bool = false,  // we have removed a file of it, or are about to
  missing_at: Int = 0,  // the ledger's stamp when its grace period began
  is_presumed: Bool = false,  // a person erased it as a call, before anything had described it
  was_shared: Bool = false,  // it derived from several calls when it fell due
  remaining_files: List<Place>? = none,  // if its erasure is done but for these and its cases
  had_contents: Bool? = none,  // since a person last kept it empty
}

pub Item is Bytes {
  is_saved = true
  remaining_files as "leftovers"
  removed = ["had_files"]
}

// An unseen call has no file to remove, so any that's described as it later has come too late.
pub fn Item.erased_unseen() -> Item { Item { kind: :recording, stage: :erased, is_presumed: true } }

pub fn Item.is_recording(self) -> Bool { @kind is :recording }
pub fn Item.is_call(self) -> Bool { @is_recording() or @is_presumed }
pub fn Item.is_condemned(self) -> Bool { @stage is :due | :approved | :erased }

// Whether it's a recording whose own spots are only where it used to be.
pub fn Item.is_lost(self) -> Bool {
  @stage is :missing(_) | :unclear(:moved_away | :copy_remains)
}

// An older dmd noted only the versions.
pub fn Item.has_had_contents(self) -> Bool { @had_contents else (not @fingerprints.is_empty()) }

pub fn Item.is_empty(self) -> Bool {
  not @spots.is_empty() and @spots.all(spot => spot.contents.fingerprint is none)
}

// Whether a file of an item that's still due has come since the others were erased.
pub fn Item.has_returned_to(self, place: Place) -> Bool {
  @remaining_files is some(places) and not places.has(place) and not place.is_set_aside()
}

// A file in quarantine, or on its way in or out.
pub data Case {
  number: Int,
  place: Place,  // where it was found
  items: List<Id>,
  step: Step = :take_in,
  decided_by: Int? = none,
  contents: Contents? = none,      // none in a case that an older dmd opened
  is_lost: Bool = false,           // its file wasn't in its cell at the latest look
  has_purge_begun: Bool = false,   // so if its file has gone, it's we who removed it
  has_expiry_begun: Bool = false,  // the same, for a purge that no person asked for
  is_certain: Bool? = none,        // the match that it was opened for, if this dmd opened it
  first_of: List<Id> = [],         // the due items whose erasure began with this file
}

pub type Step = take_in | wait | purge | put_back

// Where the file is kept. It's on the same disk, so that moving it there is one atomic rename.
pub fn Case.cell(self) -> Place { Place { ..@place, path: "{quarantine_folder}/{@number}" } }

// Where the file is put back.
pub fn Case.home(self) -> Place {
  if @place.is_in_quarantine() { Place { ..@place, path: "reinstated-{@number}" } } else { @place }
}

// Whether a survey saw this case's file at a place, and not just another with its name.
pub fn Case.was_seen_at(self, place: Place, survey: Survey) -> Bool {
  seen = survey.files.get(place) else return false
  own = @contents else return true
  own.fingerprint == seen.contents.fingerprint
}

pub fn Case.has_any_of(self, fingerprints: Set<Fingerprint>) -> Bool {
  @contents?.fingerprint is some(fingerprint) and fingerprints.has(fingerprint)
}

// A file that's described as `holder`, and has changed to the contents of erased items, which
// include `items`.
pub data Relic { fingerprint: Fingerprint, holder: Id, items: List<Id> }

// A folder that has been described as an item, as it was last seen.
pub data Subfolder { place: Place, identity: Inode? }

pub Subfolder is Bytes {
  version = 2
  fn upgrade(take old: older.SubfolderV1) -> Subfolder { old.upgraded() }
}

// A person's request that some calls be erased, with all that was made from them.
pub data Request { calls: List<Id>, made_at: Moment, deadline: Moment, progress: Progress = :open }

pub type Progress = open | complete(at: Moment) | withdrawn(at: Moment)

pub fn Request.stands(self) -> Bool { @progress is not :withdrawn(_) }

pub data Ledger {
  folders: Map<Text, Text> = Map(),  // each enrolled folder's id, and where it was last seen
  outages: Set<Text> = Set(),  // those that a recording may have left without being deleted
  editions: Map<Text, Edition> = Map(),  // each folder as last seen, with a stamp that's durable
  stamp: Int = 1,  // goes up whenever a recording comes or goes, and is copied to each folder
  items: Map<Id, Item> = Map(),
  former_owners: Map<Mark, List<Id>> = Map(),  // of each file that has left its item, oldest first
  departed: Map<Id, List<Contents>> = Map(),   // a recording's files that left, and aren't back
  relics: Map<Place, Relic> = Map(),
  subfolders: Map<Id, List<Subfolder>> = Map(),  // only of the items that have any
  leftovers: Map<Place, Id> = Map(),  // erased items' descriptions, by the place that they describe
  holds: Set<Id> = Set(),
  cases: Map<Int, Case> = Map(),
  claimants: Map<Int, List<Id>> = Map(),  // the other items whose file each case's may be
  last_case: Int = 0,
  requests: Map<Int, Request> = Map(),  // by number, and none is ever dropped
  saw_invalid: Bool? = none,  // a description, since the last complete survey that saw none
  was_incomplete: Bool? = none,  // the latest pass
  record: List<Entry> = [],
  troubles: List<Text> = [],  // what the latest pass couldn't see or do
  news: List<Entry> = [],     // to be printed once the ledger is saved
}

pub Ledger is Bytes {
  is_saved = true
  leftovers as "lone_descriptions"
  skip news
}

// A command that can't be carried out as it was given.
pub data Refusal { reason: Text }

// A description can't turn a recording into something else, or the reverse, unless its kind was
// only presumed.
pub fn Ledger.accepts(self, description: Description) -> Bool {
  item = @items.get(description.id) else return true
  item.is_presumed or item.is_recording() == (description.kind is :recording)
}

// The item that a valid description names for a place.
pub fn Ledger.described_at(self, place: Place, survey: Survey) -> Id? {
  found = try survey.sidecars.get(place)?.description
  if @accepts(found) { found.id } else { none }
}

pub fn Ledger.rejects(self, sidecar: Sidecar) -> Bool {
  not (sidecar.description is some(found) and @accepts(found))
}

// What descriptions can do to an item. A new one is live, and a recording gains no sources.
pub spec fn is_learned(before: Item?, after: Item?) -> Bool {
  was = before else return after is none or after?.stage == :live
  item = after else return false
  (item.stage, item.spots, item.missing_at, item.is_presumed)
      == (was.stage, was.spots, was.missing_at, was.is_presumed)
    and (every source in was.sources { item.sources.has(source) })
    and (was.is_presumed or item.kind == was.kind)
    and (not is_plain_recording(was) or is_plain_recording(item))
}

// A call that was only presumed may be described as anything, and so be given sources.
pub spec fn is_plain_recording(item: Item) -> Bool {
  item.kind is :recording
    and not item.is_presumed
    and every source: Id { not item.sources.has(source) }
}

// Sources are only ever added, so restoring an old description can't hide one.
pub fn Ledger.learn(edit self, description: Description) {
  claim every id: Id { is_learned((old self).items.get(id), @items.get(id)) }

  if not @accepts(description) { return }
  edit item = @items.get_or_insert_by(description.id, () => Item { kind: description.kind })
  if item.is_presumed { item.kind = description.kind }
  item.sources.extend(description.from)
}

// Whether an item names this id as a source, and nothing has described it.
pub fn Ledger.is_unseen(self, id: Id) -> Bool {
  not @items.has(id) and @items.any((_, item) => item.sources.has(id))
}

// The ids that nothing has described, and that some file derives from.
pub fn Ledger.unseen_sources(self) -> Set<Id> {
  var with_file = @items.filter_map((id, item) => if item.spots.is_empty() { none } else { id })
  for _, case in @cases {
    if not case.is_lost { with_file.extend(case.items) }
  }

  Set.of(with_file.flat_map(id => @ancestry(id).keys().filter(each => not @items.has(each))))
}

// Returns `id` and all that it derives from. Descriptions may form a cycle.
pub fn Ledger.ancestry(self, id: Id) -> Set<Id> {
  claim result.has(id)
  claim every child: Id, source: Id {
    if result.has(child) and @names_source(child, source) { result.has(source) }
  }

  claim every origin: Id { result.has(origin) == @derives_from(id, origin) }

  proof derives_from_itself(self, id)
  var found = Set<Id>(), pending: List<Id> = [id]
  _ = found.add(id)
  while pending.pop() is some(next) {
    invariant every each in pending { found.has(each) }
    invariant every each in found { @derives_from(id, each) }
    invariant every child: Id, parent: Id {
      if found.has(child) and @names_source(child, parent) {
        found.has(parent) or pending.has(child)
      }
    }

    item = @items.get(next) else continue
    for source in item.sources {
      invariant every each in pending { found.has(each) }
      invariant every each in found { @derives_from(id, each) }
      invariant every child: Id, parent: Id {
        if found.has(child) and @names_source(child, parent) {
          found.has(parent) or pending.has(child) or (child == next and _rest.has(parent))
        }
      }

      proof derives_from_source(self, id, next, source)
      if found.add(source) { pending.push(source) }
    }
  }

  prove every origin: Id {
    if @derives_from(id, origin) { found.has(origin) }
  } by {
    closed_set_has_origin(self, found, id, origin)
  }

  found
}

// A source that nothing describes may be another call, so it counts as one. If a presumed call
// turns out to be something else, it still counts for the items that it left to a person.
pub fn Ledger.calls_of(self, id: Id) -> List<Id> {
  claim every each in @ancestry(id) {
    if @items.get(each) is some(item) and item.kind is :recording { result.has(each) }
  }

  claim if @has_several_calls(id) { result.size > 1 }

  // Nothing else is counted, or an item of one call would wait for a person.
  claim every call in result {
    @derives_from(id, call) and (@may_be_call(call) or @items.get(id)?.was_shared == true)
  }

  claim every j in 0..result.size {
    every i in 0..j { result[i] != result[j] }
  }

  calls = @ancestry(id).keys().filter(each => {
    source = @items.get(each) else return true
    source.is_recording() or (source.is_presumed and @items.get(id)?.was_shared == true)
  })

  // Without this step, the search for the claim about several calls is close to its limit.
  prove every call: Id {
    if @derives_from(id, call) and @may_be_call(call) { calls.has(call) }
  }

  calls
}

// A hold covers everything that derives from the item.
pub fn Ledger.is_held(self, id: Id) -> Bool {
  claim result == @is_under_hold(id)

  @ancestry(id).any(each => @holds.has(each))
}

pub fn Ledger.verdict(self, id: Id) -> Verdict {
  claim if result is :remove | :quarantine {
    every each in @ancestry(id) { not @holds.has(each) }
  }

  claim if result is :remove {
    @items[id].stage is :approved or (@items[id].stage is :due and @calls_of(id).size <= 1)
  }

  claim if result is :remove | :quarantine { not @is_under_hold(id) }
  claim if result is :remove and @has_several_calls(id) { @items[id].stage is :approved }
  claim if @is_cleared_to_go(id) { result is :remove }
  claim (result is :quarantine) == (@items[id].stage is :erased and not @is_under_hold(id))

  rules.verdict(Standing {
    stage: @items[id].stage,
    is_held: @is_held(id),
    calls: @calls_of(id).size,
  })
}

// Whether an item's last file has to stay even if it's found under another item's description.
pub fn Ledger.is_precious(self, id: Id) -> Bool {
  match @verdict(id) {
    :hold | :ask => true
    :leave => @items[id].is_recording() or @calls_of(id).size > 1
    :quarantine | :remove => false
  }
}

pub fn Ledger.former_owners_of(self, contents: Contents) -> [Id] {
  @former_owners.get(contents.mark() else return []) else []
}

// Whether an item's files are left where they are, at least for now.
pub fn Ledger.is_left_in_place(self, id: Id) -> Bool { @verdict(id) is :leave | :hold | :ask }

// The live items that derive from a deleted recording, and that nobody has chosen to keep.
pub fn Ledger.orphans(self) -> List<Id> {
  claim every id: Id {
    result.has(id) == (@stage_of(id) == :live and @is_bereft(id))
  }

  @items.keys().filter(id => @items[id].stage is :live and @has_lost_call(id))
}

fn Ledger.has_lost_call(self, id: Id) -> Bool {
  claim if @items.has(id) { result == @is_bereft(id) }

  @deleted_calls_of(id).any(call => not @items[id].outlives.has(call))
}

pub fn Ledger.is_deleted_call(self, id: Id) -> Bool {
  @items.get(id) is some(item) and item.is_call() and item.is_condemned()
}

pub fn Ledger.deleted_calls_of(self, id: Id) -> List<Id> {
  claim every call: Id {
    result.has(call) == (@derives_from(id, call) and @was_deleted(call))
  }

  @ancestry(id).keys().filter(each => @is_deleted_call(each))
}

// Carries the deletions that have just become final through to their dependents.
pub fn Ledger.condemn_orphans(edit self, now: Moment) {
  spec was = old self

  claim @has_history_of(was)
  claim every id: Id {
    is_orphan = was.stage_of(id) == :live and was.is_bereft(id)
    @stage_of(id) == if is_orphan { some(Stage.due) } else { was.stage_of(id) }
  }

  orphans = @orphans()
  for at, id in orphans {
    invariant @has_history_of(was)
    invariant every each: Id {
      @stage_of(each) == if orphans[..at].has(each) { some(Stage.due) } else { was.stage_of(each) }
    }

    @items[id].stage = :due
    @items[id].was_shared = @calls_of(id).size > 1
    is_there = not @items[id].spots.is_empty() or @subfolders.has(id)
    if @items[id].was_shared and is_there { @note(now, :referred, id) }
  }
}

// Lets an item stay until another of its calls is deleted.
pub fn Ledger.let_stay(edit self, id: Id) {
  claim @has_lineage_of(old self)
  claim every other: Id {
    other == id or identical(@items.get(other), (old self).items.get(other))
  }

  claim @items.get(id) is some(item)
    and (old self).items.get(id) is some(before)
    and item.stage is :live
    and not item.is_presumed
    and (item.kind, item.spots, item.missing_at) == (before.kind, before.spots, before.missing_at)
    and every call in item.outlives { @was_deleted(call) }

  @items[id].stage = :live
  @items[id].has_erasure_begun = false
  @items[id].remaining_files = none
  @items[id].is_presumed = false
  @items[id].outlives = @deleted_calls_of(id)
}

// What `reprieve` does to one item, where `later` is the ledger that it leaves.
pub spec fn Ledger.is_reprieved(self, id: Id, later: Ledger) -> Bool {
  item = @items.get(id) else return true
  after = later.items.get(id) else return false
  is_called_off = item.stage is :due | :approved and not @was_deleted(id) and not @is_bereft(id)
  after.stage == (if is_called_off { Stage.live } else { item.stage })
    and (every call in after.outlives { @was_deleted(call) })
    and after.spots == item.spots
    and after.missing_at == item.missing_at
}

// Calls off what's still due on account of a recording that has since been reinstated. If that's
// deleted again, it's a new deletion, which nothing has been kept in spite of.
pub fn Ledger.reprieve(edit self) {
  spec was = old self

  claim @has_items_of(was)
  claim every id: Id { was.is_reprieved(id, self) }

  ids = @items.keys()
  for at, id in ids {
    invariant @has_items_of(was)
    invariant every each: Id { @was_deleted(each) == was.was_deleted(each) }
    invariant every each: Id {
      if ids[..at].has(each) {
        was.is_reprieved(each, self)
      } else {
        identical(@items.get(each), was.items.get(each))
      }
    }

    prove not ids[..at].has(id)
    @items[id].outlives = @items[id].outlives.filter(call => @is_deleted_call(call))
    prove @has_items_of(was)
    prove every each: Id { @was_deleted(each) == was.was_deleted(each) }
    prove @is_bereft(id) == was.is_bereft(id)
    if @items[id].stage is :due | :approved
        and not @items[id].is_call()
        and not @has_lost_call(id) {
      @let_stay(id)
    }

    prove every each: Id { @was_deleted(each) == was.was_deleted(each) }

    prove was.is_reprieved(id, self)
  }
}

// From here on, only the item's id, kind, sources and fingerprints are kept.
pub fn Ledger.close(edit self, id: Id, now: Moment) {
  claim @has_lineage_of(old self)
  claim every each: Id {
    @stage_of(each) == if each == id { some(Stage.erased) } else { (old self).stage_of(each) }
  }

  item = @items[id]
  if item.has_erasure_begun {
    @note(now, :erased, id)
  } else if not item.is_recording() {
    @note(now, :not_found, id)
  }

  @items[id] = Item {
    ..item,
    stage: :erased,
    spots: [],
    has_erasure_begun: false,
    remaining_files: none,
  }
}

// Whether a survey saw every file in every enrolled folder.
pub fn Ledger.is_covered_by(self, survey: Survey) -> Bool {
  survey.faults.is_empty() and @folders.all((id, _) => survey.folders.has(id))
}

// Whether the latest pass was incomplete.
pub fn Ledger.is_paused(self) -> Bool { @was_incomplete else older.says_paused(@troubles) }

// Whether some file may derive from any call, unknown to us.
pub fn Ledger.has_invalid_description(self) -> Bool {
  @saw_invalid else older.says_invalid(@troubles)
}

pub fn Ledger.note_invalid_descriptions(edit self, survey: Survey) {
  @saw_invalid = survey.sidecars.any((_, sidecar) => @rejects(sidecar))
    or (@has_invalid_description() and not @is_covered_by(survey))
}

// The places where a survey saw the open cases' files.
pub fn Ledger.occupied_cells(self, survey: Survey) -> Set<Place> {
  Set.of(@cases.filter_map((_, case) => {
    if case.was_seen_at(case.cell(), survey) { case.cell() } else { none }
  }))
}

// The items that a person has said to reinstate, and whose files are still in quarantine.
pub fn Ledger.returning(self) -> Set<Id> {
  claim every id: Id { result.has(id) == @is_returning(id) }

  Set.of(@cases.values().filter(case => case.step is :put_back).flat_map(case => case.items))
}

// The calls that a request names, unless it has been withdrawn.
pub fn Ledger.requested_calls(self) -> Set<Id> {
  claim every call: Id { result.has(call) == @is_requested(call) }

  Set.of(@requests.values().filter(request => request.stands()).flat_map(request => request.calls))
}

// The items that the record has such an event for.
pub fn Ledger.recorded_as(self, event: Event) -> Set<Id> {
  claim every id in result { @has_recorded(event, id) }

  Set.of(@record.filter_map(entry => if entry.event == event { entry.item } else { none }))
}

pub fn Ledger.name_of(self, place: Place) -> Text { "{@folders[place.folder]}/{place.path}" }

pub fn Ledger.entry(self, at: Moment, event: Event, id: Id) -> Entry {
  Entry { at, event, item: id, kind: @items.get(id)?.kind, calls: @calls_of(id).sorted() }
}

pub fn Ledger.report(edit self, take entry: Entry) {
  if entry.event.is_recorded { @record.push(entry) }
  @news.push(entry)
}

pub fn Ledger.note(edit self, at: Moment, event: Event, id: Id) { @report(@entry(at, event, id)) }

pub fn Ledger.note_decision(edit self, by: Signature, event: Event, id: Id) {
  @report(Entry { ..@entry(by.at, event, id), user: by.user })
}

pub fn Ledger.note_case(edit self, at: Moment, event: Event, case: Case) {
  for id in case.items {
    @report(Entry { ..@entry(at, event, id), case: case.number, user: case.decided_by })
  }
}

pub fn Ledger.drop_case(edit self, case: Case) { _ = @cases.swap_remove(case.number) }
