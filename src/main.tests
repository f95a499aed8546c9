// Compares the whole program with a plain model of the spec, over generated lineages and histories.
import json
import server/scenarios { count_files_containing, read_file, wait }
import ./scenes {
  back_up, delete, describe, dmd, events, move, on_disk, pending, put, swap_in, try_dmd,
}

with scenarios

// The first three are calls. `unseen` and `late` have no file or description until a restore.
type Thing = a | b | unseen | item1 | item2 | item3 | item4 | late

fn Thing.is_call(self) -> Bool { self is :a | :b | :unseen }

// They're long enough not to turn up by chance in a hash in the ledger.
fn Thing.words(self) -> Text { "<the words of {@name}>" }

// What each of the other things is made from. An item may name itself, or a later one.
type Source = a | b | unseen | item1 | item2 | item3 | item4
type Sources = List<Source> where 1 <= it.size <= 3
type Lineage = [Sources; 5]

table Folder | path: Str {
  calls      | "calls"
  texts      | "texts"
  archive    | "archive"  // It's the one that has outages.
  quarantine | "texts/.dmd/quarantine"
}

fn top_of(path: Str) -> Text { path.cut('/').0 }

type Action =
  | wait_out_grace
  | delete_call
  | delete_call_and_wait
  | swap_in_copy_without_call
  | relocate(Folder, with_description: Bool)
  | restore(Folder, with_description: Bool)
  | toggle_hold
  | toggle_outage
  | erase
  | keep
  | purge
  | reinstate
  | retire_archive
  | request(with_second_call: Bool)
  | withdraw
  | sweep_with_expiry(is_after_wait: Bool)

// `pick` chooses among the things that the action suits. No sweep follows a hurried step.
data Step { action: Action, pick: u8, is_hurried: Bool }
type History = [Step; 40]

type Fate =
  | unknown  // nothing has described it
  | alive
  | in_grace
  | past_grace
  | referred
  | came_back
  | doomed
  | approved
  | erased

data Modeled {
  sources: List<Thing> = [],
  path: Text? = none,        // where its file is, unless that's in a case
  seen_at: List<Text> = [],  // where the sweeps have last seen it
  has_been_seen: Bool = false,
  fate: Fate = :unknown,
  is_cleared: Bool = false,  // nothing of it is left to remove, though a case keeps it due
  has_hold: Bool = false,
  kept_despite: List<Thing> = [],
}

type Decision = wait | purge | reinstate

data Case {
  thing: Thing,
  found_at: Text,
  decision: Decision = :wait,
  has_waited: Bool = false,  // for an hour, which is also how long a case is given
}

data Request {
  calls: List<Thing>,
  has_waited: Bool = false,  // for a whole grace period
  is_complete: Bool = false,
  is_withdrawn: Bool = false,
}

data World {
  things: Map<Thing, Modeled>,
  cases: List<Case> = [],
  requests: List<Request> = [],
  has_outage: Bool = false,
  suspect_folders: List<Text> = [],  // away or replaced since the last complete sweep
  names_used: Int = 0,
  leftovers: Map<Text, Thing> = Map(),  // the descriptions that the status has to show
}

// The thing itself, and all that it's known to derive from.
fn World.lineage_of(self, thing: Thing) -> Set<Thing> {
  var found = Set.of([thing])
  if @things[thing].fate is :unknown { return found }
  for _ in Thing.all {
    for each in found.keys() { found.extend(@things[each].sources) }
  }

  found
}

fn World.calls_of(self, thing: Thing) -> List<Thing> {
  @lineage_of(thing).keys().filter(each => each.is_call())
}

fn World.is_held(self, thing: Thing) -> Bool {
  @lineage_of(thing).any(each => @things[each].has_hold)
}

fn World.is_condemned(self, thing: Thing) -> Bool {
  @things[thing].fate is :doomed | :approved | :erased
}

fn World.deleted_calls_of(self, thing: Thing) -> List<Thing> {
  @calls_of(thing).filter(call => @is_condemned(call))
}

fn World.has_lost_call(self, thing: Thing) -> Bool {
  @deleted_calls_of(thing).any(call => not @things[thing].kept_despite.has(call))
}

fn World.is_in_sight(self, path: Str) -> Bool { not (@has_outage and top_of(path) == "archive") }

fn World.is_returning(self, thing: Thing) -> Bool {
  @cases.any(case => case.thing == thing and case.decision is :reinstate)
}

fn World.is_requested(self, thing: Thing) -> Bool {
  @requests.any(request => not request.is_withdrawn and request.calls.has(thing))
}

// The model follows one file of each thing, apart from those in cases.
fn World.may_get_file(self, thing: Thing) -> Bool {
  @things[thing].path is none and not @is_returning(thing)
}

fn World.pick(self, pick: u8, suits: fn(Thing) -> Bool) -> Thing? {
  suited = Thing.all.filter(suits)
  if suited.is_empty() { none } else { suited[pick % suited.size] }
}

fn World.place(edit self, thing: Thing, folder: Folder, with_description: Bool) {
  @names_used += 1
  path = "{folder.path}/file-{@names_used}"
  edit modeled = @things[thing]
  if modeled.path is some(before) { move(before, path) } else { put(path, thing.words()) }
  if with_description {
    describe(path, thing.name, modeled.sources.map(source => source.name))
  }

  modeled.path = path
}

fn World.act(edit self, step: Step) {
  present_call = @pick(step.pick, thing => thing.is_call() and @things[thing].path is not none)
  match step.action {
    :wait_out_grace => {
      wait(1h, jumps: 1)
      for edit request in @requests { request.has_waited = true }
      for edit case in @cases { case.has_waited = true }
      for thing in Thing.all {
        if @things[thing].fate is :in_grace { @things[thing].fate = :past_grace }
      }
    }
    :delete_call => delete(@things[present_call else return].path.take() else return)
    :delete_call_and_wait => {
      @act(Step { ..step, action: :delete_call })
      @sweep()
      @act(Step { ..step, action: :wait_out_grace })
    }
    :swap_in_copy_without_call => {
      path = @things[present_call else return].path.take() else return
      var backup = back_up(top_of(path))
      backup.retain((name, _) => path.cut('/').1 != name)
      swap_in(backup, top_of(path))
      on_disk(disk => disk.remove_tree("broken"))
      @suspect_folders = ["calls", "texts", "archive"]  // The call may have come from any of them.
    }
    :relocate(folder, with_description) => {
      thing = @pick(step.pick, each => @things[each].path is not none) else return
      @place(thing, folder, with_description)
    }
    :restore(folder, with_description) => {
      thing = @pick(step.pick, each => @may_get_file(each)) else return
      if @things[thing].has_been_seen { return @place(thing, folder, with_description) }

      // Nothing can be recognized until it has been seen with its description.
      @place(thing, :texts, true)
      @sweep()
    }
    :toggle_hold => {
      thing = @pick(step.pick, each => @things[each].has_hold or step.pick % 3 == 0) else return
      edit modeled = @things[thing]
      command = if modeled.has_hold { "release" } else { "hold" }
      expect try_dmd("{command} {thing.name}").exit_code == 0
      modeled.has_hold = not modeled.has_hold
    }
    :toggle_outage => @has_outage = not @has_outage
    :erase => @erase(step.pick)
    :keep => @keep(step.pick)
    :purge => @decide_case(step.pick, :purge)
    :reinstate => @decide_case(step.pick, :reinstate)
    :retire_archive => @retire_archive()
    :request(with_second_call) => @request(step.pick, with_second_call)
    :withdraw => if not @requests.is_empty() {
      at = step.pick % @requests.size
      expect (try_dmd("withdraw {at + 1}").exit_code == 1) == @requests[at].is_withdrawn
      @requests[at].is_withdrawn = true
    }
    :sweep_with_expiry(is_after_wait) => {
      if is_after_wait { @act(Step { ..step, action: :wait_out_grace }) }
      @sweep(with_expiry: true)
    }
  }
}

// Gives a command to a thing that it suits, after another that has to be refused.
fn World.command(self, verb: Str, pick: u8, suits: fn(Thing) -> Bool) -> Thing? {
  if @pick(pick, each => not suits(each)) is some(other) {
    expect try_dmd("{verb} {other.name}").exit_code == 1
  }

  thing = try @pick(pick, suits)
  _ = dmd("{verb} {thing.name}")
  thing
}

fn World.is_named(self, source: Thing) -> Bool {
  @things.any((_, modeled) => modeled.fate is not :unknown and modeled.sources.has(source))
}

fn World.has_account(self, thing: Thing) -> Bool {
  thing.is_call() and (@things[thing].fate is not :unknown or @is_named(thing))
}

fn World.request(edit self, pick: u8, with_second_call: Bool) {
  verb = if with_second_call { "request b" } else { "request" }
  call = @command(verb, pick, each => @has_account(each)) else return
  @requests.push(Request {
    calls: if with_second_call and call != :b { [:b, call] } else { [call] },
  })
}

fn World.erase(edit self, pick: u8) {
  thing = @command(
    "erase",
    pick,
    each => not @is_held(each) and match @things[each].fate {
      :unknown => @is_named(each)
      :alive => each.is_call() and @things[each].seen_at.is_empty()
      :referred | :came_back => true
      :doomed => @calls_of(each).size > 1
      :in_grace | :past_grace | :approved | :erased => false
    },
  ) else return

  @things[thing].fate = match @things[thing].fate {
    :unknown => :erased
    :doomed => :approved
    else => :doomed
  }

  @doom_dependents()
}

fn World.keep(edit self, pick: u8) {
  thing = @command("keep", pick, each => match @things[each].fate {
    :referred | :came_back => not @is_requested(each)
    :doomed | :approved => @calls_of(each).size > 1
    :unknown | :alive | :in_grace | :past_grace | :erased => false
  }) else return

  if @things[thing].fate is :referred { @things[thing].seen_at = [] }
  @let_stay(thing)
}

fn World.decide_case(edit self, pick: u8, decision: Decision) {
  if @cases.is_empty() { return }
  at = pick % @cases.size
  Case { thing, found_at, .. } = @cases[at]
  if decision is :reinstate and not @may_get_file(thing) { return }
  exit_code = try_dmd("{decision.name} {number_of_case(found_at)}").exit_code
  if (decision is :purge and @is_held(thing)) or (decision is :reinstate and @is_requested(thing)) {
    expect exit_code == 1
  } else {
    expect exit_code == 0
    @cases[at].decision = decision
  }
}

fn number_of_case(found_at: Str) -> Text {
  shown = pending()
  at = shown.find("  found at {found_at}") else panic("the status has been checked")
  shown[at - 1].cut(':').0.trim_prefix("case ")
}

// The archive is lost for good, and an empty one is enrolled in its place.
fn World.retire_archive(edit self) {
  shown = dmd("status")
  line = shown.lines().first_where(each => each.ends_with(": archive")) else panic("it's enrolled")
  on_disk(disk => disk.remove_tree("archive"))
  _ = dmd("retire {line.cut(':').0.trim_prefix("folder ")}")
  put("archive/readme", "old calls")
  _ = dmd("enroll archive")

  @cases.retain(case => top_of(case.found_at) != "archive")
  @leftovers.retain((path, _) => top_of(path) != "archive")
  @suspect_folders = ["calls", "texts"]
  for thing in Thing.all {
    is_sought = thing.is_call() and not @is_condemned(thing)
    edit modeled = @things[thing]
    if modeled.path is some(path) and top_of(path) == "archive" { modeled.path = none }
    if modeled.seen_at.is_empty() { continue }
    modeled.seen_at.retain(seen => top_of(seen) != "archive")
    if is_sought and modeled.seen_at.is_empty() { modeled.fate = :referred }
  }
}

fn World.let_stay(edit self, thing: Thing) {
  @things[thing].fate = :alive
  @things[thing].is_cleared = false
  @things[thing].kept_despite = @deleted_calls_of(thing)
}

fn World.doom_dependents(edit self) {
  for thing in Thing.all {
    if @things[thing].fate is :alive and @has_lost_call(thing) { @things[thing].fate = :doomed }
  }
}

// Where a sweep finds a thing's file.
fn World.sighting(self, thing: Thing) -> Text? {
  path = try @things[thing].path
  if @is_in_sight(path) { path } else { none }
}

fn World.next_fate(self, call: Thing) -> Fate {
  Modeled { fate, seen_at, .. } = @things[call]
  if @sighting(call) is not none {
    return if fate is :in_grace | :past_grace | :came_back { :came_back } else { :alive }
  }

  if @has_outage or fate is :referred | :in_grace { return fate }
  if fate is :past_grace {
    return if @is_held(call) { fate } else { :doomed }
  }

  if seen_at.any(path => @suspect_folders.has(top_of(path))) { :referred } else { :in_grace }
}

fn World.survey(edit self) {
  if @has_outage { @suspect_folders.push("archive") }
  for thing in Thing.all {
    if @things[thing].fate is :unknown and @sighting(thing) is not none {
      @things[thing].fate = :alive
      if @has_lost_call(thing) { @things[thing].fate = :erased }
    }
  }

  for thing in Thing.all {
    if thing.is_call() and not @is_condemned(thing) and not @things[thing].seen_at.is_empty() {
      @things[thing].fate = @next_fate(thing)
    }

    (sighting, is_sought) = (@sighting(thing), thing.is_call() and not @is_condemned(thing))
    edit modeled = @things[thing]
    if not @has_outage and (sighting is not none or not is_sought) { modeled.seen_at = [] }
    if sighting is some(path) {
      modeled.seen_at.push_unique(path)
      modeled.has_been_seen = true
    }
  }

  if not @has_outage {
    @suspect_folders = []
    @delete_requested_calls()
  }

  @doom_dependents()
}

fn World.delete_requested_calls(edit self) {
  ripe = @requests.filter(request => request.has_waited and not request.is_withdrawn)
  for call in ripe.flat_map(request => request.calls) {
    if @is_held(call) { continue }
    edit modeled = @things[call]
    match modeled.fate {
      :unknown => modeled.fate = :erased
      :alive => modeled.fate = :doomed
      :in_grace | :past_grace => (modeled.fate, modeled.seen_at) = (:doomed, [])
      :referred | :came_back | :doomed | :approved | :erased => {}
    }
  }
}

fn World.may_go(self, thing: Thing) -> Bool {
  fate = @things[thing].fate
  not @is_held(thing) and (fate is :approved or (fate is :doomed and @calls_of(thing).size == 1))
}

fn World.clear_out(edit self, thing: Thing) {
  path = @sighting(thing) else return
  Modeled { fate, is_cleared, .. } = @things[thing]
  has_to_go =
    @may_go(thing) and not @calls_of(thing).any(call => @is_condemned(call) and @is_returning(call))
  if @is_held(thing) or not (fate is :erased or (has_to_go and not @has_outage)) { return }
  if fate is :erased or is_cleared { @cases.push(Case { thing, found_at: path }) }
  @things[thing].path = none
  @things[thing].seen_at.retain(seen => seen != path)
  expect read_file(path) is none
}

fn World.may_expire(self, case: Case) -> Bool {
  if case.decision is not :wait or not case.has_waited or @has_outage { return false }
  (fate, deleted) = (@things[case.thing].fate, @deleted_calls_of(case.thing))
  if @is_held(case.thing) or deleted.is_empty() { return false }
  if @calls_of(case.thing).size > 1 and fate is not :approved { return false }
  if fate is :alive and @things[case.thing].seen_at.is_empty() { return false }
  deleted.all(call => not @is_returning(call) or (@is_requested(call) and fate is :erased | :alive))
}

fn World.is_ready(self, case: Case) -> Bool {
  @is_in_sight(case.found_at) and match case.decision {
    :wait => false
    :purge => not @is_held(case.thing)
    :reinstate => not @is_requested(case.thing)
  }
}

// `homes` has where each case that's being reinstated puts its file.
fn World.close_cases(edit self, homes: Map<Text, Text>) {
  for case in @cases.filter(each => @is_ready(each)) {
    @cases.retain(each => each != case)
    if case.decision is :purge { continue }
    @let_stay(case.thing)
    @things[case.thing].path = homes[case.found_at]
    @things[case.thing].seen_at.push_unique(homes[case.found_at])
  }

  for thing in Thing.all {
    deleted = @deleted_calls_of(thing)
    @things[thing].kept_despite.retain(call => deleted.has(call))
    if @things[thing].fate is :doomed | :approved and not @has_lost_call(thing) { @let_stay(thing) }
  }
}

fn home_of(found_at: Str) -> Text {
  if found_at.contains("/.dmd/") { "texts/reinstated-{number_of_case(found_at)}" } else { found_at }
}

fn World.sweep(edit self, with_expiry: Bool = false) {
  returning = @cases.filter(case => case.decision is :reinstate)
  homes = Map.of(returning, case => (case.found_at, home_of(case.found_at)))
  options = if with_expiry { "--grace 1h --purge-after 1h" } else { "--grace 1h" }
  result = try_dmd("sweep calls texts {options} {if @has_outage { "" } else { "archive" }}")
  expect result.exit_code == if @has_outage { 3 } else { 0 }
  @survey()
  expired = @cases.filter(case => with_expiry and @may_expire(case))
  unasked =
    result.stdout.lines().filter(line => line.contains(`"purged"`) and not line.contains(`"user"`))
  expect unasked.size == expired.size
  for edit case in @cases {
    if expired.has(case) { case.decision = :purge }
  }

  for thing in Thing.all { @clear_out(thing) }
  @close_cases(homes)
  for thing in Thing.all {
    is_gone = @things[thing].path is none and not @cases.any(case => case.thing == thing)
    if @things[thing].path is none and @may_go(thing) and not @has_outage {
      @things[thing].is_cleared = true
    }

    if is_gone and @is_condemned(thing) and not @has_outage { @things[thing].fate = :erased }
  }

  @find_leftovers()
  for at, request in copy @requests {
    is_done = request.calls.all(call => {
      @account_of(call).all(thing => @state_of(thing, call) is "gone" | "kept")
    })

    @requests[at].is_complete = is_done and (request.is_complete or not @has_outage)
  }

  @expect_files()
  @expect_status()
  @expect_receipts()
}

fn World.account_of(self, call: Thing) -> List<Thing> {
  dependents = Thing.all.filter(each => each != call and @lineage_of(each).has(call))
  [call] + dependents.sorted_by(each => each.name)
}

fn World.state_of(self, thing: Thing, call: Thing) -> Str {
  Modeled { fate, seen_at, kept_despite, .. } = @things[thing]
  has_case = @cases.any(case => case.thing == thing)
  is_over = fate is :erased and seen_at.is_empty() and not has_case
  if is_over and not @leftovers.values().has(thing) { return "gone" }
  if kept_despite.has(call) and fate is not :erased { return "kept" }
  if @is_held(thing) { return "held" }
  if @status_of(thing) == "decide" { return "decide" }
  if has_case { "quarantined" } else if is_over { "leftover" } else { "remains" }
}

// The word for a thing that's gone, given the record's events.
fn last_word(thing: Thing, recorded: Str) -> Text {
  said = recorded.split_text(", ").filter_map(each => each.strip_suffix(" {thing.name}"))
  last =
    said.last_where(word => word is "deleted" | "erased" | "purged" | "not_found") else "not_found"
  if last == "not_found" and said.has("moved_out") { "moved_out" } else { last }
}

fn World.expect_receipts(self) {
  if @requests.is_empty() { return }
  recorded = events(dmd("record"))
  for at, request in @requests {
    var expected = List<Text>(), kept = Set<Thing>()
    for call in request.calls {
      for thing in @account_of(call) {
        state = @state_of(thing, call)
        if state == "kept" { _ = kept.add(thing) }
        word: Text = if state == "gone" { last_word(thing, recorded) } else { state }
        expected.push(
          "{thing.name} {if thing.is_call() { "recording" } else { "excerpt" }}: {word}"
        )
      }
    }

    if @has_outage { expected.push("unchecked: erasure is paused") }
    receipt = dmd("receipt {at + 1}")
    expect receipt.lines()[1..].join("\n") == expected.join("\n")
    heading = receipt.lines()[0]
    progress = if request.is_withdrawn {
      "withdrawn"
    } else if request.is_complete {
      "complete"
    } else {
      "open"
    }

    expect heading.starts_with("request {at + 1}: {progress} ")
    expect heading.cut(',').1
      == if progress == "complete" and not kept.is_empty() { " {kept.size} kept" } else { none }
  }
}

// Looks on the disk for the descriptions of erased things that have neither a file nor a case.
fn World.find_leftovers(edit self) {
  for folder in ["calls", "texts", "archive"].filter(each => @is_in_sight(each)) {
    @leftovers.retain((path, _) => top_of(path) != folder)
    files = back_up(folder)
    for name, text in files {
      beside = name.strip_suffix(".lineage.json") else continue
      thing = Thing.from_name(json.parse(text).at("id").text()) else panic("the test wrote it")
      has_case = @cases.any(case => case.found_at == "{folder}/{beside}")
      if @things[thing].fate is :erased and not files.has(beside) and not has_case {
        @leftovers["{folder}/{name}"] = thing
      }
    }
  }
}

fn World.expect_files(self) {
  for thing, modeled in @things {
    if modeled.path is some(path) { expect read_file(path) == thing.words() }
    expect count_files_containing(thing.words())
      == @cases.count(case => case.thing == thing) + (if modeled.path is none { 0 } else { 1 })
  }
}

// The word that begins a thing's line in the status.
fn World.status_of(self, thing: Thing) -> Str? {
  match @things[thing].fate {
    :unknown => {
      has_file = Thing.all.filter(
        each => not @things[each].seen_at.is_empty() or @cases.any(case => case.thing == each)
      )
      if has_file.any(each => @lineage_of(each).has(thing)) { "unseen" } else { none }
    }
    :alive => none
    :in_grace | :past_grace => "missing"
    :referred | :came_back => "decide"
    :doomed if @calls_of(thing).size > 1 and not @is_held(thing) => "decide"
    :doomed | :approved => "due"
    :erased => if @things[thing].seen_at.is_empty() { none } else { "reappeared" }
  }
}

fn World.expect_status(self) {
  var expected = @cases.map(case => "  found at {case.found_at}")
  for thing, modeled in @things {
    if modeled.has_hold { expected.push("hold {thing.name}") }
    if @status_of(thing) is some(word) { expected.push("{word} {thing.name}") }
  }

  for at, request in @requests {
    if not request.is_complete and not request.is_withdrawn { expected.push("request {at + 1}") }
  }

  for path, thing in @leftovers {
    expected.push_unique("leftover {thing.name}")
    expected.push("  seen at {path}")
  }

  shown = pending()
    .map(line => "{line.cut(':').0}")
    .filter(
      line => line.ends_with(".lineage.json")
        or line.words().first() is not some("trouble" | "seen" | "kept" | "case")
    )
  expect shown.sorted() == expected.sorted()
}

fn expect_agreement(lineage: Lineage, history: History) {
  scenarios.run(main, autostart: false, files: [("archive/readme", "old calls")], () => {
    var world = World { things: Map.of(Thing.all, thing => (thing, Modeled {})) }
    for at, thing in Thing.all.filter(each => not each.is_call()) {
      world.things[thing].sources = lineage[at].map(source => Thing.all[Int(source)])
    }

    for thing in Thing.all.filter(each => each is not :unseen | :late) {
      world.place(thing, if thing.is_call() { :calls } else { :texts }, true)
    }

    _ = dmd("enroll calls texts archive")
    world.sweep()
    for step in history {
      world.act(step)
      if not step.is_hurried { world.sweep() }
    }

    world.sweep()
    record = dmd("record")
    expect not ["<", "/", "file-", "reinstated-"].any(part => record.contains(part))
  })
}

test "every file and question is where a plain model says" (lineage: Lineage, history: History) {
  set_time_limit(120s)
  expect_agreement(lineage, history)
}

// Two transcripts, a clip of one, and a reel of the clip and the other call.
test "they are with a typical lineage too" (history: History) {
  set_time_limit(120s)
  expect_agreement([[:a], [:b], [:item1], [:item3, :b], [:item1, :unseen]], history)
}

test "a wrong command line exits with 2" {
  scenarios.run(main, autostart: false, () => {
    expect try_dmd(each("", "sweep", "sweep calls --grace 0s", "hold a/b")).exit_code == 2
  })
}
