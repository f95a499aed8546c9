// Surveys all the watched folders while others go on changing them.
import tasks
import ./folders { Root, Roots }
import ./lookout { Lookout }
import ./scanning { Scanner, Scope }
import ./survey { Place, Survey }

const max_rounds = 1000

pub type Surveyor {
  paths: List<Path>,
  pub readonly scanner: Scanner,
  lookouts: List<Lookout> = [],

  // These are from before the latest survey, and are kept until it's been acted on.
  renames: Set<Place> = Set(),
  unheard: Set<Text> = Set(),
}

pub fn Surveyor.new(take paths: List<Path>, take scanner: Scanner) -> Surveyor {
  Surveyor { paths, scanner }
}

pub fn Surveyor.take_survey(edit self) -> (Roots, Survey) {
  var survey = Survey { started: Clock.now(), ended: Clock.now() }

  // Only the scan can be canceled, since a lookout that's cut short loses its reports.
  roots = tasks.uncanceled(forever, () => @open_folders(edit survey))
  @scanner.cache.begin_survey(survey.folders)
  tasks.cancel_when_with(
    edit @lookouts,
    () => scan_all(edit @scanner, roots, edit survey),
    listen_to_all,
  )
  if not tasks.is_canceled() {
    tasks.uncanceled(forever, () => @settle(roots, edit survey)) catch e {
      survey.faults.push("can't watch {e.unquoted()}")
    }
  }

  survey.renames = @renames
  survey.unheard = @unheard
  for lookout in @lookouts {
    survey.renames.extend(lookout.renames())
    if lookout.was_deaf { _ = survey.unheard.add(lookout.folder) }
  }

  survey.ended = Clock.now()
  (roots, survey)
}

// Says that the ledger has taken in the latest survey. The moves made during that survey count for
// the next one too, since it may have seen those files before they left.
pub fn Surveyor.acknowledge(edit self) {
  @renames = Set()
  @unheard = Set()
}

// Whether something may have been moved that the ledger hasn't been told of.
pub fn Surveyor.has_news_of_moves(self) -> Bool {
  not (@renames.is_empty() and @unheard.is_empty())
    or @lookouts.any(lookout => lookout.was_deaf or not lookout.renames().is_empty())
}

// Listens for this long, and returns whether anything has changed since the latest survey began.
pub fn Surveyor.listen(edit self, time: Duration) -> Bool {
  tasks.limit_waits(time, () => listen_to_all(edit @lookouts))
  @lookouts.any(lookout => lookout.has_changed)
}

fn Surveyor.open_folders(edit self, edit survey: Survey) -> Roots {
  var roots = Roots {}
  for path in @paths {
    root = Root.open(path) catch e {
      survey.faults.push("can't read {e.unquoted()}")
      continue
    }

    if survey.folders.get(root.id) is some(other) {
      survey.faults.push("{root.folder.name} has the same marker as {other}")
      continue
    }

    if not @lookouts.any(lookout => lookout.folder == root.id) { @lookouts.push(Lookout(root.id)) }
    survey.folders[root.id] = root.folder.name
    survey.editions[root.id] = root.edition
    _ = roots.by_id.put(copy root.id, root)
  }

  for edit lookout in @lookouts {
    @renames.extend(lookout.renames())
    if lookout.was_deaf { _ = @unheard.add(lookout.folder) }
    lookout.reset()
    root = roots.by_id.get(lookout.folder) else continue
    lookout.attach(root) catch e { survey.faults.push("can't watch {e.unquoted()}") }
  }

  roots
}

fn scan_all(edit scanner: Scanner, roots: Roots, edit survey: Survey) {
  tops = roots.tops()
  for _, root in roots.by_id {
    scanner.scan(Scope { root, tops }, edit survey) catch e {
      survey.faults.push("can't read {e.unquoted()}")
    }
  }
}

// Runs until it's canceled.
fn listen_to_all(edit lookouts: List<Lookout>) {
  tasks.each(edit lookouts, (_, lookout) => lookout.listen())
  _ = tasks.sleep(forever)
}

// A scan misses a file that moves from where it hasn't yet looked to where it has. So this looks at
// each new name, in rounds, since the file may move again meanwhile. A move's two ends can be
// reported a round apart, so every file has been seen once two rounds in a row lose no name.
fn Surveyor.settle(edit self, roots: Roots, edit survey: Survey) {
  tops = roots.tops()
  var was_calm = false
  for _ in 0..max_rounds {
    var is_calm = true
    for edit lookout in @lookouts {
      root = roots.by_id.get(lookout.folder) else continue
      news = lookout.catch_up(root)
      if news.has_gap {
        return survey.faults.push("some changes in {root.folder.name} were missed")
      }

      if news.has_removal { is_calm = false }
      for path in news.arrivals { @scanner.rescan(Scope { root, tops }, path, edit survey) }
    }

    if was_calm and is_calm { return }
    was_calm = is_calm
  }

  survey.faults.push("files are moving too fast to follow")
}
