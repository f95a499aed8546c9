// Runs passes over the watched folders. The kernel's reports only say when a pass is worth running,
// and each pass surveys everything, so a stopped watcher or a lost report hides no deletion.
import io
import tasks
import ./pass { Outcome }
import ./scanning { Scanner }
import ./store { Store }
import ./survey { Survey }
import ./surveying { Surveyor }

const tick = 1s

// Runs one pass, and returns whether it was free of trouble.
pub fn sweep(store: Store, paths: [Path], grace: Duration, purge_after: Duration?) -> Bool {
  _lock = store.lock_out_other_watchers()
  var surveyor = Surveyor(paths, Scanner(store.key, store.read_cache()))
  run_pass(store, edit surveyor, grace, purge_after)?.has_trouble == false
}

// Runs passes until the task is canceled. `rescan` is for the changes that the kernel can't report,
// such as a disk that's mounted again, or another machine's changes to a network share.
pub fn watch(
  store: Store,
  paths: [Path],
  grace: Duration,
  purge_after: Duration?,
  rescan: Duration,
) {
  _lock = store.lock_out_other_watchers()
  var surveyor = Surveyor(paths, Scanner(store.key, store.read_cache()))
  while not tasks.is_canceled() {
    outcome = run_pass(store, edit surveyor, grace, purge_after) catch io.Error(e) {
      Log.line("dmd: the pass will be tried again: {e}")
      _ = surveyor.listen(min(rescan, 30s))
      continue
    }

    wait_for_work(store, edit surveyor, outcome else break, rescan)
  }

  tasks.uncanceled(forever, () => save_moves(store, edit surveyor, grace))
}

// The next watcher would take a move for a deletion, so what's been heard gets one last pass. It
// counts as incomplete, so that nothing is erased once the watcher has been told to stop.
fn save_moves(store: Store, edit surveyor: Surveyor, grace: Duration) {
  _ = surveyor.listen(tick / 10)
  if not surveyor.has_news_of_moves() { return }
  var (roots, survey) = surveyor.take_survey()
  survey.faults.push("the watcher has stopped")
  _ = pass.run(store, roots, survey, grace, none)
}

// Returns none if the survey was canceled. Once the pass has begun to act, it finishes.
fn run_pass(
  store: Store,
  edit surveyor: Surveyor,
  grace: Duration,
  purge_after: Duration?,
) -> Outcome? {
  (roots, survey) = surveyor.take_survey()
  if tasks.is_canceled() { return none }

  // A closure would otherwise copy the survey, which may be a fifth of a pass's memory.
  var handover: Survey? = survey
  outcome = tasks.uncanceled(forever, () => {
    pass.run(store, roots, handover.take() else panic("it's called once"), grace, purge_after)
  })

  surveyor.acknowledge()
  if surveyor.scanner.cache.has_grown { store.save_cache(surveyor.scanner.cache) }
  outcome
}

fn wait_for_work(store: Store, edit surveyor: Surveyor, last: Outcome, rescan: Duration) {
  began = Clock.monotonic()
  while not surveyor.listen(tick) and not tasks.is_canceled() {
    if Clock.monotonic() - began >= rescan { return }
    if last.next_deadline is some(deadline) and Clock.now() >= deadline { return }

    // A person has decided something. If the ledger can't be read, the pass will report it.
    version = store.version() catch _ { return }
    if version != last.ledger_version { return }
  }
}
