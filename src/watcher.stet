// Runs passes over the watched folders.
import ./pass
import ./scanning { Scanner }
import ./store { Store }
import ./surveying { Surveyor }

// Runs one pass, and returns whether it was free of trouble.
pub fn sweep(store: Store, paths: [Path], grace: Duration) -> Bool {
  _lock = store.lock_out_other_watchers()
  var surveyor = Surveyor(paths, Scanner(store.key))
  (roots, survey) = surveyor.take_survey()
  pass.run(store, roots, survey, grace)
}
