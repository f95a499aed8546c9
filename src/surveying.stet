// Surveys all the watched folders.
import ./folders { Root, Roots }
import ./scanning { Scanner, Scope }
import ./survey { Survey }

pub fn take_survey(paths: [Path], edit scanner: Scanner) -> (Roots, Survey) {
  var survey = Survey { started: Clock.now(), ended: Clock.now() }, roots = Roots {}
  for path in paths {
    root = Root.open(path) catch e {
      survey.faults.push("can't read {e.unquoted()}")
      continue
    }

    if survey.folders.get(root.id) is some(other) {
      survey.faults.push("{root.folder.name} has the same marker as {other}")
      continue
    }

    survey.folders[root.id] = root.folder.name
    _ = roots.by_id.put(copy root.id, root)
  }

  tops = roots.by_id.map((_, root) => root.stat)
  for _, root in roots.by_id {
    scanner.scan(Scope { root, tops }, edit survey) catch e {
      survey.faults.push("can't read {e.unquoted()}")
    }
  }

  survey.ended = Clock.now()
  (roots, survey)
}
