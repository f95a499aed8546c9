// Surveys all the watched folders.
import ./folders { Root }
import ./scanning { Scanner, Scope }
import ./survey { Survey }

pub fn take_survey(paths: [Path], edit scanner: Scanner) -> Survey {
  var survey = Survey { started: Clock.now(), ended: Clock.now() }
  var roots = List<Root>()
  for path in paths {
    roots.push(Root.open(path)) catch e { survey.faults.push("can't read {e.unquoted()}") }
  }

  tops = roots.map(root => root.stat)
  for root in roots {
    if survey.folders.get(root.id) is some(other) {
      survey.faults.push("{root.folder.name} has the same marker as {other}")
      continue
    }

    survey.folders[root.id] = root.folder.name
    scanner.scan(Scope { root, tops }, edit survey) catch e {
      survey.faults.push("can't read {e.unquoted()}")
    }
  }

  survey.ended = Clock.now()
  survey
}
