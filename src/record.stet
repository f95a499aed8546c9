// What the program reports. An entry has no field that could hold a file's name or contents.
import json { Json }
import ./description { Id, Kind }

// Every event but `requested` is printed, and most also go in the erasure record.
pub table Event | is_recorded: Bool {
  moved         | false  // a recording has turned up in another place
  missing       | false  // a recording's grace period has begun
  moved_out     | true   // a dependent has left the watched folders, so no erasure can reach it
  referred      | true   // a person has to decide
  deleted       | true   // a recording's deletion is final
  erased        | true   // its files were removed, and none is left
  not_found     | true   // it, or a case of it, had no file in the watched folders to remove
  reappeared    | true   // a file of it has come back, or has come after the erasure
  quarantined   | true
  purged        | true  // a quarantined file was removed
  reinstated    | true  // a quarantined file was put back
  approved      | true  // a person has said that it has to go
  kept          | true  // a person has said that it stays
  held          | true
  released      | true
  requested     | true  // a person has asked for a call to be erased
  withdrawn     | true  // a person has ended that request
  completed     | true  // all that a request covers is gone or kept
  reopened      | true  // that's no longer so
}

pub data Entry {
  at: Moment,
  event: Event,
  item: Id,
  kind: Kind?,
  calls: List<Id>,       // the calls that it derives from
  case: Int? = none,     // the quarantined file that it's about
  request: Int? = none,  // the request that it's about
  user: Int? = none,     // who decided, if a person did
}

pub Entry is Json

// When a person decided something, and their Unix user id.
pub data Signature { at: Moment, user: Int }
