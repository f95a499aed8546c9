// Everything that the program remembers. It's saved as one value, so it changes all at once.
import bytes { Bytes }

pub data Ledger {
  folders: Map<Text, Text> = Map(),  // each enrolled folder's id, and where it was last seen
}

pub Ledger is Bytes { is_saved = true }

// A command that can't be carried out as it was given.
pub data Refusal { reason: Text }
