// What a person should know, a line for each thing.
import ./ledger { Ledger }

pub fn lines(ledger: Ledger) -> List<Text> {
  ledger.folders.map((id, name) => "folder {id}: {name}")
}
