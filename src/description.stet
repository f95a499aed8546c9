// A description file says what the file beside it is, and what it was made from.
import json { Json }

// The description of call.wav is call.wav.lineage.json.
pub const suffix = ".lineage.json"
pub const max_bytes = 1 << 20

// Ids stay in the erasure record for good, so they have no room for a sentence or a path.
pub type Id = Text where is_id(it), "must be 1 to 128 letters, digits, dots, dashes or underscores"

fn is_id(text: Str) -> Bool {
  1 <= text.size <= 128
    and text.bytes.all(byte => byte.is_letter() or byte.is_digit() or byte is '.' | '-' | '_')
}

pub type Kind = recording | transcript | excerpt | working_copy

pub data Description { id: Id, kind: Kind, from: List<Id> = [] }
  where (kind is :recording) == from.is_empty(),
    "a recording has no \"from\", and every other kind needs one"

Description is Json

// An unknown field is refused, since its writer may have counted on it, as with "hold": true.
pub fn parse(text: [u8]) -> Description? {
  json.decode_strict<Description>(text) catch _ { return none }
}
