// Reads what an older dmd saved. The wordings and the types here must stay as it had them.
import bytes { Bytes }
import ./ledger { Subfolder }
import ./survey { Contents, Fingerprint, Inode, Mark, Place }

// It noted these two facts only as lines of trouble.
pub fn says_paused(troubles: [Text]) -> Bool {
  troubles.any(trouble => trouble.starts_with("erasure is paused: "))
}

pub fn says_invalid(troubles: [Text]) -> Bool {
  troubles.any(trouble => trouble.ends_with("isn't a valid description"))
}

// It had three ways to write an inode, which are all an Inode now.
pub data Identity { inode: Int, created: Int }

fn Identity.as_inode(self) -> Inode { Inode { number: @inode, created: @created } }

pub data ContentsV1 {
  fingerprint: Fingerprint?,
  identity: Identity?,  // none if the disk keeps no times of creation
  is_being_written: Bool,
  inode: Int? = none,  // none if a still older dmd saw it
}

pub ContentsV1 is Bytes

pub fn ContentsV1.upgraded(self) -> Contents {
  Contents {
    fingerprint: @fingerprint,
    inode: @identity?.as_inode() else @inode.map(number => Inode { number, created: none }),
    is_being_written: @is_being_written,
  }
}

pub data MarkV1 { inode: Int, created: Int?, fingerprint: Fingerprint? }

pub MarkV1 is Bytes

pub fn MarkV1.upgraded(self) -> Mark {
  Mark { inode: Inode { number: @inode, created: @created }, fingerprint: @fingerprint }
}

pub data SubfolderV1 { place: Place, identity: Identity? }

pub SubfolderV1 is Bytes

pub fn SubfolderV1.upgraded(self) -> Subfolder {
  Subfolder { place: @place, identity: @identity?.as_inode() }
}
