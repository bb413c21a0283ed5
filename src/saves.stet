// What a save holds, and its bytes.

import bytes { Bytes }
import ./callouts { Millis }
import ./chat { SavedChat }
import ./clusters { SavedClusters }
import ./envelope { BadSave }

// Later versions have to open today's saves, so saved/ records this and the types inside it.
pub data Save { saved_at: Millis, clusters: SavedClusters, chat: SavedChat }
Save is Bytes { is_saved = true }

pub spec fn spells(sealed: [u8], save: Save) -> Bool {
  envelope.is_intact(sealed) and bytes.spells(envelope.body_of(sealed), save)
}

pub fn encode(save: Save) -> List<u8> {
  claim spells(result, save)

  envelope.seal(bytes.encode(save))
}

// This tests each value's range, but not whether they make a table.
pub fn decode(sealed: [u8]) -> Save fails BadSave {
  claim every save: Save {
    if spells(sealed, save) { succeeds and result == save }
  }

  claim if succeeds { envelope.is_intact(sealed) }
  claim if fails reason { (reason is :damaged) == envelope.is_signed(sealed) }

  bytes.try_decode<Save>(envelope.open(sealed)) else fail :damaged
}
