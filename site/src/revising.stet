// Bringing the draft on the screen up to date, after two are kept apart or that's undone.
import ../../src/placement { Draft, DraftPair }

pub data Revision { draft: Draft, added: List<DraftPair> }

// Takes out `parted`, if it's there. No draft may leave out two who are possible partners, so
// everyone who then has no pair is drafted again.
pub fn revise(pairs: List<DraftPair>, parted: DraftPair?) -> Revision {
  kept = pairs.filter(pair => not (parted is some(gone) and are_same_two(pair, gone)))
  rest = await Server.placement.draft_the_rest(kept.flat_map(it => [it.first.id, it.second.id]))
  Revision { draft: Draft { ..rest, pairs: kept + rest.pairs }, added: rest.pairs }
}

// A fresh draft may have arrived since the click, with the two the other way round.
fn are_same_two(one: DraftPair, other: DraftPair) -> Bool {
  (one.first.id == other.first.id and one.second.id == other.second.id)
    or (one.first.id == other.second.id and one.second.id == other.first.id)
}
