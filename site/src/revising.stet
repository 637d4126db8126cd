// Bringing the draft on the screen up to date, after two are kept apart or that's undone.
import widgets/toasts
import ../../src/placement { Draft, DraftPair }

pub data Revision { draft: Draft, added: List<DraftPair> }

// Takes out `parted`, if it's there. No draft may leave out two who are possible partners, so
// everyone who then has no pair is drafted again.
pub fn revise(pairs: List<DraftPair>, parted: DraftPair?) -> Revision {
  // Every other pair stays as it was shown, in order, and any new ones come after them.
  claim if succeeds {
    result.draft.pairs == pairs.filter(pair => not is_parted(pair, parted)) + result.added
  }

  // A pair only goes if both of its students are the ones who were kept apart.
  claim if succeeds {
    every pair in pairs {
      result.draft.pairs.has(pair)
        or (parted is some(gone) and is_in(pair.first.id, gone) and is_in(pair.second.id, gone))
    }
  }

  kept = pairs.filter(pair => not (parted is some(gone) and are_same_two(pair, gone)))
  rest = await Server.placement.draft_the_rest(kept.flat_map(it => [it.first.id, it.second.id]))
  Revision { draft: Draft { ..rest, pairs: kept + rest.pairs }, added: rest.pairs }
}

// A fresh draft may have arrived since the click, with the two the other way round.
fn are_same_two(one: DraftPair, other: DraftPair) -> Bool {
  (one.first.id == other.first.id and one.second.id == other.second.id)
    or (one.first.id == other.second.id and one.second.id == other.first.id)
}

spec fn is_parted(pair: DraftPair, parted: DraftPair?) -> Bool {
  parted is some(gone)
    and is_in(gone.first.id, pair)
    and is_in(gone.second.id, pair)
    and is_in(pair.first.id, gone)
    and is_in(pair.second.id, gone)
}

spec fn is_in(id: Text, pair: DraftPair) -> Bool { pair.first.id == id or pair.second.id == id }

// The officer may have sorted the draft, or be on another page, and would miss these.
pub fn announce(added: [DraftPair]) {
  pairs = match added {
    [] => return
    [only] => "{only.first.name} and {only.second.name}"
    else => "{added.size.with_commas()} pairs"
  }

  toasts.show("{pairs} were added to the end of the draft.")
}
