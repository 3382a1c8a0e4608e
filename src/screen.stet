// What a game would draw if it only ever followed the moves, for claims to use.

import ./grid { ItemId }
import ./nesting { Entry, Item }
import ./outcome { Move }

// What the screen has for one id. A move that's wrong about how things stood, or that changes
// nothing, garbles it for good.
spec type Picture = blank | showing(Item) | garbled

// Whether the moves, applied in order, turn the items `before` into exactly the items `after`.
pub spec fn tell_the_story(
  moves: [Move],
  before: Map<ItemId, Entry>,
  after: Map<ItemId, Entry>,
) -> Bool {
  opaque

  every id: ItemId {
    replayed(picture_of(before, id), id, moves) == picture_of(after, id)
  }
}

spec fn picture_of(entries: Map<ItemId, Entry>, id: ItemId) -> Picture {
  if entries.get(id) is some(entry) { :showing(entry.item) } else { :blank }
}

spec fn replayed(picture: Picture, id: ItemId, moves: [Move]) -> Picture {
  last = moves.last() else return picture
  applied(replayed(picture, id, moves[..moves.size - 1]), id, last)
}

spec fn applied(picture: Picture, id: ItemId, move: Move) -> Picture {
  if subject_of(move) != id { return picture }

  match (move, picture) {
    (:added(item), :blank) => :showing(item)
    (:removed(item), :showing(shown)) if shown == item => :blank
    (:moved(journey), :showing(shown))
      if shown.spot == journey.from and journey.to != journey.from =>
        :showing(Item { ..shown, spot: journey.to })
    (:recounted(recount), :showing(shown))
      if shown.count == recount.from and recount.to != recount.from =>
        :showing(Item { ..shown, count: recount.to })
    else => :garbled
  }
}

spec fn subject_of(move: Move) -> ItemId {
  match move {
    :added(item) | :removed(item) => item.id
    :moved(journey) => journey.id
    :recounted(recount) => recount.id
  }
}
