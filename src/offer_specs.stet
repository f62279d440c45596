// What claims can say about the saved offers. None of this is built, so no query can use it to read
// one.
part of state

pub spec fn State.offer(self, id: Str) -> SavedOffer? { opened(try @offers.row(id)) }

pub spec fn State.volunteer(self, id: Str) -> Text? { (try @offers.row(id)).owner }

// Whether these are the same offers as `before`, with only an organizer's changes.
pub spec fn State.is_planned_from(self, before: State) -> Bool {
  every id: Text {
    @volunteer(id) == before.volunteer(id) and match (before.offer(id), @offer(id)) {
      (some(was), some(now)) => now.is_planned_from(was)
      (was, now) => was is none and now is none
    }
  }
}
