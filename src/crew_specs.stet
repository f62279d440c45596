// What claims can say about how many people are confirmed for a job. They count the rows, and don't
// rely on the code's Headcounts.
part of state

pub spec fn State.fills(self, id: Str, slot: Slot) -> Bool {
  @offer(id) is some(offer) and offer.fills(slot)
}

// The ids of the offers that are confirmed for the slot.
pub spec fn State.crew(self, slot: Slot) -> [Text] {
  opaque

  claim result.all_distinct(id => id)
  claim every id: Text { result.has(id) == @fills(id, slot) }

  @offers.contents().keys().filter(id => @fills(id, slot))
}

pub spec fn State.need(self, slot: Slot) -> Int {
  if @days.row(slot.date) is some(day) { day.needs.at(slot.job_id, slot.hour) } else { 0 }
}

pub spec fn State.minimum(self, slot: Slot) -> Int {
  min(@need(slot), @jobs.row(slot.job_id)?.minimum else 0)
}

// Whether each slot that has lost people since `before` still has its minimum.
pub spec fn State.keeps_minimums(self, before: State) -> Bool {
  every slot: Slot {
    @crew(slot).size >= min(before.crew(slot).size, before.minimum(slot))
  }
}

// Whether each slot that has gained people since `before` needs all that it has.
pub spec fn State.overfills_nothing(self, before: State) -> Bool {
  every slot: Slot { @crew(slot).size <= max(before.crew(slot).size, @need(slot)) }
}

// Whether there'd be a place for each new hour, if this offer were saved under `id`.
pub spec fn State.has_places_for(self, id: Str, offer: SavedOffer) -> Bool {
  every slot: Slot {
    if offer.fills(slot) and not @fills(id, slot) { @crew(slot).size < @need(slot) }
  }
}

// ## Lemmas

pub proof fn crew_is_no_larger(db: State, slot: Slot, ids: [Text]) {
  require every id: Text {
    if db.fills(id, slot) { ids.has(id) }
  }

  claim db.crew(slot).size <= ids.size

  pigeonhole(db.crew(slot), id => id, ids)
}

pub proof fn crews_gain_only(id: Text, before: State, after: State) {
  require after.offers.differs_only_at(before.offers, id)
  claim every slot: Slot {
    after.crew(slot).size
      <= before.crew(slot).size
        + if after.fills(id, slot) and not before.fills(id, slot) { 1 } else { 0 }
  } by {
    if after.fills(id, slot) and not before.fills(id, slot) {
      crew_is_no_larger(after, slot, before.crew(slot) + [id])
    } else {
      crew_is_no_larger(after, slot, before.crew(slot))
    }
  }
}

pub proof fn crews_lose_only(id: Text, before: State, after: State) {
  require after.offers.differs_only_at(before.offers, id)
  claim every slot: Slot {
    before.crew(slot).size
      <= after.crew(slot).size
        + if before.fills(id, slot) and not after.fills(id, slot) { 1 } else { 0 }
  }

  crews_gain_only(id, after, before)
}

pub proof fn crews_gain_nobody(before: State, after: State) {
  require every slot: Slot {
    every id: Text {
      if after.fills(id, slot) { before.fills(id, slot) }
    }
  }

  claim after.overfills_nothing(before)

  prove every slot: Slot { after.crew(slot).size <= before.crew(slot).size } by {
    crew_is_no_larger(after, slot, before.crew(slot))
  }
}
