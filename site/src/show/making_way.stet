// Adding a thing, and which one makes way for it when the hall is full.
part of show

// Whether a thing has to make way before each of the others that the player isn't holding.
spec fn Show.is_first_in_line(self, id: Int) -> Bool {
  @things.get(id) is some(thing) and every other_id, other in @things {
    is_oldest = id <= other_id
    is_on_floor = thing.touches_floor() and not @crowd.is_helping(id)
    is_other_on_floor = other.touches_floor() and not @crowd.is_helping(other_id)
    if @is_pulled(other_id) {
      id != other_id
    } else if thing.has_made_it() or other.has_made_it() {
      thing.has_made_it() and (is_oldest or not other.has_made_it())
    } else if is_on_floor or is_other_on_floor {
      is_on_floor and (is_oldest or not is_other_on_floor)
    } else {
      is_oldest
    }
  }
}

// If the hall is full, one thing makes way. Returns the new one's number.
pub fn Show.add(edit self, kind: Kind, take body: Body) -> ignorable Int {
  // The new thing has the highest number, so the lower a thing's number, the older it is.
  claim @things.has(result) and every id, _ in old @things { id < result }

  // Tossing something in never takes away what the player is holding, or changes the count.
  claim every id, _ in old @things {
    if (old self).is_pulled(id) { @things.has(id) }
  }

  claim identical(@pull, old @pull) and @arrivals == old @arrivals

  // Nothing comes in waiting, even in the place of something that was.
  claim every id, thing in @things { (old @things).has(id) or thing.waits_at is none }

  // A toss removes one thing from a full hall, and nothing from any other.
  claim @things.size == min((old @things).size + 1, most_things)
  claim every id, was in old @things {
    if @things.get(id) is some(thing) {
      identical(thing, was)
    } else {
      (old @things).size == most_things and (old self).is_first_in_line(id)
    }
  }

  if @things.size >= most_things {
    leaving = @first_in_line()
    @things.retain((id, _) => id != leaving)

    // No other thing has gone with it.
    proof pigeonhole((old @things).keys(), id => id, @things.keys() + [leaving])
  }

  @things[@next_id] = Thing { kind, body }
  @next_id += 1
  @next_id - 1
}

// The oldest of the things that would be missed least, leaving out what the player is holding.
fn Show.first_in_line(self) -> Int {
  proved require @things.size > 1
  claim @is_first_in_line(result)
  claim never panics

  free = @things.keys().filter(id => not @is_pulled(id))
  free.filter(id => @things[id].has_made_it()).min()
    else free.filter(id => @things[id].touches_floor() and not @crowd.is_helping(id)).min()
    else free.min()
    else panic("the player can't hold everything in a full hall")
}
