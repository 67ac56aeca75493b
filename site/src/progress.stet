// The stars that an opening earns, and the player's best for each safe.
import json { Json }
import ./showpieces { Showpiece }

pub type Stars = Int where 1 <= it <= 3

pub fn stars_for(changes: Int, par: Int, was_hinted: Bool) -> Stars {
  claim (result == 3) == (changes <= par and not was_hinted)
  claim (result == 1) == (changes - par > 2)

  if changes <= par and not was_hinted { 3 } else if changes <= par + 2 { 2 } else { 1 }
}

pub data Best { changes: Int, stars: Stars }
Best is Json

// The keys are the safes' codes.
pub data Progress { bests: Map<Text, Best> = Map() }
Progress is Json

pub fn Progress.record(edit self, code: Str, opening: Best) {
  claim @bests.get(code) is some(best)
    and best.changes <= opening.changes
    and best.stars >= opening.stars

  // Playing again never costs anything that's been won, on this safe or another.
  claim every other, was in old @bests {
    @bests.get(other) is some(now) and now.changes <= was.changes and now.stars >= was.stars
  }

  // Nothing is saved that wasn't won, and no other safe's best is touched.
  claim @bests.get(code) is some(best)
    and (best.changes == opening.changes or best.changes == (old @bests).get(code)?.changes)
    and (best.stars == opening.stars or best.stars == (old @bests).get(code)?.stars)
  claim every other: Text {
    other == code or @bests.get(other) == (old @bests).get(other)
  }

  best = @bests.get(code) else opening
  @bests[code] = Best {
    changes: min(best.changes, opening.changes),
    stars: max(best.stars, opening.stars),
  }
}

pub fn Progress.first_unopened(self) -> Showpiece? {
  claim if result is some(found) { not @bests.has(found.name) }
  claim every other: Showpiece {
    @bests.has(other.name) or (result is some(found) and Int(found) <= Int(other))
  }

  Showpiece.all.first_where(showpiece => not @bests.has(showpiece.name))
}

pub fn Progress.cabinet_stars(self) -> Int {
  Showpiece.all.sum(showpiece => @bests.get(showpiece.name)?.stars else 0)
}

expect [3, 4, 5, 6].map(changes => stars_for(changes, 3, false)) == [3, 2, 2, 1]
expect [3, 4, 5, 6].map(changes => stars_for(changes, 3, true)) == [2, 2, 2, 1]
