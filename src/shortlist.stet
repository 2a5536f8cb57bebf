// The best few stacks so far, with only the best way to build each set of layers.
import ./absorption { Layers, Score }
import ./stacks { Stack }
import ./stock { Money }

pub type Places = Int where 1 <= it <= 100

pub data Rank { score: Score, cost: Money, depth: Size, pieces: Size }

// The higher score wins. Ties go to the cheaper stack, then the thinner, and then the simpler.
pub fn Rank.beats(self, other: Rank) -> Bool {
  claim if @score > other.score { result }
  claim if @score < other.score { not result }

  if @score != other.score { return @score > other.score }
  (@cost, @depth, @pieces) < (other.cost, other.depth, other.pieces)
}

pub data Entry { rank: Rank, stack: Stack, layers: Layers, path: List<Size> = [] }

pub type Shortlist { places: Places, pub readonly entries: List<Entry> = [] }
  claim @entries.size <= @places
  claim every i in 0..@entries.size, k in i..@entries.size {
    not @entries[k].rank.beats(@entries[i].rank)
  }

pub fn Shortlist.new(places: Places) -> Shortlist { Shortlist { places } }

// Returns the last place's rank, once every place is taken.
pub fn Shortlist.rank_to_match(self) -> Rank? {
  if @entries.size < @places { none } else { @entries[@entries.size - 1].rank }
}

// This is cheap, so that the search needn't score a stack that has no chance.
pub fn Shortlist.rules_out(self, rank: Rank) -> Bool {
  claim result == (@entries.size == @places and @entries.all(held => held.rank.beats(rank)))

  @rank_to_match() is some(last) and last.beats(rank)
}

// Whether the list has these layers at a rank that's as good, or is full of stacks that are.
spec fn Shortlist.does_justice_to(self, entry: Entry) -> Bool {
  @entries.any(held => held.layers == entry.layers and not entry.rank.beats(held.rank))
    or (@entries.size == @places and @entries.all(held => not entry.rank.beats(held.rank)))
}

pub fn Shortlist.offer(edit self, take entry: Entry) {
  // Nothing is made up, and neither this entry nor an earlier one gives way to a worse one.
  claim every held in @entries { held == old entry or (old @entries).has(held) }
  claim @does_justice_to(old entry)
  claim every earlier in old @entries { @does_justice_to(earlier) }

  // The bar never falls, so a stack that was ruled out earlier would have no place now.
  claim every rank: Rank {
    if (old self).rules_out(rank) { @rules_out(rank) }
  }

  if @entries.find_where(held => held.layers == entry.layers) is some(twin) {
    if not entry.rank.beats(@entries[twin].rank) { return }
    _ = @entries.remove(twin)
  }

  place = @entries.find_where(held => entry.rank.beats(held.rank)) else @entries.size
  @entries.insert(place, entry)
  @entries.truncate(@places)
}
