// The thieves, the jewels, and the ways that they can be divided.
import random

pub const thief_count = 5
pub const jewel_count = 7

// Thieves propose in the order of their seats, and each at most once. So a seat also names a
// proposal.
pub type Seat = Int where 0 <= it < thief_count
pub const seats: [Seat; thief_count] = [0, 1, 2, 3, 4]

// How many must vote yes besides the author.
pub fn votes_needed(author: Seat) -> Int { (thief_count - author) / 2 }

pub type Jewel = diamond | ruby | emerald | sapphire | opal | pearl | topaz
pub type Vote = yes | no
pub type Ballots = [Vote?; thief_count]

// What each jewel is worth to one thief.
pub data Values { points: [u8; jewel_count] }

// Every thief has these values, each in an order of their own, so that all can score the same.
const point_ladder: [u8; jewel_count] = [30, 22, 16, 12, 9, 7, 4]

pub fn Values.of(self, jewel: Jewel) -> Int { @points[Int(jewel)] }

// Draws values for each seat, no two alike.
pub fn draw_values(edit rng: random.Rng) -> [Values; thief_count] {
  var drawn = List<Values>()
  while drawn.size < thief_count {
    var points = point_ladder
    rng.shuffle(edit points)
    _ = drawn.push_unique(Values { points })
  }

  [drawn[0], drawn[1], drawn[2], drawn[3], drawn[4]]
}

// Who gets each jewel. A jewel has one owner or none, so it can't be shared or given twice.
pub data Split { owners: [Seat?; jewel_count] = [none; jewel_count] }

pub fn split_by(owner_of: fn(Jewel) -> Seat?) -> Split {
  var split = Split {}
  for jewel in Jewel.all { split.owners[Int(jewel)] = owner_of(jewel) }
  split
}

pub fn gifts_to(owner: Seat, jewels: [Jewel]) -> Split {
  claim every jewel: Jewel { (result.owner(jewel) == owner) == jewels.has(jewel) }
  claim every jewel: Jewel { (result.owner(jewel) is none) != jewels.has(jewel) }

  split_by(jewel => if jewels.has(jewel) { some(owner) } else { none })
}

pub fn Split.owner(self, jewel: Jewel) -> Seat? { @owners[Int(jewel)] }

pub fn Split.share(self, seat: Seat) -> List<Jewel> {
  Jewel.all.filter(jewel => @owner(jewel) == seat)
}

// Whether no jewel goes to one thief here, and to another there.
pub fn Split.agrees_with(self, other: Split) -> Bool {
  Jewel.all.all(jewel => {
    @owner(jewel) is none or other.owner(jewel) is none or @owner(jewel) == other.owner(jewel)
  })
}

// Adds the other's gifts of the jewels that this leaves out.
pub fn Split.plus(self, other: Split) -> Split {
  split_by(jewel => @owner(jewel) else other.owner(jewel))
}

// Whether this gives out all of the jewels that are left, and no others.
pub fn Split.is_complete(self, lost: [Jewel]) -> Bool {
  claim result == every jewel: Jewel { (@owner(jewel) is none) == lost.has(jewel) }

  Jewel.all.all(jewel => (@owner(jewel) is none) == lost.has(jewel))
}

pub spec fn Split.leaves_out(self, lost: [Jewel]) -> Bool {
  every jewel in lost { @owner(jewel) is none }
}

// How a game ends: whose proposal passed, if any did, and who got what.
pub data Outcome { author: Seat? = none, split: Split = Split {} }

// What every thief knows of how the game can end. Each lost jewel stands for one rejected proposal.
// Later stakes are left out, since a refusal that depended on them would give them away.
pub data Outlook { lost: List<Jewel>, at_stake: Jewel }

// The jewels that nobody can get if this thief's proposal passes, or if none does.
pub fn Outlook.gone_if(self, passed: Seat?) -> List<Jewel> {
  author = passed else return Jewel.all[..]
  if author > @lost.size { @lost + [@at_stake] } else { @lost }
}

test "the thieves value the jewels differently, and the whole loot the same" (seed: Int) {
  var rng = random.new(seed)
  drawn = draw_values(edit rng)
  expect drawn.size == 5
  for values in drawn {
    expect drawn.count(other => other == values) == 1
    expect Jewel.all.sum(jewel => values.of(jewel)) == 100
  }
}
