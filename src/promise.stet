// Promised votes, and whether two of them could pull a thief both ways.
import ./loot { Jewel, Outlook, Seat, Split, Vote, gifts_to, seats }

// A vote on the proposal by `author`. It's due if that proposal gives each jewel that's in `gifts`
// to the thief named there, so it's always due if `gifts` is empty. `is_unless` turns that around.
pub data Promise { author: Seat, vote: Vote, gifts: Split = Split {}, is_unless: Bool = false }

// Whether it's this vote on that proposal, whatever its condition.
pub fn Promise.is_vote(self, vote: Vote, author: Seat) -> Bool {
  @vote == vote and @author == author
}

pub fn Promise.is_due(self, author: Seat, proposal: Split) -> Bool {
  spec is_met = every jewel: Jewel {
    if @gifts.owner(jewel) is some(thief) { proposal.owner(jewel) == thief }
  }

  claim result == (author == @author and if @is_unless { not is_met } else { is_met })

  author == @author and includes(proposal, @gifts) != @is_unless
}

fn includes(whole: Split, some_of: Split) -> Bool {
  claim result == every jewel: Jewel {
    some_of.owner(jewel) is none or some_of.owner(jewel) == whole.owner(jewel)
  }

  Jewel.all.all(jewel => some_of.owner(jewel) is none or some_of.owner(jewel) == whole.owner(jewel))
}

// Each of these gifts is enough to make the vote fall due.
pub fn Promise.ways_to_trigger(self, lost: [Jewel]) -> List<Split> {
  names_lost_jewel = lost.any(jewel => @gifts.owner(jewel) is not none)
  match (@is_unless, names_lost_jewel) {
    (false, false) => [@gifts]
    (false, true) => []
    (true, false) => ways_to_break(@gifts)
    (true, true) => [Split {}]
  }
}

// A condition isn't met if any one of its jewels goes to someone else.
fn ways_to_break(condition: Split) -> List<Split> {
  Jewel.all.flat_map(jewel => {
    named = condition.owner(jewel) else return []
    seats.filter(seat => seat != named).map(seat => gifts_to(seat, [jewel]))
  })
}

// For all that the thieves know, its proposal will have every jewel that the condition names.
pub spec fn Promise.can_be_met(self, outlook: Outlook) -> Bool {
  Jewel.all.count(jewel => @gifts.owner(jewel) is not none) <= [7, 6, 5, 4, 3][@author]
    and every jewel: Jewel {
      if @gifts.owner(jewel) is not none {
        not outlook.lost.has(jewel) and (jewel != outlook.at_stake or @author == outlook.lost.size)
      }
    }
}

// Whether some proposal could make one of these call for yes, and the other for no.
pub fn can_clash(a: Promise, b: Promise, lost: [Jewel]) -> Bool {
  claim every author: Seat, proposal: Split {
    if proposal.leaves_out(lost) and a.is_due(author, proposal) and b.is_due(author, proposal) {
      result or a.vote == b.vote
    }
  }

  if a.author != b.author or a.vote == b.vote { return false }
  if not a.can_be_due(lost) or not b.can_be_due(lost) { return false }
  match (a.is_unless, b.is_unless) {
    (false, false) => a.gifts.agrees_with(b.gifts)
    (false, true) => not includes(a.gifts, b.gifts)
    (true, false) => not includes(b.gifts, a.gifts)
    (true, true) => true  // With five thieves, a jewel can always go to one whom neither names.
  }
}

fn Promise.can_be_due(self, lost: [Jewel]) -> Bool {
  if @is_unless { return @gifts != Split {} }
  lost.all(jewel => @gifts.owner(jewel) is none)
}
