import ./loot { seats }

fn gifts(diamond: Seat?, ruby: Seat?) -> Split {
  Split { owners: [diamond, ruby, none, none, none, none, none] }
}

const always_yes = Promise { author: 1, vote: :yes }
const yes_for_ruby = Promise { author: 1, vote: :yes, gifts: gifts(none, 2) }

expect can_clash(always_yes, Promise { author: 1, vote: :no }, [])
expect not can_clash(always_yes, Promise { author: 2, vote: :no }, [])
expect not can_clash(yes_for_ruby, Promise { ..yes_for_ruby, vote: :no, is_unless: true }, [])
expect not can_clash(yes_for_ruby, Promise { author: 1, vote: :no, gifts: gifts(none, 3) }, [])
expect can_clash(yes_for_ruby, Promise { author: 1, vote: :no, gifts: gifts(3, none) }, [])
expect not can_clash(yes_for_ruby, Promise { author: 1, vote: :no }, [:ruby])

// Every promise about two thieves and two jewels.
fn small_promises(vote: Vote) -> List<Promise> {
  owners: [Seat?; 3] = [none, 0, 1]
  var promises = List<Promise>()
  for diamond in owners {
    for ruby in owners {
      for is_unless in [false, true] {
        promises.push(Promise { author: 1, vote, gifts: gifts(diamond, ruby), is_unless })
      }
    }
  }

  promises
}

test "two promises clash only if some proposal really makes both due" {
  is_diamond_lost = each(false, true)
  lost: List<Jewel> = if is_diamond_lost { [:diamond] } else { [] }
  var proposals = List<Split>()
  for diamond in seats {
    for ruby in seats {
      proposals.push(gifts(if is_diamond_lost { none } else { diamond }, ruby))
    }
  }

  for yes in small_promises(:yes) {
    for no in small_promises(:no) {
      expected = proposals.any(proposal => yes.is_due(1, proposal) and no.is_due(1, proposal))
      expect can_clash(yes, no, lost) == expected
    }
  }
}
