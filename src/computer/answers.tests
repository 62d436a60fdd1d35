import ../loot { Values }
import ../phrase { Speaker }

// Why a computer in the first seat would drop these terms from bob, as the game begins.
fn flaw_for_author(terms: Str) -> Flaw? {
  playing = Game.start([Values { points: [30, 22, 16, 12, 9, 7, 4] }; 5], Jewel.all[..])
  bob = Speaker { names: ["crow", "bob", "cat", "dan", "eve"], seat: 1, addressee: 0 }
  Computer { view: playing.view(0), mood: 0, computers: [0] }.flaw_in(bob.offer(terms))
}

test flaw_for_author {
  "i pay 30, i vote no on yours"                   => :opposes_its_proposal
  "i pay 30, you vote no on yours"                 => :opposes_its_proposal
  "i pay 30, you vote no on mine"                  => :vote_not_for_sale
  "i pay 5, you pay 5"                             => :nothing_to_gain
  "you pay 26, i vote yes on yours"                => :over_budget
  "you pay 22, i vote yes on yours if i get topaz" => :yes_not_worth_it
  "you pay 21, i vote yes on yours if i get topaz" => none
}
