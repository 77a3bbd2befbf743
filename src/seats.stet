// Counts each party's open connections. One may stay silent for good, so with no limit a single
// token could fill the listener and keep everyone else out.
import ./terms { Name }

const max_seats_per_party = 16

pub shared port Seats = Seating { reserve, release }

// However a connection ends, even in a panic, its seat is dropped and so released.
pub unique type Seat { id: Int } cleanup Seats.release(id)

pub type Seating { holders: Map<Int, Name> = Map(), last_id: Int = 0 }

pub fn new() -> Seating { Seating {} }

// Returns none if the party has all the seats that they may.
fn Seating.reserve(edit self, name: Name) -> Seat? {
  if @holders.count((_, holder) => holder == name) >= max_seats_per_party { return none }
  @last_id += 1
  @holders[@last_id] = name
  Seat { id: @last_id }
}

fn Seating.release(edit self, id: Int) { @holders.swap_remove(id) }
