// Counts the signed-in connections. One may stay silent for good, so with no limits a single token,
// or the investors together, could fill the listener and keep everyone else out.
import ./access { Caller }

const max_seats_per_party = 16
const seats_for_founders = 16

pub shared port Seats = Seating { occupy, release }

// However a connection ends, even in a panic, its seat is dropped and so released.
pub unique type Seat { id: Int } cleanup Seats.release(id)

// `slots` is how many connections the listener has room for.
pub type Seating { slots: Size, holders: Map<Int, Caller> = Map(), last_id: Int = 0 }
  // Investors never hold any of the last 16 slots.
  claim @holders.count((_, holder) => holder.role is :investor) <= max(@slots - 16, 0)

pub fn new(slots: Size) -> Seating { Seating { slots } }

// Once three quarters of its slots are taken, the listener may turn away a busy Internet address,
// which a founder may share with investors. So the founders' seats are kept below that mark. The
// last quarter also lets others connect and be refused without using up those seats.
fn max_investor_seats(slots: Size) -> Int { slots * 3 / 4 - seats_for_founders }

// Returns none if the party, or the investors together, have all the seats that they may.
fn Seating.occupy(edit self, caller: Caller) -> Seat? {
  // Only a founder's own connections can be the reason to refuse them.
  claim if caller.role is :founder {
    (result is none) == ((old @holders).count((_, holder) => holder.name == caller.name) >= 16)
  }

  if @holders.count((_, holder) => holder.name == caller.name) >= max_seats_per_party {
    return none
  }

  if caller.role is :investor
      and @holders.count((_, holder) => holder.role is :investor) >= max_investor_seats(@slots) {
    return none
  }

  @last_id += 1
  @holders[@last_id] = caller
  Seat { id: @last_id }
}

fn Seating.release(edit self, id: Int) { @holders.swap_remove(id) }
