// Meddling, counted in moves from a newcomer's salon.
import ./customers { Customer }
import ./salon { Blast, Chair, Salon, chair_count }

pub type Move = swap(Customer, Customer) | lift(Chair) | turn(Chair, Blast)

// A newcomer's salon, once these moves have been made in it.
pub fn salon_after(moves: [Move]) -> Salon {
  claim if moves.is_empty() { result == Salon() }
  claim never panics

  var salon = Salon()
  for move in moves {
    match move {
      :swap(one, other) => salon.swap(salon.chair_of(one), salon.chair_of(other))
      :lift(chair) => salon.set_lifted(chair, true)
      :turn(chair, blast) => salon.set_blast(chair, blast)
    }
  }

  salon
}

// The fewest moves that turn a newcomer's salon into this one, however it really came about.
pub fn moves_to(salon: Salon) -> List<Move> {
  claim never panics

  spec lent = salon_after([])
  claim if salon == lent { result.is_empty() }

  // No lifted hood or turned dial is free.
  claim every chair in 0..chair_count {
    dryer = salon.dryers[chair]
    (not dryer.is_lifted or result.has(:lift(chair)))
      and (dryer.blast == lent.dryers[chair].blast or result.has(:turn(chair, dryer.blast)))
  }

  var moves = List<Move>(), so_far = salon_after([])

  // Each swap seats somebody for good, and unseats nobody who was in the right chair.
  for chair in 0..chair_count {
    (sitter, owner) = (so_far.seating[chair], salon.seating[chair])
    if sitter == owner { continue }
    moves.push(:swap(sitter, owner))
    so_far.swap(chair, so_far.chair_of(owner))
  }

  for chair in 0..chair_count {
    dryer = salon.dryers[chair]
    if dryer.is_lifted { moves.push(:lift(chair)) }
    if dryer.blast != so_far.dryers[chair].blast { moves.push(:turn(chair, dryer.blast)) }
  }

  moves
}
