// Head counts. They're worked out from the moves and not stored, so that a corrected count also
// corrects the difference of the herd's next move.
import ./day { Day, MoveId }
import ./farm { Head, HerdId }

// The herd's latest count in the day's first `move_count` moves, or else the map's.
pub fn head_after(day: Day, herd: HerdId, move_count: Size) -> Head {
  require herd < day.farm.herds.size, move_count <= day.moves.size
  claim result == latest_count(day, herd, move_count)

  for id in reverse 0..move_count {
    move = day.moves[id]
    if move.order.herd == herd and move.confirmed is some(sighting) { return sighting.head }
  }

  day.farm.herds[herd].head
}

pub fn head_now(day: Day, herd: HerdId) -> Head { head_after(day, herd, day.moves.size) }

// How many head the move set out with.
pub fn head_expected(day: Day, id: MoveId) -> Head { head_after(day, day.moves[id].order.herd, id) }

// How many head the move gained, which is negative if it fell short, and 0 until it's confirmed.
pub fn difference(day: Day, id: MoveId) -> Int {
  require id < day.moves.size
  claim result == change_in_move(day, id)

  sighting = day.moves[id].confirmed else return 0
  sighting.head - head_expected(day, id)
}

pub spec fn latest_count(day: Day, herd: Int, move_count: Int) -> Int {
  if move_count <= 0 { return day.farm.herds.get(herd)?.head else 0 }
  if day.moves.get(move_count - 1) is some(move)
      and move.order.herd == herd
      and move.confirmed is some(sighting) {
    return sighting.head
  }

  latest_count(day, herd, move_count - 1)
}

pub spec fn change_in_move(day: Day, id: Int) -> Int {
  move = day.moves.get(id) else return 0
  sighting = move.confirmed else return 0
  sighting.head - latest_count(day, move.order.herd, id)
}

spec fn total_change(day: Day, herd: Int, move_count: Int) -> Int {
  if move_count <= 0 { return 0 }
  id = move_count - 1
  is_own = day.moves.get(id) is some(move) and move.order.herd == herd
  total_change(day, herd, id) + if is_own { change_in_move(day, id) } else { 0 }
}

// No animal goes missing without a move to answer for it: the differences of a herd's moves add up
// to all that it has gained or lost since the morning.
pub proof fn every_head_is_accounted_for(day: Day, herd: HerdId, move_count: Size) {
  require herd < day.farm.herds.size, move_count <= day.moves.size
  claim latest_count(day, herd, move_count)
    == day.farm.herds[herd].head + total_change(day, herd, move_count)

  if move_count > 0 { every_head_is_accounted_for(day, herd, move_count - 1) }
}
