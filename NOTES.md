# Notes

## Rules that must always hold
1. Two herds are never sent into the same lane or pasture.
2. A move keeps its whole route reserved until its rider says, from a pasture, that the herd has arrived or
   stopped. No silence, restart, report from a lane, closing or opening ends the move, or frees or changes its route.
3. No move starts unless it's expected to end at water before dark.
4. Any difference in head count is recorded against its move. A move's latest count, if it differs, is always in
   the day's report.
5. A circular wait doesn't stop the day if there's a spare pasture and the daylight to use it.
6. By dusk the foreman is told where every herd is, and where counts fell short.
7. In a day that an earlier version saved, every move that had ended stays ended, and every doubt that was cleared
   up stays cleared up.
8. A herd that's reported off its route, in a pasture or a lane, stops all new moves until that doubt is cleared up.
   No report without the right `not` clears it up, even after a restart.
9. Every rider whose route has a stray reported on it is told.
10. No move is sent through a gate or lane that's closed, even after a restart.
11. A repeated `open` never opens a later closure.
12. No rider stands idle while a planned move could be made without delaying another.
13. On a day that runs to time, at least as many herds get home as `plan` showed, and watering one herd never costs
    another its destination. A day with a restart doesn't count as running to time.

## Other rules
These are the ones that neither SPEC.md nor README.md gives.

**Planning**
- The planner puts herds at their destinations first, and few moves second, whatever a herd's size and whether or
  not it starts at water.
- A herd whose destination has no water isn't sent there. The other herds still move, and the report says why.
- A herd may spend the night in a spare pasture if that gets another herd to its destination, or if it would
  otherwise have no water.
- A route may cross empty pastures, with or without water. They're reserved like its lanes.
- A move takes one rider, and any free rider can take any move. The time to ride to a herd isn't counted, apart
  from what the map allows for the pasture that it starts in.
- A move that's made sooner may go ahead of one that was planned first. Nothing is rerouted or delayed just to keep
  a rider busy.
- A move that needs the land or the rider of one that's due in this minute waits for its report.
- A plan expects a move with a closure on its route to arrive, since the herd may be past the closure. So a herd
  elsewhere may be parked for a move that then can't be made.

**Herds that step aside**
- A herd that's at its destination is only moved out of another's way if it's expected back before dark. None is
  taken from there for good, however many that would get home.
- Once it has stepped aside, it comes before all the others. After a delay or a closure, it's brought back if
  there's an open way in time, even if others then don't get home.
- The one exception is water. A dry herd may be sent to stop in its pasture, though only an overdue move's land
  leads on.
- A herd that has water counts as needing an overdue move's land if its planned way home crosses it, or if it has
  to wait for a herd whose way does. Its stop in such a pasture waits until that move is confirmed.

**Water**
- Water is free if no herd is to end the day there, even if it's the destination of one that can't get home.
- A dry herd's quickest route is the one that gets it to free water soonest, counting the wait for a lane or a
  rider. It goes after the moves that need those, unless only going ahead of them gets it there. It goes to farther
  water if that lets another dry herd have some too.
- Another herd's move may be delayed or rerouted so that a dry one gets water, so long as it still gets home. None
  is sent aside just for that, so a dry herd that's shut in stays dry.
- On a day with a herd to water, a new plan only takes a herd's planned home or water if it gets more home, or if a
  closure has cut off one of the old plan's moves.

**Counts and doubts**
- Every count is compared with the herd's count before that move, so a loss is charged only once. A count that's
  too high is recorded too.
- A report that doesn't fit leaves the move's latest news listed.
- If a herd in doubt really is elsewhere, its rider has to bring it back, or the foreman begins a new day from a
  corrected map.

**The radio**
- Lines are answered in the order that they came. While a `close` waits its turn, no order or call goes out.
- Each warning's ten minutes run from when it was last said, and it comes before the calls of that minute.
  "Your route is clear again" is said only once.
- An answer about one closure is followed by that closure's warning alone. An opening that leaves the move held, or
  with another closure, is followed by none.
- The number after `open` is digits alone. A line of the wrong form is told so, whatever it names.
- A report is from a lane if its third word names one. A count or `stopped` after that is told the lane's form,
  even if the move or herd is wrong too. An unknown name after `not` gets "there's no such pasture".

**The day's folder**
- A folder holds one day, whose date is that of the run that sent its first move. The clock keeps the offset from
  UTC that it had when the day began.
- Once a move has been sent or anything has been closed, the day's map can't change, apart from comments and spacing.
