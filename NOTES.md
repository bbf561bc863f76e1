# Notes

## Open questions about the spec
- **How do orders and confirmations travel?** The spec names no radio equipment. Orders are lines on
  standard output and confirmations are lines on standard input, for an operator or a radio bridge.
- **What if a destination has no water?** The water rule wins. That herd is never sent there, the
  other herds still move, and the report says why.
- **May a herd spend the night in a spare pasture?** Yes, if parking it there gets another herd to
  its destination, or if it would otherwise have no water. The spare always has water.
- **May a herd that's already at its destination be moved out of another's way?** Yes, but only if
  it's expected back before dark.
- **What if the radio loses "your route is clear again"?** It's said once. That rider can only tell from
  the warnings stopping, and from the calls once the move is overdue.
- **What if a hold uses up the daylight?** The rider is told that the route is clear all the same. One who
  hasn't started still has the order's "Don't start after", but one who's on the way may finish in the dark.
- **May another herd be moved so that a dry one gets water?** Its move may be delayed or rerouted, so long
  as it still gets home. But none is sent aside just for that, so a dry herd that's shut in stays dry.

## Rules that must always hold
1. Two herds are never sent into the same lane or pasture.
2. A move keeps its whole route reserved until its rider says that the herd has arrived or stopped,
   however long the radio is silent, and even if the program is restarted.
3. No move starts unless it's expected to end at water before dark.
4. Any difference in head count is recorded against its move.
5. A circular wait doesn't stop the day if there's a spare pasture and the daylight to use it.
6. By dusk I'm told where every herd is, and where counts fell short.
7. In a day that was saved before reports could say `stopped`, every move that had ended stays ended.
8. No report without the right `not` clears up a doubt, even after a restart.
9. In a day that was saved before reports could say `not`, a doubt that was cleared up stays cleared up.
10. Every rider whose route has a stray reported on it is told.
11. On a day that runs to time, watering one herd never costs another its destination.

## Other rules
- A report that puts a herd off its route, or in another pasture than its move was confirmed in,
  holds all new moves until the doubt is cleared up. If the herd really is elsewhere, the rider has
  to bring it back, or the foreman begins a new day from a corrected map.
- A held move's rider is still called when it's overdue. A warning's ten minutes run from when it was
  last said, and it comes before the calls of that minute.
- A lane after `not` is garbled, like any other name that isn't a pasture's.
- A count is compared with the herd's count before that move, so a loss is charged only once. A count
  that's too high is recorded too.
- A count in news is compared the same way, but doesn't become the herd's count. A report that doesn't
  fit leaves the move's latest news listed.
- A route may cross empty pastures, with or without water. They're reserved like its lanes.
- A move takes one rider, and any free rider can take any move. The time to ride to a herd isn't
  counted, apart from what the map allows for the pasture that it starts in.
- A folder holds one day, whose date is that of the run that sent its first move. Its map can't
  change, apart from comments and spacing.
- The planner puts herds at their destinations first, and few moves second. It doesn't favor a large
  herd, or one that starts without water. If not all can get home, it looks for a plan that adds a herd
  to those that do, and not for one that gives up one herd for two others.
- A dry herd's quickest route is the one that gets it to free water soonest, counting the wait for a lane
  or a rider. It goes after the moves that need those, unless only going ahead of them gets it there.
  It goes to farther water if that lets another dry herd have some too.
- Water is free if no herd is to end the day there, even if it's the destination of one that can't get home.
- On a day with a herd to water, a new plan only takes a herd's planned home or water if it gets more home.
- A herd that was sent from its destination, out of another's way, comes before all the others. If a
  delay leaves too little daylight, it's brought back even if others then don't get home.
- The clock keeps the offset from UTC that it had when the day began.
