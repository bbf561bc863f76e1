# Notes

## Open questions about the spec
- **Does a day with a restart count as running to time, for rule 19?** No. The day is saved and the plan isn't, so
  a restarted run plans afresh, and on a tangled farm its searches may reach their limit before they find as good a
  plan. Saving the plan in day.json would close that gap.

## Rules that must always hold
1. Two herds are never sent into the same lane or pasture.
2. A move keeps its whole route reserved until its rider says that the herd has arrived or stopped,
   however long the radio is silent, and even if the program is restarted.
3. No move starts unless it's expected to end at water before dark.
4. Any difference in head count is recorded against its move.
5. A circular wait doesn't stop the day if there's a spare pasture and the daylight to use it.
6. By dusk I'm told where every herd is, and where counts fell short.
7. In a day that was saved before reports could say `stopped`, every move that had ended stays ended.
8. No report without the right `not` clears up a doubt, even after a restart.
9. In a day that was saved before reports could say `not`, a doubt that was cleared up stays cleared up.
10. Every rider whose route has a stray reported on it is told.
11. On a day that runs to time, watering one herd never costs another its destination.
12. No move is sent through a gate or lane that's closed, even after a restart.
13. Closing or opening never frees or changes a reserved route.
14. A repeated `open` never opens a later closure.
15. A report from a lane never ends a move or frees any of its route.
16. A herd that's reported in a lane off its route stops all new moves, until that's cleared up.
17. No rider stands idle while a planned move could be made without delaying another.
18. A move's latest count, if it differs, is always in the day's report against that move.
19. On a day that runs to time, at least as many herds get home as `plan` showed.

## Other rules
- A herd is never sent to a destination without water. The other herds still move, and the report says why.
- A herd may spend the night in a spare pasture if that gets another herd to its destination, or if it
  would otherwise have no water. The spare always has water.
- A herd that's at its destination is only moved out of another's way if it's expected back before dark.
- Another herd's move may be delayed or rerouted so that a dry one gets water, so long as it still gets
  home. None is sent aside just for that, so a dry herd that's shut in stays dry.
- "Your route is clear again" is said once, even if the hold or closure has used up the daylight.
- A plan expects a move with a closure on its route to arrive, since the herd may be past the closure. So a
  herd elsewhere may be parked for a move that then can't be made.
- If a closure cuts off a herd that was sent out of another's way, it's brought back if there's an open way
  in time. Otherwise it spends the night in its spare.
- A report that puts a herd off its route, or anywhere but the pasture that its move was confirmed in,
  holds all new moves until the doubt is cleared up. If the herd really is elsewhere, the rider has
  to bring it back, or the foreman begins a new day from a corrected map.
- A report within the minute that its move is due is on time, and the move is overdue only after that minute.
  A move that needs its land or its rider waits for the report.
- A held move's rider is still called when it's overdue. Each warning's ten minutes run from when it was
  last said, and it comes before the calls of that minute.
- An answer about one closure is followed by that closure's warning alone. An opening that leaves the
  move held, or with another closure, is followed by none.
- While a `close` waits its turn behind other lines, no order or call goes out. The lines are answered in
  the order that they came.
- The number after `open` is digits alone. A line of the wrong form is told so, whatever it names.
- A report is from a lane if its third word names one. A count or `stopped` after that is told the lane's
  form, even if the move or herd is wrong too. An unknown name after `not` gets "there's no such pasture".
- A count is compared with the herd's count before that move, so a loss is charged only once. A count
  that's too high is recorded too.
- A count in news is compared the same way, but doesn't become the herd's count. A report that doesn't
  fit leaves the move's latest news listed. So does news from a lane, since nobody counts there.
- A count in a report that doesn't fit is compared the same way too. If the move's next count doesn't fit
  either, it takes that one's place, even if it matches.
- A route may cross empty pastures, with or without water. They're reserved like its lanes.
- No move waits if it could be made sooner on the same route, with every other move left where it is. It may
  go ahead of one that was planned first. Nothing is rerouted or delayed just to keep a rider busy.
- A move takes one rider, and any free rider can take any move. The time to ride to a herd isn't
  counted, apart from what the map allows for the pasture that it starts in.
- A folder holds one day, whose date is that of the run that sent its first move. Once a move has been
  sent or anything has been closed, its map can't change, apart from comments and spacing.
- The planner puts herds at their destinations first, and few moves second. It doesn't favor a large
  herd, or one that starts without water. A plan that gets more herds home wins, even if it gives up a herd
  that another would bring. No herd is taken from its destination for good, however many that would get home.
- A dry herd's quickest route is the one that gets it to free water soonest, counting the wait for a lane
  or a rider. It goes after the moves that need those, unless only going ahead of them gets it there.
  It goes to farther water if that lets another dry herd have some too.
- Water is free if no herd is to end the day there, even if it's the destination of one that can't get home.
- On a day with a herd to water, a new plan only takes a herd's planned home or water if it gets more home,
  or if a closure has cut off one of the old plan's moves.
- A herd that was sent from its destination, out of another's way, comes before all the others. If a
  delay leaves too little daylight, it's brought back even if others then don't get home. The one
  exception is water: a dry herd may be sent to stop in its pasture, though only an overdue move's land leads on.
- A herd that has water isn't sent to such a stop until the overdue move is confirmed. It counts as needing that
  land if its planned way home crosses it, or if it has to wait for a herd whose way does.
- The clock keeps the offset from UTC that it had when the day began.
