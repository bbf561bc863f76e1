# Move the Herds Today

`herds` is a command for the foreman of a cattle farm, on a day when several herds have to change pastures
through shared lanes and gates. It reads a map, tells each rider which herd to take and by which route, and
waits for the riders' reports on the radio. It runs separate moves together, and parks a herd in a spare pasture
to untangle a swap. By dark it reports where every herd is, and where counts fell short.

## Run a day
These commands build the program and play a whole day on [an example farm](examples/estancia.txt). The riders'
reports come from [examples/reports.txt](examples/reports.txt), whose lines look like `2 Novillos Tajamar 118`.
That one says that on move 2, the herd Novillos is in the pasture Tajamar with 118 head.

    stet build
    TZ=FARM$(expr $(date -u +%H) - 9) tmp/main run examples/estancia.txt tmp/today < examples/reports.txt

The run prints what to say on the radio, with the gates in brackets, and then the day's report:

    09:00 Ana, move 1: take Terneros, 85 head, Bañado [Cimbra] Monte. About 35 min. Don't start after 19:24.
    09:00 Beto, move 2: take Novillos, 120 head, Norte [Blanca] Callejón [Molino] Tajamar. About 55 min. Don't start after 19:04.
    09:00 Ana, move 1: copied, Terneros in Monte, 85 head.
    09:00 Ana, move 3: take Vaquillonas, 60 head, Cerro [Piedra] Costa [Paso] Bañado. About 60 min. Don't start after 18:59.
    09:00 Beto, move 2: copied, Novillos in Tajamar, 118 head, 2 short of 120.
    09:00 Beto, move 4: take Vacas, 200 head, Sur [Vieja] Callejón [Blanca] Norte. About 60 min. Don't start after 18:59.
    09:00 Ana, move 3: copied, Vaquillonas in Bañado, 60 head.
    09:00 Beto, move 4: copied, Vacas in Norte, 200 head.
    09:00 Ana, move 5: take Novillos, 118 head, Tajamar [Molino] Callejón [Vieja] Sur. About 55 min. Don't start after 19:04.
    09:00 Ana, move 5: copied, Novillos in Sur, 118 head.

    Herd         Head  Where
    Novillos      118  Sur, its destination
    Vacas         200  Norte, its destination
    Terneros       85  Monte, its destination
    Vaquillonas    60  Bañado, its destination

    Move 2, Novillos from Norte to Tajamar with Beto: 118 head, 2 short of 120.

**A run goes by the machine's clock.** Each radio line begins with the local time, so your minutes will differ. No
move is sent unless it can end before dark, which is 20:00 on this map. So late in the day fewer moves go out, and
after dark none do, which leaves nothing to report on. The `TZ=` setting makes the example work at any hour, by
choosing a time zone in which it's between 09:00 and 10:00. To play it again, remove tmp/today first.

On a real day, leave out that setting and the file of reports, and check the machine's clock and time zone. The run
then waits, and you type each report as it comes in.

## How far you can rely on it
Stet, the language that it's written in, proves some rules for every map and whatever the riders report.

**It's proved** that no move is sent onto land that has another herd on record or is reserved for one, or through
anything that's closed. A route stays reserved until its rider says that the herd has arrived or stopped. Every move
is expected to end at water before dark, and none is sent while a herd's place is in doubt. The day's report has a
row for every herd, and lists each move's latest count if it differs.

**It's only tested** that the planner finds a way to get herds home or to water, and keeps the riders busy. So are
the reading of the map, the clock and the riders' lines, the steps between the proved parts, and that a day survives
a restart.

The rest of this page has the detail, including the program's [limits](#limits) and a full account of
[what's proved](#whats-proved) and [what's only tested](#whats-only-tested).

## The commands
| Command | What it does |
|-|-|
| `plan MAP [--start 07:00]` | It shows the day's moves if all of them run to time. The day starts now unless you give `--start` |
| `run MAP FOLDER` | It sends the moves, reads reports from standard input, and keeps the day in the folder |
| `report FOLDER` | It prints the day's report, even during a run |
| `confirm FOLDER 1 Terneros Monte 84` | It records a report that came after the run ended, and works after dark too |

If a run is stopped, give the same command again, and it goes on with the same routes reserved. Use a new folder for
each day.

The exit code is 0 if every herd is at its destination and every count matches, and 2 if the command couldn't do its
job. It's 1 if there's something to look into, as with the short count above.

## The map
Each line is one of these, and `#` begins a comment. [examples/estancia.txt](examples/estancia.txt) is
a whole map.

| Line | Meaning |
|-|-|
| `dark 20:00` | Every move has to be expected to end before this |
| `rider Ana` | A rider, or a crew, who drives one herd at a time |
| `pasture Norte water 15` | A pasture, with `water` or `dry`, and the minutes that a herd takes to cross it |
| `lane Callejón 30` | A lane and its minutes. List a long lane in stretches if herds may use them at once |
| `gate Blanca Norte Callejón` | A two-way gate between any two places that are listed above it |
| `herd Novillos 120 Norte Sur` | A herd, its head count, where it is and where it has to go |
| `closed gate Blanca` | A gate, or with `closed lane` a lane, that's listed above it and begins the day closed |

Names are single words, and their capitals don't matter. List every herd on the land, and give one
that stays put the same pasture twice. A move is expected to take the minutes of all the places on its
route, including both ends.

## The plan
The plan gets as many herds home as it can find a way for, even if that gives up one for two others. No move
waits if a free rider could make it sooner, on the same route and without delaying another.

A herd that would end the day in a dry pasture, other than its destination, is taken to a free pasture with
water by its quickest route. It has to be expected there before dark, and keep no other herd from getting
home. `plan` shows that move, and still says why the herd isn't home.

## The radio
Type each rider's report as `MOVE HERD PASTURE HEAD [stopped] [not PLACE]`, or from a lane as
`MOVE HERD LANE [not PLACE]`, or have a radio bridge write it to standard input. A place is a pasture or a lane.

    09:00 Ana, move 1: take Terneros, 85 head, Bañado [Cimbra] Monte. About 35 min. Don't start after 19:24.
    1 Terneros Monte 84
    09:35 Ana, move 1: copied, Terneros in Monte, 84 head, 1 short of 85.

**A move keeps its whole route until its rider says that the herd has arrived or stopped.** A report
may have the word `stopped` after its count, in any capitals. The rule is the same on the radio and for
`confirm`:

| The report names | Without `stopped` | With `stopped` |
|-|-|-|
| The move's last pasture | Ends the move | Ends the move |
| Any other pasture of the route, including the first | Is only news | Ends the move there |
| A lane of the route, with no count | Is only news | Is garbled, as it is with a count |

    2 Novillos Norte 118
    09:40 Beto, move 2: noted, Novillos in Norte, 118 head, 2 short of 120. The route is still yours. If the herd stays there, report again and add "stopped".
    2 Novillos Callejón
    09:50 Beto, move 2: noted, Novillos in Callejón. The route is still yours.

- After news the move is still unconfirmed, its rider is still out, and calls go on. News survives a
  restart. The herd's row in the day's report gives the latest, as `last heard in Callejón`.
- If the latest count in a move's news differs, the day's report lists it as "on the way", even after news
  from a lane. The report that ends the move replaces all its news.
- A rider who won't leave, has turned back or has stopped on the way adds `stopped`, and the day is
  planned again from there. The route may go to another herd at once, so that rider mustn't ride on.
- The word makes no difference off the route, or once the move has ended.
- A garbled report gets "Say again", and repeating a move's latest report changes nothing. Once a move
  has ended, a new count corrects the old one, and the final report shows both. Reports carry no time,
  so an old one that comes late is taken as the latest.
- A report within the minute that its move is due is on time. After that the move is overdue, and no herd that has
  water is sent to stop in the pasture of one that stepped aside, if it needs that move's land to go on.
- A rider who's ten minutes overdue is called every ten minutes. The route stays reserved, and other
  herds wait for it or go around. While it's safe to start, the call repeats the order, after `If you
  haven't started or said "stopped"`.

**A report that puts a herd where it shouldn't be puts its move in doubt, and stops all new moves.** That
holds as soon as it has come in, even if other reports are waiting ahead of it. It goes for a lane off the
route too, and for any lane once the move has ended.

    1 Terneros Bañado 84
    09:42 Ana, move 1: Terneros in Bañado doesn't fit this move. No new move starts until you report it again with "not Bañado".
    1 Terneros Monte 84 not Bañado

- A doubt is cleared up only by a report on that move which fits, and whose `not` names the place of
  the move's latest report that didn't. Each read-back and call about the move says which that is.
- Any other report that fits is recorded as usual, but the doubt stays. Otherwise `not PLACE`, in any
  capitals, makes no difference, though an unknown place is garbled.
- If a count that didn't fit differs, the day's report lists it as `counted in Cerro, 100 head, 20 short of 120`,
  doubt or no doubt, until a later report on that move gives a count. It doesn't become the herd's count.

If the place is on the route of another herd's unconfirmed move, the read-back is followed by a warning:

    09:42 Beto, move 2: hold Novillos. Terneros was reported in Tajamar, on your route.

- That move is held until it ends or no doubt is left in the day, and its route stays reserved. The run
  repeats its latest warning every ten minutes, and at once after a restart.
- The read-back that clears up the last doubt is followed by `Beto, move 2: your route is clear again.`
  for each held move that has no closure on its route. `confirm` prints these lines too.

The run ends with its report at dark, or sooner if there's nothing left to move or confirm, or if
standard input closes. While something is closed and a herd isn't home, it waits for an opening. It first
answers the reports that have come in. One that gets no answer wasn't recorded, so give it to `confirm`.

## Closing gates and lanes
The radio and `confirm` take `close gate NAME` and `open gate NAME NUMBER`, or the same with `lane`, in any
capitals. **A rider who has to turn back says `close` before `stopped`,** so as not to be sent the same way
again.

    close gate Blanca
    09:10 Gate Blanca is closed. To open it, say "open gate Blanca 1".
    09:10 Beto, move 2: gate Blanca is closed, on your route. If you aren't past it, go back to a pasture and report "stopped".
    2 Novillos Norte 120 stopped

- Closures are numbered from 1 through the day, the map's first. The radio repeats itself, so `open` changes
  nothing without the number of the current closure. Nor does closing what's closed. Either is answered
  with how things now stand.
- Each change has the day planned again, on the land that's open. A `close` counts as soon as it has come
  in, even if other lines are waiting ahead of it.
- Where several gates join two places, a new move takes the first open one on the map, and keeps it.
- A move that's already out keeps its whole route, and its reports count as usual, since the herd may be past
  the closure. Its calls say `If you haven't started, stay there.`
- Its rider is warned after each answer that says it's closed, every ten minutes, and at once after a restart.
  While the move is held for a stray, the warning doesn't say to go back. It's given in full when the hold ends.
- `your route is clear again.` follows the answer that clears a move of its last hold or closure.
- `plan` and the day's report end with everything that's still closed, and how to open it.

## Limits
- **A repeated `not` report can clear up a later doubt about the same place.** If a herd strays into
  Bañado twice on one move, the radio's repeat of the first `not Bañado` lets new moves start.
- **Repeats can clear up a doubt about another place too.** A move keeps only its latest doubt. So a late or
  repeated `2 Novillos Costa` replaces a real doubt about Bañado, and a repeat of its `not Costa` then clears it.
- **Nothing says that two herds may have mixed, if one of them is standing.** A stray that's reported in its
  pasture stops new moves, but no answer mentions the standing herd, and its row has no mark.
- **A repeated `close` that comes after the opening closes it again,** under a new number.
- **A line that comes in while the run is planning, or answering earlier ones, is read when that's done.** On
  a large farm an order may go out in those seconds. If it goes through what the line closes, its rider is warned.
  The day may be planned again after each line of a burst. With 60 tangled herds, a `close` behind 15 lines waited 23 seconds.
- **News that's delayed until after its move has ended is taken as a correction.** From the same pasture
  its count replaces the last, and from another, or from a lane, it puts the move in doubt. Either way it's
  read back, and the rider has to give the last report again.
- **If the radio closes in the middle of a line,** the part that came is taken as a whole report, so a count
  of 85 that's cut to 8 is recorded as 77 short.
- **The planner's searches have a limit.** On a farm that's tangled or short of time, it may get fewer herds
  home, or to water, than the best plan would. That can happen with as few as seven herds, and in well under a
  second, since herds that stay put use up the limit too. `plan` shows it beforehand.
- **Another rider can get fewer herds home,** since the searches then go another way. It was seen on 2 of 600 farms.
- **A run that keeps to time may leave out a different herd than `plan` did,** though no more of them.
- **A run that's started again may get fewer herds home than `plan` showed.** The day is saved and the plan isn't, and
  because of the searches' limit, it may not find as good a one. So such a day doesn't count as running to time.
- **A dry herd can wait on a silent rider until it's too late for other water.** The plan expects that rider to report.
- **A silent rider can have a herd driven out and straight back,** for a move that then has no daylight left.
- **A closure can leave a herd in its spare overnight,** though it began the day at home and only stepped aside.
- **"Your route is clear again" is said even after dark,** with no word to stay.
- **There's no dawn.** A run that's started at 01:00 sends its moves at once.
- **A run that's started again with the wrong folder begins a new day** from the map's pastures, and knows
  nothing of the routes that are reserved. Only the missing "going on with the day" shows it.
- **Don't rename the day's folder during a run.** A second run under the old name isn't kept out. It begins a new
  day, and the first run's next save overwrites its reports.

## What's proved
These rules hold for any map, and whatever the riders report. The steps between the parts are only tested: that
each line from the radio or `confirm` reaches the record, and that each order, answer and warning is passed
on to be printed, along with the latest record.

**The record** is in src/day.stet, src/day/ and src/counts.stet. Every move goes through one check when it's sent.
- No two herds are on record in the same pasture. An unconfirmed move shares no lane, pasture or rider
  with another, and its route has no other herd on it.
- A move's route never changes. It stays reserved until a report puts its herd in the route's last
  pasture, or says that it has stopped in another of its pastures, and such a report always ends the move.
- A report from a lane ends no move, and frees none of its route. It's news if the lane is on the route of
  that unconfirmed move, and otherwise it doesn't fit. News from a lane leaves the latest count as it was.
- Every move is expected to end at water before dark, by the map's minutes and the minute in which
  it was planned.
- A report fits unless it puts a herd off its route, or away from where its move ended. One that doesn't
  fit puts its move in doubt, and no move is sent while any is in doubt.
- A move keeps only its latest doubt, so the place of an earlier one never has to be denied.
- A report on that move clears up the doubt if it fits and its `not` names the doubt's place. Nothing else
  does, except a report that was saved before reports could say `not`.
- A report that doesn't fit holds any other herd's unconfirmed move whose route has that place. The hold
  lasts until that move ends or no doubt is left, and no longer.
- No move is sent through a gate or lane that's closed. It takes the first open gate between each two places,
  and its gates never change. What's closed is just what the map and the day's history leave closed.
- Closing or opening changes no move, and no herd's place. An `open` works just when it has the number of
  the closure in force, and no closure gets a number that was given out before.
- A move that keeps these rules, along open gates and with one of the map's riders, is never refused.
- A confirmed move's difference is its count less the herd's count before it, so a herd's differences
  add up to all that it has gained or lost. A corrected count is kept.

**The planner's** rules are in src/timetable.stet, src/timetable/ and src/dispatcher.stet.
- In a run, the check never refuses a planned move. When its minute comes, its route is clear and a rider is
  free for it, unless it's waiting for a report that's due in that minute.
- Every move of a plan, even a later one, keeps to open gates and lanes, and ends at water before dark. Two
  that share a lane or a pasture don't overlap in time.
- A planner that made no moves would meet these too. That it finds a way, and doesn't hang or crash
  while it looks, is only tested.

**The radio** is in src/radio.stet, src/dispatcher.stet and src/session.stet.
- Each move that's sent gets one order. It names that move's rider, herd and count, every place of the
  reserved route with the gates between, and the last minute to start.
- A call repeats that order if the move is unconfirmed, nothing is in doubt, nothing on its route is
  closed, and there's still the daylight. Otherwise it doesn't.
- When a report holds a move, its answer includes the warning to that rider. So does an answer that says a gate
  or lane of an unconfirmed move is closed.
- Each round of warnings has every one that's due. That they fall due every ten minutes is only tested.
- Before a batch of messages is printed, the day's history is written, if it has grown. Reading it back
  skips no event.

**The dusk report** is in src/report.stet and src/main.stet. A run that ends without an error prints it. That the
run ends when it's dark is only tested.
- Every herd has a row, with its last confirmed count, or else the map's. A count from on the way doesn't change it.
- The row gives the herd's pasture, or the route of its unconfirmed move and where on it the herd was last
  heard of. It says IN DOUBT if one of that herd's moves is in doubt, and not otherwise.
- If a move's final count differs, it's listed against that move, with the difference. Until there's a final
  count, the same goes for the latest from a pasture on the route.
- The last count that was heard on a move is listed against it if it differs, whether or not its report fit, and
  whatever has been said from a lane since.
- The proof stops at the rows' cells. A library lays them out as a table, which is only tested.

## What's checked at run time
`plan` plays its moves through the same check before it prints them, and stops if one is refused. It isn't
proved that a plan's later moves all pass. In a run, each is planned again and covered by the proof when
its minute comes. A saved day goes through the check too, as it's read.

## What's only tested
Nothing in this section is proved. Tests try it on chosen cases, or on generated ones.

**The command and the radio**
- The map, the clock and the riders' lines are read correctly. Riders are called when they should be, and the exit
  code is right.
- Reports that are waiting get answered before the run ends. One of them that doesn't fit, or a `close`, holds new
  moves before its turn comes.
- A closing or an opening has the day planned again, and the run waits for an opening. On generated farms, the plan
  with closures is the same as for a map without those gates.
- Riders are told when their route is clear again, and `confirm` prints the same lines as a run.
- The rest of the wording is as this page gives it. That covers read-backs, warnings and their order, the sentence on
  clearing up a doubt, the answers to `close` and `open`, and `plan`'s table. In the dusk report it covers the
  destinations, earlier counts, details of a doubt and what's still closed, and that no news or count is listed that
  shouldn't be.

**Saved days**
- An order, news, a doubt, a hold and a closure survive a kill or a power cut, and no order goes out on a full disk.
- In a day that an earlier version saved, a move that had ended stays ended, and a doubt that was cleared up stays
  cleared up.

**The planner**
- It finds a way. On generated farms of six pastures and up to four herds, it's compared with an exhaustive search,
  with uneven minutes and on days with no minute to spare. No other plan gets more herds home without taking one
  from its destination for good.
- No rider is left idle. On generated farms, no move of a plan could be made at any sooner minute with the others
  left as they are. In a run, on time or late, none that's waiting could be sent at once.
- On a day that runs to time, at least as many herds get home as `plan` showed, even with no minute to spare, and
  however late in its minute each report comes. A herd that's sent from its destination is brought back.
- While a rider is silent, no herd that has water is left waiting for that rider's land in the pasture of one that
  stepped aside.
- Dry herds are watered, and this costs no herd its destination. On generated farms with dry pastures, the comparison
  with the exhaustive search still holds, and no herd is left dry if any move to water fits in beside the plan's. On a
  day that runs to time, each herd gets the home or the water that was planned, unless more herds get home.

**Whole days** are played against simulated riders, who keep their own account of the herds.
- They answer calls on the way, from pastures and lanes, stop short, lose animals and name places off their route.
  Their radio loses, delays and repeats messages, or delivers them in bursts.
- On some days the run is killed or loses power, and is started again.
- Some herds really stray, and once that's reported no move may start until they're back. Every rider with a stray on
  the route has to be warned at once, and every ten minutes. No herd strays once its rider has said `not` on that
  move, because of the first limit above.
- On some days gates and lanes are closed and opened over the same radio. No order may name one that's closed, and a
  rider who's out that way has to be warned in the same way.

## Planning times
For up to 60 herds in 200 pastures, planning takes about a second or less, unless the farm is tangled.

- With 60 herds in 30 swaps that each need two spares, it took 6 seconds on a long day, and up to 9 on a short one.
- With every herd in a circular wait, and not all getting home, it took 2 to 5 seconds for 300 herds in 1,250
  pastures, and up to two minutes for 1,000 in 5,000.
- With every herd starting dry, watering added up to 10 seconds for 300 herds, and a minute and a half for 1,000.

A run plans again every minute and after every report. While a rider is overdue, that can take two or more plans.
