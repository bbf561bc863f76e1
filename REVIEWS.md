# Reviews

Bugs 1 to 4 below have since been fixed. What was left for the owner to decide is under Limits in README.md.

## 2027-01-09, at c5901cc

### What was tried
- On the built program: lane reports together with doubts, holds, closures and repeats, on the radio and by
  `confirm`; odd text and huge numbers; restarts; a saved day that's cut short, empty or behind a link; a
  folder replaced during a run; six `confirm`s at once; and one run piped into another.
- `plan` on about 2,000 generated farms of 4 to 60 herds, and on about 1,000 of the smaller kind with more
  daylight, another rider or unrelated land. None crashed or hung.
- About 5,000 on-time days, played through the dispatcher by a throwaway caller, with and without restarts,
  and compared with the morning's plan. Three lost a herd its planned home. One of them is bug 2.

### Bugs
**1. A short count from off the route is dropped by the next report from a lane.** On examples/estancia.txt,
once move 2 has been sent with 120 head:

    2 Novillos Cerro 100
    2 Novillos Costa

- Right: the day's report still shows the count of 100 against move 2. SPEC.md says that any difference is
  recorded against its move, and that by dusk the foreman is told where counts fell short. Nobody has counted
  since. NOTES.md gives that very reason for keeping a short count from on the route.
- Seen: after the first line, the report has `last reported in Cerro with 100 head, which doesn't fit.` After
  the second it gives Novillos 120 head, `No confirmed count differs.` and `last reported in Costa, which
  doesn't fit.` Nothing shows that 20 head are missing. If the rider drives on and says
  `2 Novillos Callejón not Costa`, nothing shows that anything went wrong at all.
- It's the same by `confirm`, and after a move has ended: `1 Terneros Monte 85`, `1 Terneros Bañado 70` and
  `1 Terneros Costa` leave no sign of the 70.

**2. A swap that `plan` finishes is given up, though no rider is late.** This takes a plan with no minute to
spare. Start this map at 07:00:15, and confirm each move exactly its "About N min" after its order:

    dark 07:37
    rider Ana
    rider Beto
    lane Calle 4
    pasture A water 1
    pasture B water 2
    pasture C water 2
    pasture D water 4
    pasture E water 3
    gate a A Calle
    gate d D Calle
    gate b B A
    gate c C A
    gate e E Calle
    herd Vacas 100 B A
    herd Toros 100 A B
    herd Novillos 100 D E

- Right: all three herds get home, by rule 5 of NOTES.md, since there's a spare and the daylight. `plan` shows
  how: when Novillos arrive at 07:11, Vacas park in D, Toros go to B, and Vacas reach A at 07:36.
- Seen, in real time: at 07:11:00 the run says `Beto, move 3: take Vacas, 100 head, B [b] A.`, which shuts Toros
  out. Ana confirms Novillos at 07:11:15, in the minute that she was due. The run ends at 07:14 with
  `Toros 100 C, NOT in B`.

### For the owner to decide
Each of these was seen, and could hurt, but follows a ticket, README.md or NOTES.md, or isn't ruled out by them.
- **Repeats alone can clear up a doubt about a different place.** The herd strays and comes back
  (`2 Novillos Costa`, `2 Novillos Callejón not Costa`), and then strays again (`2 Novillos Bañado 120`). If the
  radio repeats the first two lines, Ana is told that her route through Bañado is clear, though nobody said
  `not Bañado`. README.md's limit names only the same place. One late lane report also replaces a real doubt,
  so that the rider is only asked to deny the lane.
- **A dry herd can wait on a silent rider until it's too late for other water.** Toros were 10 minutes from a
  home that was reserved until 08:21, and 65 from free water, with a rider idle and dark at 09:00. The report
  never came, and they stayed dry.
- **"Your route is clear again" is said after dark,** as by `confirm` of an `open` at 21:00, with no word to stay.
- **There's no dawn.** A run that's started at 01:02 sends its moves at once.
- **A closure can leave a herd in its spare overnight,** though it began the day at home and only stepped aside.
- **The search's limit is met on small farms too.** Four herds in 8 pastures all got home on a short day. With
  three more that stay put, on 6 unconnected pastures, `plan` gave up on one of the four in under 0.1 s.
  README.md speaks of "a large farm" and "a second or two".
- **Another rider can get fewer herds home:** one in place of two, on a farm of five herds.
- **An on-time run can leave out a different herd than `plan` did,** with as many home, on 2 of 250 farms of 7 herds.
- **If the day's folder is renamed during a run,** a second run under the old name isn't kept out. It begins a new
  day, and the first run's next save overwrites its reports.
- The settled limits that were tried are as README.md gives them: a repeated `not` or `close`, late news, and a
  count that's cut short.

Planning 30 swaps between inner and outer pastures (60 herds, 120 pastures) took 5.4 s, where README.md says
about two.

## 2027-01-09, a second review, at 16cf39b
The code is the same as above, so bugs 1 and 2 are still open. This review looked where that one didn't.

### What was tried
- Days that don't run to time, played through the dispatcher by a throwaway caller: about 5,400 with riders who
  are early, late or silent, and 3,000 with riders who stop short while gates close and open. None crashed, and on
  the 3,000 no herd with a clear way home, or from a dry pasture to water, was left standing with all riders in.
- Whether separate moves run together, on 3,000 generated plans and on farms made of copies of one corner.
- `plan` on generated farms of 4 to 6 herds, more than the tests compare, with a long day. It got all home
  whenever a search of my own could, one move at a time.
- 600 days that were saved by five earlier versions, each built from its commit. All opened with the same
  report, apart from `last heard in`, and took new reports.
- On the built program: lines that come in pieces, CR LF, a byte-order mark, Latin-1, NULs, a line of 50 MB,
  3,000 repeats, control characters in a map's comments, closed input, a full disk for the output, SIGTERM and
  SIGHUP, and eight ways to give `TZ`. Nothing was lost or misread.

### Bugs
**3. A move waits for hours on land that it doesn't use, while a rider stands idle.** No gate joins the two
halves of this farm:

    dark 20:00
    rider Ana
    rider Beto
    lane Calle 120
    pasture Norte water 15
    pasture Sur water 15
    pasture Este water 15
    pasture Oeste water 15
    gate a Norte Calle
    gate b Sur Calle
    gate c Este Calle
    gate d Oeste Calle
    pasture Cerro water 10
    pasture Tajamar water 10
    pasture Monte water 10
    pasture Bajo water 10
    gate e Cerro Tajamar
    gate f Tajamar Monte
    gate g Tajamar Bajo
    herd Novillos 100 Norte Sur
    herd Vacas 100 Este Oeste
    herd Toros 30 Cerro Monte
    herd Terneros 30 Tajamar Tajamar

- Right: Beto starts at 07:00, and has Toros and Terneros home at 08:10, as `plan` shows without Vacas. Vacas
  have to wait for Calle in any case, and Ana is free when it is. SPEC.md says that separate moves run together.
- Seen: `plan --start 07:00` gives Beto nothing until 09:30. If Ana is silent, he gets his first order at 13:30,
  through the caller. It's the same in real time, with Calle 3, every pasture 1 and dark at 07:20: Ana is sent at
  07:00, and Beto at 07:09.
- **It keeps a herd from water too.** Leave out Terneros, and make Cerro and Monte dry. Toros are 20 minutes from
  Tajamar, but wait until 09:30, or 13:30 if Ana is silent. NOTES.md only has a dry herd wait for a lane or a
  rider that another move needs, and none needs Beto before 09:30.
- It's worse with more tangles. Take 8 lanes of 5 minutes in a row. Each has two spares, an outer pasture and an
  inner one behind that, all watered and of 10 minutes. The outer and inner herds swap, which takes one rider two
  hours. With 4 riders all can be home at 11:00, but the plan starts one move at 07:00, and ends at 15:25. With
  dark at 14:00 it leaves two herds in spares, and so does an on-time run through the caller. That loss may come
  under the searches' limit, but 3 such swaps with 3 riders also start with one move, and take four hours.

**4. A herd that stepped aside loses its home for the night, to a herd that's only passing through.** Start
this map at 07:00. Confirm Beto's moves on time, and let Ana stay silent:

    dark 07:20
    rider Ana
    rider Beto
    lane Calle 3
    pasture Norte water 1
    pasture Sur water 1
    pasture Cerro dry 2
    pasture Bajo water 1
    pasture Monte water 1
    gate a Norte Calle
    gate b Sur Calle
    gate c Bajo Calle
    gate d Cerro Bajo
    gate e Monte Bajo
    herd Vacas 200 Norte Sur
    herd Toros 30 Cerro Norte
    herd Terneros 85 Bajo Bajo

- Right: Terneros, who step aside to Monte for Toros, are back in Bajo by dark. NOTES.md says that such a herd
  "comes before all the others", and is "brought back even if others then don't get home". Their way back was
  free, with Beto idle, from 07:02.
- Seen, in real time: at 07:08, with Ana already overdue, the run says `Beto, move 3: take Toros, 30 head, Cerro
  [d] Bajo.` Toros can only leave Bajo by Ana's lane. The day ends with `Toros 30 Bajo, NOT in Norte` and
  `Terneros 85 Monte, NOT in Bajo`.
- It isn't a matter of a tight day. Through the caller, with Calle 40, pastures of 10 to 15 and dark at 20:00,
  the same order goes out at 13:15, when Ana is five hours overdue and Terneros have waited for six.
- Toros do get water by it. If the owner prefers that, it's the rule in NOTES.md that has to change.

### For the owner to decide
- **A silent rider can have a herd driven out and straight back.** With water in bug 4's Cerro, Toros are sent to
  Bajo, and in the minute that they're confirmed there, back to Cerro. On one generated farm, a herd was driven
  through four extra moves while one rider was late. Both were seen through the caller.
- **Nothing says that two herds may have mixed, if one of them is standing.** On examples/estancia.txt,
  `1 Terneros Sur 85` puts Terneros in with Vacas. New moves stop, but no answer mentions Vacas, and their row
  has no mark.
- **A `close` waits for all of an earlier burst.** On 30 of bug 3's swaps, with 10 riders, one that came half a
  second after 15 lines of news was answered 23 s later. `plan` took 8.7 s there, where README.md says about two.
