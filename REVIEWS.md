# Reviews

## 2027-01-09, at c5901cc

### What was tried
- On the built program: lane reports together with doubts, holds, closures and repeats, on the radio and by
  `confirm`; odd text and huge numbers; restarts; a saved day that's cut short, empty or behind a link; a
  folder replaced during a run; six `confirm`s at once; and one run piped into another.
- `plan` on about 2,000 generated farms of 4 to 60 herds, and on about 1,000 of the smaller kind with more
  daylight, another rider or unrelated land. None crashed or hung.
- About 5,000 on-time days, played through the dispatcher by a throwaway caller, with and without restarts,
  and compared with the morning's plan. Three lost a herd its planned home. One of them is bug 2.

### Bugs
**1. A short count from off the route is dropped by the next report from a lane.** On examples/estancia.txt,
once move 2 has been sent with 120 head:

    2 Novillos Cerro 100
    2 Novillos Costa

- Right: the day's report still shows the count of 100 against move 2. SPEC.md says that any difference is
  recorded against its move, and that by dusk the foreman is told where counts fell short. Nobody has counted
  since. NOTES.md gives that very reason for keeping a short count from on the route.
- Seen: after the first line, the report has `last reported in Cerro with 100 head, which doesn't fit.` After
  the second it gives Novillos 120 head, `No confirmed count differs.` and `last reported in Costa, which
  doesn't fit.` Nothing shows that 20 head are missing. If the rider drives on and says
  `2 Novillos Callejón not Costa`, nothing shows that anything went wrong at all.
- It's the same by `confirm`, and after a move has ended: `1 Terneros Monte 85`, `1 Terneros Bañado 70` and
  `1 Terneros Costa` leave no sign of the 70.

**2. A swap that `plan` finishes is given up, though no rider is late.** This takes a plan with no minute to
spare. Start this map at 07:00:15, and confirm each move exactly its "About N min" after its order:

    dark 07:37
    rider Ana
    rider Beto
    lane Calle 4
    pasture A water 1
    pasture B water 2
    pasture C water 2
    pasture D water 4
    pasture E water 3
    gate a A Calle
    gate d D Calle
    gate b B A
    gate c C A
    gate e E Calle
    herd Vacas 100 B A
    herd Toros 100 A B
    herd Novillos 100 D E

- Right: all three herds get home, by rule 5 of NOTES.md, since there's a spare and the daylight. `plan` shows
  how: when Novillos arrive at 07:11, Vacas park in D, Toros go to B, and Vacas reach A at 07:36.
- Seen, in real time: at 07:11:00 the run says `Beto, move 3: take Vacas, 100 head, B [b] A.`, which shuts Toros
  out. Ana confirms Novillos at 07:11:15, in the minute that she was due. The run ends at 07:14 with
  `Toros 100 C, NOT in B`.

### For the owner to decide
Each of these was seen, and could hurt, but follows a ticket, README.md or NOTES.md, or isn't ruled out by them.
- **Repeats alone can clear up a doubt about a different place.** The herd strays and comes back
  (`2 Novillos Costa`, `2 Novillos Callejón not Costa`), and then strays again (`2 Novillos Bañado 120`). If the
  radio repeats the first two lines, Ana is told that her route through Bañado is clear, though nobody said
  `not Bañado`. README.md's limit names only the same place. One late lane report also replaces a real doubt,
  so that the rider is only asked to deny the lane.
- **A dry herd can wait on a silent rider until it's too late for other water.** Toros were 10 minutes from a
  home that was reserved until 08:21, and 65 from free water, with a rider idle and dark at 09:00. The report
  never came, and they stayed dry.
- **"Your route is clear again" is said after dark,** as by `confirm` of an `open` at 21:00, with no word to stay.
- **There's no dawn.** A run that's started at 01:02 sends its moves at once.
- **A closure can leave a herd in its spare overnight,** though it began the day at home and only stepped aside.
- **The search's limit is met on small farms too.** Four herds in 8 pastures all got home on a short day. With
  three more that stay put, on 6 unconnected pastures, `plan` gave up on one of the four in under 0.1 s.
  README.md speaks of "a large farm" and "a second or two".
- **Another rider can get fewer herds home:** one in place of two, on a farm of five herds.
- **An on-time run can leave out a different herd than `plan` did,** with as many home, on 2 of 250 farms of 7 herds.
- **If the day's folder is renamed during a run,** a second run under the old name isn't kept out. It begins a new
  day, and the first run's next save overwrites its reports.
- The settled limits that were tried are as README.md gives them: a repeated `not` or `close`, late news, and a
  count that's cut short.

Planning 30 swaps between inner and outer pastures (60 herds, 120 pastures) took 5.4 s, where README.md says
about two.
