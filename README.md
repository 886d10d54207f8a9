# The Gap Between Matatus

Drive a Nairobi minibus round its loop for a five-minute shift, against three others. The bus in front finds the crowds but loses time boarding them, while the ones behind run fast and empty, so they bunch. Overtake, or hang back and let the queues grow. The shift ends with everyone's fares and bonuses, and a chart of the bunching.

    stet build
    tmp/main             # a random shift
    tmp/main --seed 7    # shift 7, which always begins the same way

It needs a terminal of at least 80 by 24, and looks best with 256 colors.

| Key | What it does |
|-|-|
| → or D | Faster: halt, slow, fast. Pulling away shuts the door. |
| ← or A | Slower |
| Space | Brake to a halt. The ◆ on the road is where you'd stop. |
| B | Back up into a bay that you've just missed |
| ↑ or W | The kerb lane, for stops |
| ↓ or S | The outer lane, to overtake |
| P, Q or Esc | Pause. From there you can finish the shift early, or quit. |

Stop in the kerb lane with your nose in a yellow bay, and the door opens until you drive off. If traffic stops you there while anyone is ringing, your pace drops to halt, and the bus waits for →. With nobody ringing, it goes on as soon as it can. Riders board the first bus that stopped there with room, and there are 14 seats. They ring for their stop and pay when they're let off there: 20 shillings, and 10 more for each stop. One who is carried too far storms off at the next stop you make without paying, and remembers you.

If you halt in the kerb lane up to 10 m past a bay, B backs you into it at 2 m a second, waiting for anything that's in the way. Space or ← stops that at once, and → sends you forward. Riders for that stop still count as carried too far, but they pay, and have no grudge. Backing in begins a new pass for the marshal.

A marshal stands at the far end of each bay. If the nearest matatus ahead and behind are each at least 160 m away as your nose leaves the bay, he pays 20 shillings for each rider who got on there. If one of them has a grudge against you, they complain, and you get nothing. The rivals are paid by the same rule, and the largest total of fares and bonuses wins. A ! marks a gap that's under 160 m, and the row below the conductor shows what the marshal would pay, and then his verdict. On the report's chart, a ▲ marks each time that you were paid.

## What's proved
These hold for every seed, however you drive. The game moves in ticks, 20 to a second. The claims are in src/shift.stet, src/riders.stet, src/road.stet and src/marshals.stet.

- A bus is stopped at a stop exactly when it's standing still in the kerb lane, with its nose in that bay. Buses take their turns in the order they stopped, and one that moves loses its turn.
- Riders at a stop board in the order they arrived, and only onto the first bus that stopped there and has room. Nobody gets on a bus while someone still has to get off it.
- Whenever a stopped bus's doorway is free, a rider who wants to get off does so at once. If there's none, and it's the first bus with room, the next in the queue gets on. In the one tick when an earlier bus fills up or frees a seat, that bus may count as full or not.
- No bus carries more riders than it has seats.
- A bus earns a rider's fare when it lets them off at the stop they asked for, and in no other way. No fare is earned twice or taken back.
- No rider vanishes or changes their trip. A rider has been carried too far exactly when their bus's nose has left their stop's bay with them aboard, and nobody else is let off at the wrong stop.
- Riders get on and off through the doorway, one at a time, and no bus moves until its doorway is clear. One who is getting off pays if it's their stop, and storms off if it isn't. One who is getting on scolds the bus exactly when they have a grudge against it.
- When your bus becomes stopped at a stop where someone aboard wants to get off, its pace drops to halt in that tick. The pace changes by itself at no other time, except to halt once you've backed in. A bus that's halted at a stop stays just where it is until you speed up.
- No two vehicles ever overlap, and each moves in every tick by just its speed.
- B puts your bus into reverse exactly when it's at halt and standing still in the kerb lane, with its nose up to 10 m past a bay. Otherwise B changes nothing. That the bus then gets to the bay is only tested, and traffic behind it can hold it up.
- Your bus moves backward only after B, along the kerb, at 2 m a second, and by 10 m at most for one press. It backs no further once its nose is in the bay. No other vehicle ever moves backward.
- When a bus's nose leaves a bay, the marshal pays it 20 shillings for each rider who boarded it on that pass, or else nothing. He pays exactly when every other matatu is at least 160 m away at the end of that tick, and none of those riders has a grudge against that bus. No boarding counts twice, nothing else earns a bonus, and none is taken back.
- The marshal's verdict changes no fare, rider or vehicle, and a bus's total is just its fares plus its bonuses.

The proofs leave these out:

- Which key does what, and everything that's drawn, including the conductor's calls and the report.
- Who has a grudge. So it's only tested that a rider who storms off comes back with one, and that a rider who pays after you back in doesn't.
- The game's numbers, which they take as given: the seats, the fares, where the bays are, the vehicles' lengths, and how long each thing takes in a doorway.
- That a bus ever moves, or a rider ever turns up.
- That the game never panics. Indexes and arithmetic that the compiler can't prove safe are checked as it runs.

## What's only tested
- **The numbers, the grudges, the ringing and who is blamed for a lost bonus.** A plain model, which has its own numbers (src/model.tests), says who must get on, get off, ring or walk back in each tick, when the bell halts your bus, and what each marshal decides, and the shift has to agree. It's run on whole shifts, rush hours and generated keys. A watcher (src/rules.tests) checks the main rules a second way.
- **The screens.** The totals, the fares that are shown and called, the seats, the clock, the gaps and their marks, the bonus that's shown, the verdict, the advice to wait for the marshal, the calls about a queue, and the report's figures, names and ▲ marks are compared with the model's. The braking mark is compared with really braking, and the conductor's advice to keep the door open with what waiting would get. The ! on a rider with a grudge, where the marshals stand, the opening screen, the map's queues and order of buses, and the chart have examples. The matatus' colors are read back from a terminal emulator, with 16 colors and with 256.
- **The driving.** That covers braking and top speeds, that no vehicle has to stop faster than its brakes allow, when rivals stop, wait or give up, and that the buses bunch. Four shifts are checked to end with the same distances, number of riders and fares as before there were marshals.
- **Backing up.** Over whole shifts, a watcher checks that the bus keeps backing unless something is in the way, and that the other pace keys end it. The conductor's calls are compared with whether the bus really backs in the next tick, and the hidden ◆ has examples. That nothing has changed without B, until the bell first halts your bus, rests on those four shifts, and on the model for bonuses.
- **The keys,** the pause, small windows, and putting the terminal back.
