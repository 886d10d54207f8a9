# The Gap Between Matatus

This is a game for the terminal. You drive a matatu, one of Nairobi's brightly painted minibuses, round a loop of eight stops for a five-minute shift. Three rivals work the same loop, and whoever takes the most money wins.

The bus in front finds the crowds, but loses time boarding them. The ones behind run fast and empty, so the buses bunch. You choose when to overtake, and when to hang back and let the queues grow.

## Starting the game
You need `stet`, and a terminal of at least 80 columns by 24 rows. The game looks best with 256 colors. In this folder, run:

    stet build
    tmp/main --seed 7

That plays shift 7, which always begins the same way. Leave out `--seed 7` for a random shift.

## Your first fare
1. Press Enter. You drive Mambo Poa, the yellow bus, which is standing at Kencom with its door open.
2. Wait about five seconds while four riders get on. Your conductor calls out advice near the bottom of the screen, which now reads:

       Seats ●●●●·········· 4/14    At Kencom           0 waiting     DOOR OPEN
       Nobody's waiting. Twende! Press → to go.

3. Press → twice to drive off at full speed. You don't need to hold a key down. Kemunto rings the bell for the next stop, which is Community.
4. Watch the ◆ on the road ahead, which marks where you'd stop if you braked now. When it reaches Community's yellow bay and turns green, press Space.
5. The bus stops, the door opens, and you have your first fare:

       Asante! Kemunto pays 30 bob.

A bob is a shilling, which the screen also writes as KSh. Carry on from stop to stop in the same way until the clock runs out.

## The keys
| Key | What it does |
|-|-|
| → or D | Raises your pace from halt to slow, and then to fast. Pulling away shuts the door. |
| ← or A | Lowers your pace by one step. |
| Space | Brakes to a halt. |
| ↑ or W | Moves to the kerb lane, where the stops are. |
| ↓ or S | Moves to the outer lane, to overtake. |
| B | Backs up into a bay that you've just missed. |
| P, Q or Esc | Pauses. From there, P drives on, F finishes the shift early, and Q quits. |

You can't crash. Every vehicle brakes for what's in front, and an arrow blinks beside your bus while it's waiting to change lanes.

## The rules
### Riders and fares
Your door opens when you stand still in the kerb lane with your nose in a yellow bay. Riders board the first bus that stopped there and has room, in the order that they arrived. Each bus has 14 seats.

Riders ring as their stop comes up, and pay when you let them off there. A fare is 20 shillings, and 10 more for each stop that they ride.

If traffic stops you in a bay while anyone is ringing, your pace drops to halt, and the bus waits for you to press →. With nobody ringing, it goes on as soon as it can.

### Missing a stop
If you drive out of a rider's bay with them aboard, you've carried them too far. They storm off at the next stop that you make, without paying. Later they turn up again with a grudge against you, and a ! over their head.

You can put that right if you halt in the kerb lane, no more than 10 m past the bay. Press B, and the bus backs in at 2 m a second, waiting for anything that's in the way. Space or ← stops it at once, and → sends it forward again. The riders for that stop then pay and have no grudge, though they still count as carried too far.

### Marshals and bonuses
A marshal stands at the far end of each bay, and pays the matatus for staying apart. One trip through his bay is called a pass, and he judges it as your nose leaves the bay. Backing in begins a new pass.

If the nearest matatus ahead of you and behind you are each at least 160 m away, he pays a bonus of 20 shillings for each rider who got on during that pass. If one of those riders has a grudge against you, they complain, and you get nothing. He pays the rivals by the same rule.

The dashboard shows both of your gaps, and marks one with a ! while it's under 160 m. The row below the conductor shows what the marshal would pay now, and then his verdict.

### The end of the shift
The report ranks the four buses by their fares and bonuses together. Its chart shows how they bunched, with a ▲ for each time that a marshal paid you. Press N for the next shift, R to retry this one, or Q to quit.

## What's proved
`stet prove` shows that these rules hold for every seed, however you drive. The game moves in ticks, 20 to a second. Most of the claims are in src/shift.stet, src/riders.stet, src/road.stet and src/marshals.stet.

**Stops and riders**
- A bus is stopped at a stop exactly when it's standing still in the kerb lane, with its nose in that bay. Buses take their turns in the order they stopped, and one that moves loses its turn.
- Riders at a stop board in the order they arrived, and only onto the first bus that stopped there and has room. Nobody gets on a bus while someone still has to get off it.
- Whenever a stopped bus's doorway is free, a rider who wants to get off does so at once. If there's none, and it's the first bus with room, the next in the queue gets on. In the one tick when an earlier bus fills up or frees a seat, that bus may count as full or not.
- No bus carries more riders than it has seats.
- A bus earns a rider's fare when it lets them off at the stop they asked for, and in no other way. No fare is earned twice or taken back.
- No rider vanishes or changes their trip. A rider has been carried too far exactly when their bus's nose has left their stop's bay with them aboard, and nobody else is let off at the wrong stop.
- Riders get on and off through the doorway, one at a time, and no bus moves until its doorway is clear. One who is getting off pays if it's their stop, and storms off if it isn't. One who is getting on scolds the bus exactly when they have a grudge against it.

**Driving**
- No two vehicles ever overlap, and each moves in every tick by just its speed.
- When your bus becomes stopped at a stop where someone aboard wants to get off, its pace drops to halt in that tick. The pace changes by itself at no other time, except to halt once you've backed in. A bus that's halted at a stop stays just where it is until you speed up.
- B puts your bus into reverse exactly when it's at halt and standing still in the kerb lane, with its nose up to 10 m past a bay. Otherwise B changes nothing. That the bus then gets to the bay is only tested, and traffic behind it can hold it up.
- Your bus moves backward only after B, along the kerb, at 2 m a second, and by 10 m at most for one press. It backs no further once its nose is in the bay. No other vehicle ever moves backward.

**Bonuses**
- When a bus's nose leaves a bay, the marshal pays it 20 shillings for each rider who boarded it on that pass, or else nothing. He pays exactly when every other matatu is at least 160 m away at the end of that tick, and none of those riders has a grudge against that bus. No boarding counts twice, nothing else earns a bonus, and none is taken back.
- The marshal's verdict changes no fare, rider or vehicle, and a bus's total is just its fares plus its bonuses.

**What the proofs leave out**
- They don't cover which key does what, or anything that's drawn, including the conductor's calls and the report.
- They don't say who has a grudge. So it's only tested that a rider who storms off comes back with one, and that a rider who pays after you back in doesn't.
- They take some numbers as given: the seats, the fares, where the bays are, the vehicles' lengths, and how long each thing takes in a doorway.
- They don't show that a bus ever moves, or that a rider ever turns up.
- They don't show that the game never panics. Indexes and arithmetic that the compiler can't prove safe are checked as it runs.

## What's only tested
`stet test --scripts` runs the tests.

- **The numbers, the grudges, the ringing and the blame for a lost bonus** are checked against a plain model, which has its own numbers (src/model.tests). In each tick it says who must get on, get off, ring or walk back, whether the bell halts your bus, and what each marshal decides. The game has to agree through whole shifts, rush hours and generated keys. A watcher (src/rules.tests) checks the main rules a second way.
- **The figures on the screens** are compared with the model's. That covers the totals, fares, seats, clock, gaps, bonuses and verdicts, the conductor's calls about the queue and the marshal, and the report's figures, names and ▲ marks.
- **The advice** is compared with what would really happen. The ◆ is checked by braking, "Keep the door open" by waiting, and the calls about backing by the bus's next move.
- **The rest of what's drawn** is checked by examples, such as the opening screen, the map, the chart, the lane arrows and the ! on a rider with a grudge. The matatus' colors are read back from a terminal emulator, with 16 colors and with 256.
- **The driving** is tested for braking and top speeds, for when rivals stop, wait or give up, and for the buses bunching. No vehicle may have to stop faster than its brakes allow. Four recorded shifts have to replay with the same distances, number of riders and fares.
- **Backing up** is watched over whole shifts. The bus has to keep backing unless something is in the way, and the other pace keys have to end it.
- **The keys,** the pause, small windows and putting the terminal back are checked by examples, and so is "Your first fare" above.
