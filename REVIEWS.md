# Reviews

## 2027-01-07, at 30ca526: no bug found

### What I tried
- **14,000 whole shifts,** with players who drive like a rival, brake late and back in, mash the keys, park in either lane, or never move. Nothing panicked, and no vehicle stopped faster than its brakes allow. In 12,000 of them I watched the rivals too, and none missed a stop without first standing 25 s in the outer lane.
- **4,000 shifts without B,** against the build from before there was a B. Every bus's place, load and total was the same in every tick.
- **The built program on a terminal:** a full five minutes, no color, 80 by 24 and 380 by 110, a held key, backing in, pausing, shrinking the window, Ctrl-Z, finishing early, retrying, odd seeds and no terminal.
- **The screens in a Session,** through six shifts of backing in, with the report drawn at many moments of each. Also B twice, Space then B, and Space or → in the tick when the nose re-enters the bay.

One blemish is too brief to count. After Space in that very tick, the conductor says "Press ↑ to reach the kerb." for a twentieth of a second, though the bus is at the kerb. The door then opens as it should.

### For the owner to decide
Each of these follows NOTES.md, but a player could mind it.

1. **Should backing be able to stall for half a minute?** This is NOTES.md's open question. A vehicle stops behind the bus, a rival waits beside that for the kerb, and none of them moves until the rival gives up. The conductor calls "Rudi, rudi!" throughout, and doesn't say that → is the way out.
   - In shift 155, press → twice at the start, Space after 56.2 s and B at 57 s, 5.2 m past Kenyatta's bay. Backing in takes 31 s, and would take under 3 s on a clear road.
   - For a player who brakes late at most bays, 30% of 2,000 shifts had a stall of 5 s or more, and 13% had one of 20 s or more. The longest was 53 s of the five minutes.
2. **Should the report say that a rider "won't forget", when they have no grudge?** In the ticket's first case, Amina pays after the bus backs in, and never comes back. The report still says, in red, "Amina won't forget being carried too far." The ticket asks only that she's counted.
3. **Should B be a way round a complaint?** Juma, who has a grudge, and three others board at Yaya, and the bus leaves well spaced: no bonus. If it takes Juma alone, creeps out, backs in and then takes the three, it gets KSh 60.
4. **Should rivals lose fares to a jam when the player hasn't parked?** With a player who drives just like a rival, one gave up on a stop in 20 of 2,000 shifts. In shift 1016, Moxie stood beside Simba in the outer lane, and then carried nine riders past their stop. That can change who wins.
