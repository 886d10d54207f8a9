# Reviews

## 2027-01-07, at 30ca526: no bug found

### What I tried
- **14,000 whole shifts,** with players who drive like a rival, brake late and back in, mash the keys, park in either lane, or never move. Nothing panicked, and no vehicle stopped faster than its brakes allow. In 12,000 of them I watched the rivals too, and none missed a stop without first standing 25 s in the outer lane.
- **4,000 shifts without B,** against the build from before there was a B. Every bus's place, load and total was the same in every tick.
- **The built program on a terminal:** a full five minutes, no color, 80 by 24 and 380 by 110, a held key, backing in, pausing, shrinking the window, Ctrl-Z, finishing early, retrying, odd seeds and no terminal.
- **The screens in a Session,** through six shifts of backing in, with the report drawn at many moments of each. Also B twice, Space then B, and Space or → in the tick when the nose re-enters the bay.

One blemish is too brief to count. After Space in that very tick, the conductor says "Press ↑ to reach the kerb." for a twentieth of a second, though the bus is at the kerb. The door then opens as it should.

### For the owner to decide
Each of these follows NOTES.md, but a player could mind it.

1. **Should backing be able to stall for half a minute?** This is NOTES.md's open question. A vehicle stops behind the bus, a rival waits beside that for the kerb, and none of them moves until the rival gives up. The conductor calls "Rudi, rudi!" throughout, and doesn't say that → is the way out.
   - In shift 155, press → twice at the start, Space after 56.2 s and B at 57 s, 5.2 m past Kenyatta's bay. Backing in takes 31 s, and would take under 3 s on a clear road.
   - For a player who brakes late at most bays, 30% of 2,000 shifts had a stall of 5 s or more, and 13% had one of 20 s or more. The longest was 53 s of the five minutes.
2. **Should the report say that a rider "won't forget", when they have no grudge?** In the ticket's first case, Amina pays after the bus backs in, and never comes back. The report still says, in red, "Amina won't forget being carried too far." The ticket asks only that she's counted.
3. **Should B be a way round a complaint?** Juma, who has a grudge, and three others board at Yaya, and the bus leaves well spaced: no bonus. If it takes Juma alone, creeps out, backs in and then takes the three, it gets KSh 60.
4. **Should rivals lose fares to a jam when the player hasn't parked?** With a player who drives just like a rival, one gave up on a stop in 20 of 2,000 shifts. In shift 1016, Moxie stood beside Simba in the outer lane, and then carried nine riders past their stop. That can change who wins.

## 2027-01-07, at ec19548: no bug found

This review looked where the one above didn't.

### What I tried
- **Jams that never clear,** in 24,000 shifts. In half of them the player parked in or near a bay, in either lane. No rival stood idle for more than 48 s, and no other traffic for more than 55 s. In 16,000 shifts I also looked for a rival with room that drives past a queue without having given up. None did, unless the queue had been there for it for under a second.
- **The conductor's advice,** in 6,000 shifts with players who follow it or ignore it. He always named the right bus to wait for, and every call fitted 80 columns. Hanging back now pays, as the marshals' ticket wanted: KSh 2,435 on average for a player who evens the gaps, and 2,201 for one who drives like a rival.
- **The chart,** in 1,200 reports at three sizes, for full and short shifts, and for players who lap the rivals or are lapped. I read its dots back and compared them with the distances driven.
- **Other terminals and keys, on the built program:** 16 colors, `TERM=dumb`, both encodings of the arrows, control keys, a paste, bytes that aren't UTF-8, and several keys in one read.
- **Interruptions:** four signals, a closed terminal, one that takes no output for 20 s, a stop and continue, and 1,000 new shifts in a row. It never hung, the signals put the screen back, and it stayed at 3 MB.

Three blemishes are too small to count:
- Where two buses end within a dot of each other on the chart, their names may not be in their order on the road. That was so in about one report in ten.
- The conductor can say that a rival "stopped first, and gets the queue" when nobody is left waiting.
- N after shift 4294967295 plays shift 4294967296, which `--seed` refuses.

### For the owner to decide
1. **Should a bus that traffic has stopped in a bay drive off while riders are still getting off?** Its door opens though the player hasn't braked. The pace is still fast, so it leaves by itself once the way is clear, and the rest are carried too far unless the player brakes. The rules allow it, but README.md says that the door opens "until you drive off", and the conductor doesn't say to brake until the bus is moving again.
   - In shift 2809, press → twice after 4.3 s, and nothing else. At 41.3 s the door opens and Akinyi gets off. At 43.3 s the bus leaves with three more who want to.
   - It happened in 18% of 1,000 shifts to a player who keeps to the kerb and brakes for the last 6 m of each bay.
2. **Should the player's bus and Simba be told apart with 16 colors?** With `TERM=xterm`, both are the same yellow, though the opening screen calls Mambo Poa "the yellow one". Their lines on the chart can't be told apart once they've met. README.md says only that the game looks best with 256 colors.
