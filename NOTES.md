# Notes

## Rules that must always hold
1. Nobody jumps the queue: riders at a stop board in the order they arrived.
2. Riders board the first bus that stopped there and has room, and no other.
3. No bus carries more riders than it has seats.
4. A fare is earned exactly once, when its rider is let off at the stop they asked for.
5. No rider vanishes, and none is put off at the wrong stop unless the bus has carried them past their own.
6. Nothing on the road drives through anything else.
7. No bus moves while someone is in its doorway.
8. A boarding earns a bonus at most once, only for the bus boarded, and only as that bus leaves that bay well spaced, with no complaint. A bonus is never taken back, and never changes a fare or who boards which bus.
9. The player's bus moves backward only after B, and by 10 m at most for one press. Rivals and other traffic never back up.
10. When the player's door opens with anyone ringing, even a lone rider who gets off at once, the pace drops to halt in that tick. The bus then doesn't move until the player next presses → or D, which can leave early.
11. The conductor says that riders are waiting, that a rival gets the queue, or that something is in the way, only when it's so. "Simba is taking our riders!" is about the gap to a rival with room, and may be said when nobody is waiting.

## Other rules
These are the ones that SPEC.md and README.md don't give.

### Riders
- Boarding takes 1.2 s, paying 0.4 s, storming off 2 s, and boarding with a scolding 2.5 s.
- Riders never give up waiting, and travel one to three stops. Those still aboard when the shift ends pay nothing.
- Riders ring from when the bus leaves the stop before theirs, and fall quiet if it backs into that bay again.
- A rider who was carried too far pays, and has no grudge, if the next stop that the bus makes is their own, even a lap later. One who storms off turns up 40 s later at the stop they wanted, and boards by the usual rules. Their ! shows only if it was the player's doing.
- Buses that stop in the same tick take their turns in the order Mambo Poa, Simba, Moxie, Baraka.

### Driving
- Each rider aboard takes about 1.4 km/h off a bus's top speed of 80.
- A lane change waits until there's room for everyone to slow down by their brakes alone.
- **Backing:** The 10 m are counted from the bay's last spot, and a press of B that can't work is forgotten. Starting to back cancels a lane change that was waiting, and the lane keys do nothing until it ends. → or D ends it by going forward from rest, at slow. The bus waits whenever its next step would hit a vehicle, or make one brake harder than it can. It may lose the queue meanwhile, and carries on by itself once there's room. The door opens in the tick after its nose reaches the bay.
- Rivals stop to let someone off, or for a queue that's more than the buses stopped there can take, counting the seats that are about to be freed. They wait their turn for the rest of it, and take no notice of the marshals.
- A rival that's kept from the kerb for 25 s gives up on that stop, whoever caused the jam, and parking in a bay to cause that is fair play.

### Marshals
- **Judging:** A pass is judged once, however often the bus stops in it, and in either lane. The gaps are measured after every bus has moved, nose to nose round the loop, and other traffic doesn't count. A pass that's unfinished when the shift ends, early or not, earns nothing and isn't counted. Backing in to give a rider with a grudge a pass of their own is fair play. A bonus is kept even if its riders are carried too far, or are still aboard at the end.
- **What's shown:** For three seconds of play after a pass with boarders, the player sees the amount, or who complained first, or else which matatu was too close. If both were, it's the nearer, and on a tie the one ahead. A newer verdict replaces it. Otherwise the row has what the marshal would pay now, from the first boarding of a pass. It never hides the bell or the conductor's call, and all of it can be read at 80 by 24, and without color.

### The conductor
- He says to press B just when it would work. While the bus backs he calls "Rudi, rudi!", except that just while it's kept from its next step he says "Ngoja! Something's behind us. Wait, or press → to go on."
- He suggests waiting for the marshal just when the player stands at a stop and only the gap ahead is costing the bonus, even if the bus is full. His calls about the doorway and about keeping the door open come first.
- With nobody waiting, it makes no difference to his call which bus stopped first.

### The screens
- While the bus backs, the speed reads 7 km/h, the pace reads [back] in place of [halt], and there's no ◆.
- The top bar, and the report's headline, ties and bars, go by the total of fares and bonuses.
- The report says "won't forget" only of those whom the player carried too far and who haven't paid, whether they stormed off or are still aboard. If some were carried too far and all of them paid, it says so, and not in red. It counts trips, so it can name the same rider twice.
- The report says how many of the player's passes with boarders were paid, unless there were none. A ▲ whose cell on the chart's time axis is taken goes in the nearest free one, if there is one.
- In a bunch, the chart's names needn't be in their order on the road.
- The four matatus have four different colors, with 16 as with 256. Of their bodies, names and lines, only Mambo Poa's are yellow.
- The shift stands still while the window is smaller than 80 by 24. Nothing is saved between runs.
