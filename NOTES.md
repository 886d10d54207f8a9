# Notes

## Rules that must always hold
1. Nobody jumps the queue: riders at a stop board in the order they arrived.
2. Riders board the first bus that stopped there and has room, and no other.
3. No bus carries more riders than it has seats.
4. A fare is earned exactly once, when its rider is let off at the stop they asked for.
5. No rider vanishes, and none is put off at the wrong stop unless the bus has carried them past their own.
6. Nothing on the road drives through anything else.
7. No bus moves while someone is in its doorway.
8. A boarding earns a bonus at most once, only for the bus boarded, and only as that bus leaves that bay well spaced, with no complaint. No bonus is ever taken back.
9. Bonuses never change a fare, or who boards which bus.
10. The player's bus moves backward only after B, and by 10 m at most for one press. Rivals and other traffic never back up.
11. Without B, the same seed and keys give the same driving, riders, fares and bonuses as before there was a B, until the player's door first opens at slow or fast with someone ringing. This gives way to rule 12, and to nothing else.
12. Once the player's door opens with someone ringing, the bus doesn't move until the player next presses → or D.
13. The conductor says that riders are waiting, that a rival gets the queue, or that something is in the way, only when it's so. "Simba is taking our riders!" is about the gap to a rival with room, and may be said when nobody is waiting.

## Other rules
- Everyone gets off before anyone gets on, one at a time. Boarding takes 1.2 s, paying 0.4 s and storming off 2 s.
- Riders ring from when the bus leaves the stop before theirs, and fall quiet if it backs into that bay again. They've been carried too far once its nose leaves their stop's bay with them aboard, even if it then backs in.
- When the player's bus becomes stopped at a stop with anyone ringing, the pace drops to halt in that tick, even for a lone rider who gets off at once. After that the keys work as ever, so → can leave early. With nobody ringing, the pace is left alone.
- A rider who was carried too far gets off at the next stop that the bus makes, and pays only if that's their own. Then they have no grudge, though the report still counts them under Too far.
- The report says "won't forget" only of those whom the player carried too far and who haven't paid, whether they stormed off or are still aboard. If some were carried too far and all of them paid, it says so, and not in red. It counts trips, so it can name the same rider twice.
- A rider who stormed off turns up 40 s later at the stop they wanted, marked with a ! if it was the player's doing. They board by the usual rules, but take 2.5 s to scold the bus that wronged them.
- The first bus at a stop is the first in time, and not the one in front. A bus that moves at all, even within the bay, loses its turn. Buses that stop in the same tick take their turns in the order Mambo Poa, Simba, Moxie, Baraka.
- Riders never give up waiting, and travel one to three stops. Those still aboard when the shift ends pay nothing.
- Each rider aboard takes about 1.4 km/h off a bus's top speed of 80.
- There are no crashes. Every vehicle brakes for what's in front, and a lane change waits until there's room for everyone to slow down by their brakes alone.
- B works only at halt, standing still in the kerb lane, with the nose past a bay's last spot by 10 m or less. The conductor says to press it just then. A press at any other time is forgotten.
- The bus backs at 2 m a second until the first tick when its nose is in the bay. As at any stop, the door opens in the first tick that it stands still, which is the next.
- While it backs, Space, ← or A halts it at once, and → or D sends it forward from rest, at slow. The lane keys do nothing, and starting to back cancels a lane change that was waiting.
- While it backs, the conductor calls "Rudi, rudi!", the speed reads 7 km/h, the pace reads [back] in place of [halt], and there's no ◆.
- A backing bus waits whenever its next step would hit a vehicle, or make one brake harder than it can, and carries on by itself once there's room. It may lose the queue meanwhile. Just while it's kept from its next step, the conductor says "Ngoja! Something's behind us. Wait, or press → to go on."
- Rivals stop to let someone off, or for a queue that's more than the buses stopped there can take, counting the seats that are about to be freed. They wait their turn for the rest of it. One that's kept from the kerb for 25 s gives up on that stop, whoever caused the jam, and parking in a bay to cause that is fair play. They take no notice of the marshals.
- A pass is one trip through a bay, however often the bus stops in it. Backing in begins a new one, and doing that to give a rider with a grudge a pass of their own is fair play. The marshal judges it once, in the tick when the bus's nose leaves the bay, in either lane, after every bus has moved. One that's unfinished when the shift ends, early or not, earns nothing and isn't counted.
- A bus is well spaced if the nearest matatus ahead and behind are each at least 160 m away, nose to nose round the loop. Other traffic doesn't count. Any of the four then gets KSh 20 for each rider who boarded it on that pass, unless one of them has a grudge against that bus, and complains.
- A bonus isn't a fare. It's kept even if its riders are carried too far, or are still aboard at the end. The top bar, and the report's headline, places, ties and bars, go by the total of fares and bonuses.
- Each of the player's gaps is marked while it's under 160 m. From the first boarding of a pass, the player sees what the marshal would pay now, once any verdict has had its three seconds.
- For three seconds of play after a pass with boarders, the player sees the amount, or who complained first, or else which matatu was too close. If both were, it's the nearer, and on a tie the one ahead. A newer verdict replaces it. It never hides the bell or the conductor's call.
- The conductor suggests waiting for the marshal just when the player stands at a stop and only the gap ahead is costing the bonus, even if the bus is full. His calls about the doorway and about keeping the door open come first.
- He says that a rival "stopped first, and gets the queue" only while someone is waiting at that stop. Otherwise he says what he would if no rival had stopped there first.
- The report says how many of the player's passes with boarders were paid, unless there were none, and marks each paid one on the chart's time axis. A mark whose cell is taken goes in the nearest free one, if there is one.
- In a bunch, the chart's names needn't be in their order on the road.
- Everything about the marshals can be read at 80 by 24, and without color.
- The four matatus have four different colors, with 16 as with 256. Of their bodies, names and lines, only Mambo Poa's are yellow.
- The shift stands still while the window is smaller than 80 by 24. Nothing is saved between runs.
