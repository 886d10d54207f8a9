# Notes

## Open questions
- **Does a rider who was carried too far still pay?** The spec earns a fare only at the requested stop. So they get off at the next stop that the bus makes, and pay nothing. If that happens to be their own, a lap later, they pay.
- **Is the "first stopped bus" the first to stop, or the one in front?** It's taken to be the first to stop. A bus's door opens by itself when it stands at a stop, so there's no stopped bus that riders can't board.
- **Should the player be able to cost the rivals fares by parking in a bay?** They can: traffic backs up behind the bus, and a rival that's kept from the kerb carries its riders past. The alternative is for rivals to wait without limit, which can jam the road for good.
- **Is someone who is carried too far twice one complaint or two?** The report counts trips, so it can name the same rider twice. The alternative is to count people.

## Rules that must always hold
1. Nobody jumps the queue: riders at a stop board in the order they arrived.
2. Riders board the first bus that stopped there and has room, and no other.
3. No bus carries more riders than it has seats.
4. A fare is earned exactly once, when its rider is let off at the stop they asked for.
5. No rider vanishes, and none is put off at the wrong stop unless the bus has carried them past their own.
6. Nothing on the road drives through anything else.
7. No bus moves while someone is in its doorway.

## Other rules
- Everyone gets off before anyone gets on, one at a time. Boarding takes 1.2 s, paying 0.4 s and storming off 2 s.
- Riders ring from when the bus leaves the stop before theirs. They've been carried too far once its nose leaves their stop's bay with them aboard.
- A rider who stormed off turns up 40 s later at the stop they wanted, marked with a ! if it was the player's doing. They board by the usual rules, but take 2.5 s to scold the bus that wronged them.
- A bus that moves at all, even within the bay, loses its turn. Buses that stop in the same tick take their turns in the order Mambo Poa, Simba, Moxie, Baraka.
- Riders never give up waiting, and travel one to three stops. Those still aboard when the shift ends pay nothing.
- Each rider aboard takes about 1.4 km/h off a bus's top speed of 80.
- There are no crashes. Every vehicle brakes for what's in front, and a lane change waits until there's room for everyone to slow down by their brakes alone.
- Rivals stop to let someone off, or for a queue that's more than the buses stopped there can take, counting the seats that are about to be freed. They wait their turn for the rest of it. One that's kept from the kerb for 25 s gives up on that stop.
- The shift stands still while the window is smaller than 80 by 24. Nothing is saved between runs.
