# Notes

## Open questions
- **Does a rider who was carried too far still pay?** The spec earns a fare only at the requested stop. So they get off at the next stop that the bus makes, and pay nothing. If that happens to be their own, a lap later, they pay.
- **Is the "first stopped bus" the first to stop, or the one in front?** It's taken to be the first to stop. A bus's door opens by itself when it stands at a stop, so there's no stopped bus that riders can't board.

## Rules that must always hold
1. Nobody jumps the queue: riders at a stop board in the order they arrived.
2. Riders board the first bus that stopped there and has room, and no other.
3. No bus carries more riders than it has seats.
4. A fare is earned exactly once, when its rider is let off at the stop they asked for.
5. No rider vanishes, and none is put off at the wrong stop unless the bus has carried them past their own.
6. Nothing on the road drives through anything else.
7. No bus moves while someone is in its doorway.
