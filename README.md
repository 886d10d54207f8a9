# The Gap Between Matatus

Drive a Nairobi minibus round its loop for a five-minute shift, against three others. The bus in front finds the crowds but loses time boarding them, while the ones behind run fast and empty, so they bunch. Overtake, or hang back and let the queues grow. The shift ends with everyone's fares and a chart of the bunching.

    stet build
    tmp/main             # a random shift
    tmp/main --seed 7    # shift 7, which always begins the same way

It needs a terminal of at least 80 by 24, and looks best with 256 colors.

| Key | What it does |
|-|-|
| → or D | Faster: halt, slow, fast. Pulling away shuts the door. |
| ← or A | Slower |
| Space | Brake to a halt. The ◆ on the road is where you'd stop. |
| ↑ or W | The kerb lane, for stops |
| ↓ or S | The outer lane, to overtake |
| P, Q or Esc | Pause. From there you can finish the shift early, or quit. |

Stop in the kerb lane with your nose in a yellow bay, and the door opens until you drive off. Riders board the first bus that stopped there with room, and there are 14 seats. They ring for their stop and pay when they're let off there: 20 shillings, and 10 more for each stop. One who is carried too far storms off at the next stop you make without paying, and remembers you.

## What's proved
For the books that are kept of the riders (src/riders.stet):
- Riders at a stop board in the order they arrived, and only onto the first bus that stopped there and has room. That bus is never refused a waiting rider.
- No bus carries more riders than it has seats.
- A bus earns a rider's fare when it lets them off at the stop they asked for, and in no other way. No fare is earned twice or taken back.
- No rider vanishes, and none is let off at the wrong stop unless the bus has passed their own.

On the road (src/road.stet), no two vehicles are ever in the same place.

## What's only tested
Those books are told when a bus stops, leaves or passes a stop, and when to let the next rider through the door. That they're told the truth is only tested, by a watcher who follows whole shifts and keeps books of its own (src/rules.tests). It also checks that no bus moves with someone in its doorway.

The size of a fare, the braking, the rivals' driving, the bunching, the grudges, the keys, the screens and the chart are only tested too. Indexes and arithmetic that the compiler can't prove safe are checked at run time.
