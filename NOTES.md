# Notes

## Open questions
SPEC.md is a short brief. These are the readings that the program follows.

- **Which bus?** None is named. A chain is taken to be polled: one update sends each device's
  message in turn, and the engineer gives the bit rate, the framing and the pause between messages.
  That suits RS-485 and CAN. A bus that carries all its devices in one frame, as EtherCAT does, can
  only be approximated.
- **What does a broken link silence?** Every device beyond it, and no other. A chain is fed from one
  end and is never a ring. A short circuit, or a lost terminator, could take down more than that.
- **How much slack does a joint need?** None is added. A length is the distance along the skeleton,
  so add service loops before cutting a cable.

## Rules that must always hold
1. Moving devices around never loses one, doubles one or changes one.
2. A cable is as long as its way along the limbs, and goes through just the joints on that way.
3. A joint's count has every wire that passes through it, and a cable that doubles back counts twice.
4. Each link carries the total current of everything beyond it, and that is just what its failure
   silences.
5. A chain's update rate is never shown as faster than its cable can deliver.
6. Devices that must update together are flagged whenever they're on different chains.
7. What I save is what I saw, and a save never destroys work without asking.
