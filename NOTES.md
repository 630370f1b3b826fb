# Notes

## Open questions
SPEC.md is silent on these. Each says what the program does until the owner decides.

1. **Which gates are read?** The dam's outlet and spillway are, and the books follow those two.
   Readings at the districts' own gates are recorded and shown beside what was ordered, but move no
   water between owners. So a district that takes more than it ordered is seen, and isn't charged.
2. **Where does evaporation come from?** Nobody enters it. It's whatever the level, the inflow and
   the dam's gates leave unexplained, and owners bear it in proportion to the water that they hold.
   If the level is higher than they explain, the gain is divided like inflow.
3. **Who gets the inflow?** Every district, in proportion to its allotted space, even if that's full.
4. **What if evaporation eats into water that's been ordered?** The order stands, but the schedule
   releases only what the district still has, earliest day first. Later inflow restores the rest.
5. **What if the outlet doesn't pass what was scheduled?** If it passed less, each district pays the
   same fraction of what was scheduled for it, and the rest isn't sent later. If it passed more, all
   owners bear the surplus, like evaporation.

## Rules that must always hold
1. The owners' shares add up exactly to the stored volume, and no share is below zero.
2. Overflow takes none of my water that fits in my space while anyone still holds more than theirs.
3. My order is refused if I can't cover both the water and its losses along the way, counting what
   I've already ordered. If I can, and there's time to get it to me, it's accepted.
4. What's released for my order is enough to reach my gate in full, on the day that I asked for.
5. I'm never charged for more than was scheduled for me, and the schedule never gives my water to
   another district.
6. No other district can see my share or my orders, or order or cancel in my name.
