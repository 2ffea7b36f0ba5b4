# Notes

## Open questions
- SPEC.md doesn't say when a group "can't be joined up". Here a region may pass through any free
  space, except that of a group with which it shares no item, since the crossing would look like an
  overlap. It also stays inside the groups that contain it. Where that leaves no route, it's split.
- A group with no items has nothing to be drawn around, and would count as contained in every other
  group. It's refused, as a likely slip. Should it be an empty outline instead?

## Rules that must always hold
1. Every item appears exactly once, by name.
2. An item is inside the outlines of all the groups that it belongs to, and of no others.
3. A group that's wholly contained in another is drawn within it.
4. Groups that share no item never overlap.
5. Every patch of a group carries the group's name.
6. Nothing is hidden: no outline runs along another or through a name, and no name covers another.
