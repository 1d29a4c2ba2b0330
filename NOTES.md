# Notes

## Open questions
- Does a command that's a setter of many values count once toward rule 8's 1,000? Commands can't be
  compared, so it's taken to count once for each value that lists it. 1,000 presets that are each a
  setter of all 200 settings are then a larger target, which needs more time and memory.

## Rules that must always hold
1. Once I've sent the commands that I was given, every setting that my action uses has the value
   that I want.
2. Nothing is sent if the target is known to have what my action uses, even if I changed a setting
   and restored it in between.
3. A restore brings back exactly what I wanted at the matching save, however deep the nesting.
4. After interference or a failed command, the affected settings aren't trusted until they're set
   again.
5. I get the cheapest plan that my action's setters and the resets allow, with a reset if that's
   cheaper, unless the search was cut short. If any plan keeps rule 7's values, only those count.
6. However hard the search, my plan works, and I'm refused only if no plan exists. A refusal changes
   nothing.
7. I never lose a value that can't be set again, on a setting that my action doesn't use, if some
   plan would have kept all such values.
8. With up to 200 settings and 1,000 setters and resets on offer, an action or a refusal takes under
   a second and 100 MB. The same calls always give the same plans.
9. If each wanted value has a setter that touches nothing else, my plan costs no more than those
   alone, or than those after any one reset that sparing allows.

## Other rules
- If two defaults are for one setting, the later one counts.
- A setting that's listed twice in an action counts once.
- Values are compared with `==`, so nothing is sent to change 0.0 to -0.0.
- A wanted value that doesn't equal itself, such as NaN, is refused as unreachable.
- A known value that doesn't equal itself is spared by a plan that leaves its setting alone.
- A command that's both a reset and one of an action's setters counts as a setter in a tie.
