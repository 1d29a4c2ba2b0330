# Notes

## Open questions
None.

## Rules that must always hold
1. Once I've sent the commands that I was given, every setting that my action uses has the value
   that I want. The same holds when a delivery succeeds, however many tries that took.
2. Nothing is sent if the target is known to have what my action uses, even if I changed a setting
   and restored it in between.
3. A restore brings back exactly what I wanted at the matching save, however deep the nesting.
4. After interference or a failed command, the affected settings aren't trusted until they're set
   again.
5. I get the cheapest plan that my action's usable setters, the usable resets and the direct setters
   of their needs allow, unless the search was cut short. The cost of meeting needs counts. If any
   plan keeps rule 7's values, only those count.
6. However hard the search, my plan works, and I'm refused only if no plan exists. A refusal changes
   nothing.
7. I never lose a value that can't be set again, on a setting that my action doesn't use, if some
   plan would have kept all such values. Only a usable command can set a value again.
8. With up to 200 settings and 1,000 commands on offer, an action or a refusal takes under a second
   and 100 MB. The direct setters of needs count, and a command counts once for each listing. The
   same calls always give the same plans.
9. If each wanted value has a direct setter, my plan costs no more than those alone, or than those
   after any one reset that needs nothing and that sparing allows.
10. I'm never given a command unless everything that it needs is known to hold at that point in the
    plan, even in a retry, nor one that needs a value with no direct setter.
11. After a command that may have run without its needs, no setting is trusted until it's set again.
12. A plan never sends a direct setter for a value that's known to hold at that point.
13. The search is never cut short on a target with up to 6 settings and 30 commands on offer, with
    or without needs, or on a banked target (see README.md) with up to 200 settings.
14. No command is retried more often than I allow.
15. A program that imports the package can be released, whatever its device's types. README.md says
    for which types it can also prove claims of its own.
16. An action's time doesn't grow with known settings that it doesn't use, and that no command on
    offer touches or needs.
17. On a target with one bank setting, and writes whose only side effects are clobbers (README.md has
    the full terms), my plan selects no bank twice if some plan has each bank's writes in one run.

## Other rules
- If two defaults are for one setting, the later one counts.
- A setting that's listed twice in an action counts once.
- Values are compared with `==`, so nothing is sent to change 0.0 to -0.0.
- A wanted value that doesn't equal itself, such as NaN, is refused as unreachable.
- A known value that doesn't equal itself is spared by a plan that leaves its setting alone.
- A command that's both a reset and one of an action's setters, or a direct setter of a need, counts
  as a setter in a tie.
- A need that a later one overrides is ignored, so it doesn't have to have a direct setter.
- A needed value that doesn't equal itself never holds, so its command isn't usable.
- A command that comes twice in a plan gets its retries each time.
