# Notes
README.md defines the terms that these rules use.

## Rules that must always hold
1. However hard the search, I'm refused only if no plan exists, and a refusal changes nothing. Once
   I've sent my plan, or `send` has delivered it in any number of tries, every setting that my
   action uses has the value that I want.
2. Nothing is sent if the target is known to have what my action uses, even if I changed a setting
   and restored it in between. Nor does a plan ever send a direct setter for a value that's known to
   hold at that point.
3. A restore brings back exactly what I wanted at the matching save, however deep the nesting.
4. After interference or a failed command, the affected settings aren't trusted until they're set
   again. A command that may have run without its needs affects every setting.
5. I get the cheapest plan that the commands on offer allow, counting the cost of meeting needs,
   unless the search was cut short. Even then, if each wanted value has a direct setter, my plan
   costs no more than those alone, or than those after any one reset that needs nothing. If any plan
   keeps rule 6's values, mine is only compared with those that do.
6. I never lose a value that can't be set again, on a setting that my action doesn't use, if some
   plan would have kept all such values. Only a usable command can set a value again.
7. I'm never given a command unless everything that it needs is known to hold at that point in the
   plan, even in a retry, nor one that needs a value with no direct setter.
8. No command is retried more often than I allow.
9. The same calls always give the same plans.
10. With up to 200 settings and 1,000 commands on offer, an action or a refusal takes under a second
    and 100 MB in a native build. The direct setters of needs count, and a command counts once for
    each listing.
11. An action's time doesn't grow with known settings that it doesn't use, and that no command on
    offer touches or needs.
12. The search is never cut short on a target with up to 6 settings and 30 commands on offer, with
    or without needs, or on a banked target with up to 200 settings.
13. On a target with one bank setting, and writes whose only side effects are clobbers (README.md
    has the full terms), my plan selects no bank twice if some plan has each bank's writes in one
    run.
14. A program that imports the package can be released, whatever its device's types. README.md says
    for which types it can also prove claims of its own.

## Other rules
- A setting that's listed twice in an action counts once.
- Values are compared with `==`, so nothing is sent to change 0.0 to -0.0.
- A value that doesn't equal itself, such as NaN, never holds. If it's wanted, it's refused as
  unreachable, and a command that needs it isn't usable.
- A known value that doesn't equal itself is spared by a plan that leaves its setting alone.
- A reset that's also one of an action's setters, or a direct setter of a need, counts as a setter
  in a tie.
- A need that a later one overrides doesn't have to have a direct setter.
- A command that comes twice in a plan gets its retries each time.
