# Notes

## Open questions for the owner
None.

## Rules that must always hold
1. More load never gives me more runtime, however small the step.
2. A room that's further from 25 °C, hotter or colder, never gives me more runtime.
3. My table is refused unless its loads strictly increase and its runtimes never increase, and I'm told the first bad row.
4. A load inside my table is answered from the two rows that bracket it.
5. My derated runtime is never above the nameplate runtime.
6. I never get a nameplate figure, for a steady load or a plan, unmarked or in a program whose policy bans it. A ban on `nameplate_runtime` covers both.
7. Shedding load is never said to cost me runtime, and what it's said to buy is the slope of the runtime that I was given.
8. Between two rows, I'm never promised more than the straight line between their runtimes, apart from rounding.
9. Each gain comes with the load down to which it holds, which is the next lighter row's. Shedding that far buys me at least what I was told, apart from rounding.
10. A load that I'm told I can keep really lasts the target when I ask about that plan, with rounding counted, and no heavier load that's allowed does. It still lasts if I round it down, as far as the table's lightest load.
11. More load in any stage, a room further from 25 °C or older cells never make a plan last longer, in either mode, however small the step.
12. A plan lasts no less than its first load would alone, and no longer than its final load would, in the same mode and apart from rounding.
13. A plan is derated unless I ask for nameplate mode, and its answer is marked with its mode. What load I can keep is always derated.
14. When no load lasts my target, I'm given no load, and can't mistake that for success.
15. A plan's derated minutes are never above its nameplate minutes, with rounding counted.
16. With no timed stages, a plan's nameplate minutes are exactly the nameplate runtime at its load.
17. A plan is refused for the same reasons in both modes, in the same order and the same words.
18. A plan never rests on a runtime that the function I passed doesn't give. The library's own two functions are never refused for this.

## Other rules
- A table of one row is accepted, and answers only that row's load.
- A row with several faults is refused for the first of these: an invalid load, an invalid runtime, a load that doesn't rise, a runtime that rises, and a slope that's too steep.
- Conditions with several faults are refused for the load first, then the temperature, and then the age.
- The temperature and age deratings each stop at 100%, so the runtime is 0 below about -58.3 °C, above about 108.3 °C, and after about 333 months.
- A plan is checked whole, even the stages that the string never reaches, and is refused for its first bad stage, then the temperature, then the age, and then the target.
- A stage with several faults is refused for the first of these: a load outside the table, an invalid length, and a load above the previous stage's.
