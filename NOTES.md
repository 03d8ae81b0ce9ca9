# Notes

## Rules that must always hold
1. More load, a room that's further from 25 °C (hotter or colder) or older cells never give me more runtime, however small the step. That holds for a steady load and for any stage of a plan, in either mode.
2. My table is refused unless its loads strictly increase and its runtimes never increase, and I'm told the first bad row.
3. A load inside my table is answered from the two rows that bracket it, and I'm never promised more than the straight line between their runtimes, apart from rounding.
4. My derated runtime is never above the nameplate runtime, for a steady load or a plan, with rounding counted.
5. A runtime is derated unless I ask for nameplate mode, and every answer is marked with its mode. What load I can keep is always derated. I never get a nameplate figure in a program whose policy bans `nameplate_runtime`, whether for a steady load or a plan.
6. Shedding load is never said to cost me runtime, and what it's said to buy is the slope of the runtime that I was given. Each gain comes with the next lighter row's load, and shedding that far buys me at least what I was told, apart from rounding.
7. A load that I'm told I can keep really lasts the target when I ask about that plan, with rounding counted, and no heavier load that's allowed does. It still lasts if I round it down, as far as the table's lightest load.
8. When no load lasts my target, I'm given no load, and can't mistake that for success.
9. A plan lasts no less than its first load would alone, and no longer than its final load would, in the same mode and apart from rounding. With no timed stages, it lasts exactly the runtime at its load.
10. A plan never rests on a runtime that the function I passed doesn't give. The library's own two functions are never refused for this.

## Other rules
- A table of one row is accepted, and answers only that row's load.
- A row with several faults is refused for the first of these: an invalid load, an invalid runtime, a load that doesn't rise, a runtime that rises, and a slope that's too steep.
- Conditions with several faults are refused for the load first, then the temperature, and then the age.
- The runtime is 0 below about -58.3 °C, above about 108.3 °C, and after about 333 months.
- In either mode, a plan with several faults is refused for its first bad stage, then the temperature, then the age, and then the target.
- A stage with several faults is refused for the first of these: a load outside the table, an invalid length, and a load above the previous stage's.
