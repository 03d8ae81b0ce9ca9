# Notes

## Open questions for the owner
1. **How much should each derating take?** SPEC.md gives no figures, so the library uses planning figures for lead-acid cells. End of life leaves 80% of the runtime, which is the usual replacement point. Each °C away from 25, in either direction, takes 1.2%, and each month of age takes 0.3%. The last two are the programmer's choice and come from no maker's data, so have a battery engineer confirm them before anyone sizes a string.
2. **Should end of life take 20% of the minutes, or 20% of the power?** SPEC.md doesn't say, so it's the minutes. The alternative is to read the table at 1.25 times the load, which is shorter on a table like README.md's: 8 minutes at 1600 W, where the library gives 9.6.
3. **Should age and end of life both count?** SPEC.md lists both, so they're multiplied, and an old string is derated for wear twice. That errs on the short side.
4. **Should nameplate mode skip temperature and age too?** SPEC.md says that it skips the end-of-life derating, so it skips only that. At 25 °C and 0 months it gives the datasheet's own figures.
5. **What should a load outside the table get?** It's refused, whether it's too light or too heavy, since any answer would be a guess.
6. **Should an extreme room or a very old string be refused?** SPEC.md sets no limit, so they're answered at the same rates. A string that's rated for 60 minutes gets 22 at 70 °C, and 13 at 20 years old, though real cells may have failed by then. The alternative is to refuse what's outside the maker's operating range and design life.

## Rules that must always hold
1. More load never gives me more runtime, however small the step.
2. A room that's further from 25 °C, hotter or colder, never gives me more runtime.
3. My table is refused unless its loads strictly increase and its runtimes never increase, and I'm told the first bad row.
4. A load inside my table is answered from the two rows that bracket it.
5. My derated runtime is never above the nameplate runtime.
6. I never get a nameplate figure unmarked, or in a program whose policy bans it.
7. Shedding load is never said to cost me runtime, and what it's said to buy is the slope of the runtime that I was given.
8. Between two rows, I'm never promised more than the straight line between their runtimes, apart from rounding.
9. Shedding load as far as the next lighter row buys me at least what I was told, apart from rounding.

## Other rules
- A table of one row is accepted, and answers only that row's load.
- A row with several faults is refused for the first of these: an invalid load, an invalid runtime, a load that doesn't rise, a runtime that rises, and a slope that's too steep.
- Conditions with several faults are refused for the load first, then the temperature, and then the age.
- The temperature and age deratings each stop at 100%, so the runtime is 0 below about -58.3 °C, above about 108.3 °C, and after about 333 months.
