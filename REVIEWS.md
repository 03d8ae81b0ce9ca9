# Reviews

## 2027-01-07, at 28ffc1a
**No bug found.** Everything was tried from a site's own program, which isn't committed.

### What I tried
- 30,000 tables and plans of real sizes, each asked all five questions and compared with README.md's rules in exact fractions. They had level rows, rows of 0 minutes, single rows, loads on a row, spent strings and many ties. Every answer agreed, apart from the exact ties in point 3 below.
- About 10,000 plans with figures from the smallest float to the largest. A slightly harsher plan never lasted longer, derated was never above nameplate, and nothing panicked or came out infinite.
- Empty, reversed and repeated rows, NaNs, infinities, several faults at once, the ticket's cases and README.md's examples.
- A table of a million rows with a plan of a million stages. Each plan question took about half a second, counting the time to read the input.
- A ban on nameplate mode, in a program, a second program, a Python library and a web page. It held. So did it against a closure, a stored function, a constant, a default and the package's private modules, and no answer or table could be forged, by hand or from JSON.
- README.md's advice on `must not panic` and `must only panic explicitly`, in a site's release. It's right.

### For the owner to decide
README.md names each of these gaps, so none is a bug, but each could hurt a user. The table is 500 W for 60 minutes, 1000 W for 24 and 2000 W for 8, at 25 °C and 0 months, unless another is given.

1. **Rows that are far apart can use up the whole end-of-life margin.** With only 100 W for 600 minutes and 2000 W for 8, the *derated* answer at 1000 W is 31.3 minutes. A power law through those rows gives a *new* string 21.7. Nothing in the answer warns of it, and README.md's example shows only a case where the margin holds. Should rows more than four times the load apart, which is as far as the tests go, be refused or flagged?
2. **`plan_runtime_like` ignores the minutes of a function that you pass it.** A site that adds 25% to every load might pass its own function that does so. With no timed stages and 1600 W, that function gives 6.4 minutes, but the plan says 9.6, marked as derated, with no warning. Should a function whose answer isn't the library's own for that load be refused?
3. **A tie on paper can fall on either side, even with round figures.** In nameplate mode, 1000 W for 8 minutes, 500 W for 40 and then 500 W runs out in stage 2 on paper. The library says stage 3, with a share of 10^-16, and the right 48 minutes. At 20 °C and 24 months, 500 W lasts 41.87136 minutes on paper, but that target gets `:falls_short`. Is that acceptable when a commissioning test is compared with a plan?
4. **A ban covers only the programs that its block does.** With the ban under `limits src/other.stet`, src/main.stet built and printed a nameplate plan. Under a plain `limits`, it covered every program. Is README.md's warning enough?
