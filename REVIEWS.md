# Reviews

## 2027-01-07, at 28ffc1a
**No bug found.** Everything was tried from a site's own program, which isn't committed.

### What I tried
- 30,000 tables and plans of real sizes, each asked all five questions and compared with README.md's rules in exact fractions. They had level rows, rows of 0 minutes, single rows, loads on a row, spent strings and many ties. Every answer agreed, apart from the exact ties in point 3 below.
- About 10,000 plans with figures from the smallest float to the largest. A slightly harsher plan never lasted longer, derated was never above nameplate, and nothing panicked or came out infinite.
- Empty, reversed and repeated rows, NaNs, infinities, several faults at once, the ticket's cases and README.md's examples.
- A table of a million rows with a plan of a million stages. Each plan question took about half a second, counting the time to read the input.
- A ban on nameplate mode, in a program, a second program, a Python library and a web page. It held. So did it against a closure, a stored function, a constant, a default and the package's private modules, and no answer or table could be forged, by hand or from JSON.
- README.md's advice on `must not panic` and `must only panic explicitly`, in a site's release. It's right.

### For the owner to decide
README.md names each of these gaps, so none is a bug, but each could hurt a user. The table is 500 W for 60 minutes, 1000 W for 24 and 2000 W for 8, at 25 °C and 0 months, unless another is given.

1. **Rows that are far apart can use up the whole end-of-life margin.** With only 100 W for 600 minutes and 2000 W for 8, the *derated* answer at 1000 W is 31.3 minutes. A power law through those rows gives a *new* string 21.7. Nothing in the answer warns of it, and README.md's example shows only a case where the margin holds. Should rows more than four times the load apart, which is as far as the tests go, be refused or flagged?
2. **`plan_runtime_like` ignores the minutes of a function that you pass it.** A site that adds 25% to every load might pass its own function that does so. With no timed stages and 1600 W, that function gives 6.4 minutes, but the plan says 9.6, marked as derated, with no warning. Should a function whose answer isn't the library's own for that load be refused?
3. **A tie on paper can fall on either side, even with round figures.** In nameplate mode, 1000 W for 8 minutes, 500 W for 40 and then 500 W runs out in stage 2 on paper. The library says stage 3, with a share of 10^-16, and the right 48 minutes. At 20 °C and 24 months, 500 W lasts 41.87136 minutes on paper, but that target gets `:falls_short`. Is that acceptable when a commissioning test is compared with a plan?
4. **A ban covers only the programs that its block does.** With the ban under `limits src/other.stet`, src/main.stet built and printed a nameplate plan. Under a plain `limits`, it covered every program. Is README.md's warning enough?

## 2027-01-07, a second review, at 8258a2d
**No bug found.** I looked where the review above didn't, from callers that aren't committed. Its four points still stand.

### What I tried
- A package that's built on this one, inside a site. Both bans stopped its nameplate plan, even when it had been granted the function and brought a second copy of this library. Its derated plans built under both.
- A ban in JavaScript, Wasm and C libraries, and under `stet run`. It held. A ban that gives the package's old name, or that overlaps another block, is an error and isn't ignored.
- More ways to change an answer or a table: `..`, `swap`, `take`, editing the rows in place, a method of the site's own, and `Bytes`. None built. Nor did a call of proved.stet's `nameplate_plan`. Changing the rows that I'd passed in left the table as it was.
- 40,000 tables like a maker's, of 2 to 25 rows with rounded and capped figures, each with a plan. Python, JavaScript and Wasm gave exactly the same answers.
- Changing one thing in each of those plans. Splitting a stage in two, changing the units, or going as far to the other side of 25 °C kept the answer. A longer stage never added time. A plan's own minutes, as a target, never got a lighter load than its own.
- 10,000 stages in a development build, a site's tests, JavaScript and Wasm. None was slow. One table that 1,000 tasks shared gave the same answers as it did alone.
- `stet release` and `stet publish` of the package, and `stet prove deps` in a site. Each passed.

### For the owner to decide
These are numbered on from the review above. Only the first could mislead someone about a runtime. The room is at 25 °C and the age is 0.

5. **The gain per watt doesn't say how far it holds.** Take 100 W for 240 minutes, 200 W for 240, 400 W for 90 and 800 W for 30, as from a maker who caps its figures. At 210 W the gain is 1.088 minutes a watt, so shedding 100 W seems to buy 109 minutes. It buys 11.4. README.md says that the promise stops at the next lighter row, but the answer doesn't give that load, and the first example and the demo print "each watt shed buys" with no limit. Should the answer carry the limit?
6. **A package that asks about plans looks broken when a site adds it.** I wrote one whose only function returns `autonomy.plan_runtime(sheet, outage, watts).minutes`. Adding it with `stet add` exits with 3, says "NOT PROVED" and "Its author has to fix that", and gives `unproved` errors at plan.stet:217 and 284. `load_to_keep` and `plan_runtime_like` do the same, and `runtime` doesn't. The site still builds, releases and gets the right answer, so I don't count it as a bug. You accepted a limit for programs that have a rule about panics, but here neither the site nor its package has one, and README.md doesn't mention it. Is that acceptable too?
7. **Rounding a kept load down can take it out of the table.** With 37.5 W for 600 minutes, 70 W for 300 and 120 W for 120, a target of 475 keeps 37.87 W. README.md's example would print "keep 37 W", and a plan with that load is refused. That errs on the safe side. Should the advice stop at the lightest row?
8. **A site's Python library can't pass on a refused table.** An `export fn` that fails with `TableError` doesn't build for Python, as "a type that isn't pub, or that's in a private module". `PlanError` and `ConditionsError` work, and all three build for JavaScript. The site has to catch that one itself. Does that matter to your callers?
