# autonomy
This Stet package says how long a string of battery cells will carry a load. It's for people who size battery backup, since a new battery's nameplate overstates that time once the cells have aged, or run hot or cold.

You give it the maker's runtime table at 25 °C, the load, the room's temperature and the cells' age. It returns the minutes of runtime, derated for end of life, temperature and age. It can also say what shedding load would buy, and plan an outage whose load is shed in stages.

## Getting a runtime
In your project, run `stet add DIR facilities/autonomy`, where DIR is this folder. It needs no grants. Put this in src/main.stet, and run it with `stet run`:

```stet
import facilities/autonomy { Conditions, Datasheet, Row }

fn main() {
  sheet = Datasheet.new([
    Row { watts: 500, minutes: 60 },
    Row { watts: 1000, minutes: 24 },
    Row { watts: 2000, minutes: 8 },
  ])

  answer = autonomy.runtime(sheet, Conditions { watts: 750, celsius: 30, age_months: 24 })
  Console.print("{answer.minutes.to_fixed(1)} minutes")
  if answer.minutes_per_watt_shed is some(gain)
      and answer.gain_holds_down_to_watts is some(limit) {
    Console.print("each watt shed buys {gain.to_fixed(3)} minutes, down to {limit} W")
  }
}
```
```text
25.1 minutes
each watt shed buys 0.045 minutes, down to 500 W
```

demo/main.stet also shows how to handle a refusal. To build it here, run `stet build demo/main.stet -o tmp/demo`.

### How it's worked out
The library takes the two rows that bracket the load, reads the energy that the string delivers (watts times minutes) along a straight line between them, and divides it by the load. On a row, that's exactly the row's runtime. It then multiplies that by three shares, none of which goes below 0. End of life leaves 80%. The temperature leaves 100%, less 1.2% for each °C above or below 25. The age leaves 100%, less 0.3% for each month.

**These are general planning figures for lead-acid cells, and not your maker's.**
- End of life takes 20% of the minutes, which is usually less cautious than adding 25% to the load, as some sites do. At 1600 W the example's table gives 9.6 minutes, where that way gives 8.
- Age and end of life both count, so an old string is derated for wear twice.
- An extreme room or a very old string is answered at the same rates, though real cells may have failed by then. A string that's rated for 60 minutes gets 22 at 70 °C.

**Pass in every row that the maker gives.** A runtime between rows is an estimate, and can be a little above the maker's own figure, or more where the rows are far apart. Without its middle row, the example's table gives a new string 25.3 minutes at 1000 W (20.3 derated), where that row says 24.

Rows that are more than four times the load apart can use up the whole end-of-life margin. With only 100 W for 600 minutes and 2000 W for 8, the derated runtime at 1000 W is 31.3 minutes, where a new string whose runtime falls as a power of its load would give 21.7.

### What shedding load buys
`minutes_per_watt_shed` is the *gain*: the slope of the runtime toward lighter loads, derated as the runtime is. It grows as load is shed, as far as the next lighter row, whose load is `gain_holds_down_to_watts`. On a row, it comes from that row and the next lighter one. At the table's lightest load, both figures are none.

Shedding as far as that load buys **at least** the gain times the watts shed, apart from rounding. Past it, a watt may buy much less, or nothing where the table is level, so ask again at the lighter load.

## Shedding load in stages
A plan has zero or more timed stages, and then a final load that runs until the string is spent. Stages count from 1, and the final load is the last. An `Outage` holds the timed stages, with one temperature and one age for the whole plan.

```stet
import facilities/autonomy { Datasheet, Outage, Row, Stage }

fn main() {
  sheet = Datasheet.new([
    Row { watts: 500, minutes: 60 },
    Row { watts: 1000, minutes: 24 },
    Row { watts: 2000, minutes: 8 },
  ])

  stages = [Stage { watts: 2000, minutes: 2 }, Stage { watts: 1000, minutes: 6 }]
  outage = Outage { stages, celsius: 25, age_months: 0 }

  // How long does my plan last, if it ends with 500 W?
  plan = autonomy.plan_runtime(sheet, outage, final_watts: 500)
  Console.print("{plan.minutes.to_fixed(1)} minutes, running out in stage {plan.runs_out_in_stage}")
  Console.print("the stages use {plan.shares.map(share => share.round_to(4))} of the string")

  // What load can I keep, to last 20 minutes from the start of the outage?
  match autonomy.load_to_keep(sheet, outage, target_minutes: 20) {
    :keep(watts, _) => {
      // Round down, but not below the table's lightest load.
      Console.print("keep {max(watts.floor(), sheet.lightest_watts())} W")
    }
    :falls_short(best) => Console.print("no load lasts: {best.minutes.to_fixed(1)} minutes at best")
  }
}
```
```text
26.0 minutes, running out in stage 3
the stages use [0.3125, 0.3125, 0.375] of the string
keep 692 W
```

### How long a plan lasts
The string starts full, and each timed stage uses a share of it: its length divided by the derated runtime at its load. The string runs out in the first stage where the share that's left, times that runtime, is no more than the stage's length, or else in the final stage. That stage lasts that long and uses all that's left, and later ones use nothing. A plan's answer has no gain.

**Adding up shares is an estimate,** which ignores the charge that cells recover under a lighter load. It can also overstate what a part-spent string gives a heavier load, so a plan may only step down or stay level.

Nothing is rounded before it's compared. So a stage or a target that ends just as the string does on paper may fall on either side.

### What load you can keep
`:keep` holds the heaviest final load with which the plan lasts at least the target, and that plan's answer. It's for sizing, so it's always derated. The load is inside the table, and no heavier than the last timed stage's. If the string runs out in a timed stage but after the target, you get the last timed stage's load, and `runs_out_in_stage` shows that it's never reached.

**That load has nothing to spare,** and no margin is taken off it. Round it down and never up, but stop at the table's lightest load, since a lighter one is refused. If that's 37.5 W, then 37.87 W rounds to 37.5 W. If even the table's lightest load falls short, you get `:falls_short`, with no load, and the plan's answer at that lightest load.

## Nameplate mode
**Nameplate mode is for comparing results with a datasheet, and not for sizing a string.** It skips only the end-of-life derating, so the temperature and the age still count. Every answer has a `mode`, which is `:derated` or `:nameplate`.

For a steady load, call `nameplate_runtime` in place of `runtime`. For a plan, pass that function to `plan_runtime_like`, and each stage then uses the nameplate runtime at its load. Add these lines to the end of the last example's `main`:

```stet
rated = autonomy.plan_runtime_like(autonomy.nameplate_runtime, sheet, outage, final_watts: 500)
Console.print("{rated.minutes.to_fixed(1)} minutes, {rated.mode}")
```
```text
38.0 minutes, nameplate
```

Dividing a derated plan's minutes by 0.8 isn't the same, and would give 32.5 here.

### Passing another function
The function that you pass chooses the mode, so `autonomy.runtime` gives a derated plan. After the plan's own checks, it's asked about every stage's load in order, at the plan's temperature and age, even if the string never gets there. Its first answer sets the mode.

A function of your own has the plan refused at the first stage where it disagrees with the library. If it refuses the load, you get its reason. If its answer has another mode, or minutes that aren't exactly the library's own for that load, the stage's fault is `:runtime_differs`. So **a site's margin goes on the stages' loads,** the final one too, and not in the function. To add 25% to a stage of 1600 W, plan for 2000 W.

### Banning it
To ban nameplate mode, for steady loads and plans alike, put this in your project's package.stet. A program that calls `nameplate_runtime`, or passes it, then won't build:

    limits
      nobody may use facilities/autonomy.nameplate_runtime

The function is marked as an opt-out, so `nobody may use other opt-outs` bans it too. If your project has `limits` blocks for particular programs or pages, put the line in each block, and see that every program has one, since a ban covers only what its block does.

A ban stops the call. It can't stop a program from reading the rows that it passed in, or from dividing an answer by 0.8.

## What's refused
When several reasons are true, you're given the first in the order that NOTES.md lists.
- **A table** is refused if it's empty, or else for its first bad row, as `:bad_row(number, fault)`. Rows count from 1. Loads have to be above 0 and strictly increase, and runtimes have to be 0 or more and never increase. Both have to be finite, as does the gain between two rows, which is largest at the lighter one.
- **A steady load** is refused if it's outside the table, whether too light or too heavy, since any answer would be a guess. So is a temperature below absolute zero, a negative age, a NaN or an infinity.
- **A plan** is refused for its first bad stage, as `:bad_stage(number, fault)`, even if the string never reaches it. The fault is `:load_outside_table(lightest, heaviest)`, `:invalid_length` if the length isn't a finite number above 0, or `:load_rising` if the load is above the previous stage's. Its temperature and age are checked as a steady load's are. Both modes give the same refusals, in the same words.
- **A target** for `load_to_keep` is refused unless it's a finite number above 0.

## Panic rules and other languages
If your program says `must only panic explicitly`, its release works with every call. If it says `must not panic`, it works with `runtime` and `nameplate_runtime`, so long as you write `claim never panics` in the function that calls them. That rule doesn't work with the three functions for plans.

If you build a library for another language, your `export fn` can take `Row`s and fail with a `TableError`, a `ConditionsError` or a `PlanError`. It can't take or return a `Datasheet` or an answer itself, so copy out the figures that you need.

## What's proved
The proofs are about the library's arithmetic, with floating-point rounding counted. They don't show that real cells follow this curve between rows, or lose runtime at these rates. They also take the library's formulas for the reading between two rows and for its gain as given. Each rule holds in both modes, which for a plan means `plan_runtime`, and `plan_runtime_like` with `nameplate_runtime`. The load to keep is always derated.

### For every input
**The library refuses exactly what this page says,** and its own reasons are true. A bad row or stage is the first one, and a load outside the table comes with the table's real range. A plan is refused for the first of its faults. No call panics, unless you pass in a function of your own that does.

**A steady load's runtime never rises** as the load grows, the room moves away from 25 °C in either direction, or the cells age. The derated runtime is never negative, and never above the nameplate runtime.

**A runtime follows the table.** It's read from the two rows that bracket the load, derated at exactly the rates above, and marked with the mode that you asked for. At 25 °C and 0 months, nameplate mode gives each row's own runtime, and stays level between two rows that have the same one. It's never above that of a row with the same load or a lighter one, and when derated it's never above 80% of that. Between two rows it's never above the straight line between their runtimes, apart from rounding.

**The gain is finite and never negative.** It comes from the same two rows as the runtime, and is derated at the same rates. It always comes with the next lighter row's load, and both are missing only at the lightest load.

**A plan follows the steps above,** worked out in floats, for its minutes, its shares and the stage where it runs out. It's marked with the mode that you asked for. With no timed stages, it lasts exactly the runtime at its load.

**A plan never rests on a runtime that your function doesn't give.** Whatever you pass to `plan_runtime_like`, you get an answer only if it gives every stage the library's own runtime, in the answer's mode. Otherwise you get the refusal described above, which never happens with `runtime` or `nameplate_runtime`.

**A load that you're told to keep is allowed, and lasts the target.** You're told `:falls_short` only if the table's lightest load does fall short. Either way, you get the answer that `plan_runtime` gives for that load.

### For plans of a realistic size
These are proved for tables with no runtime above 10^50 minutes, and stages no shorter than 10^-50 minutes:
- More load in any stage, a room further from 25 °C or older cells never make a plan last longer, however small the step.
- A plan's derated minutes are never above its nameplate minutes.
- Every load from the table's lightest up to the one you're told to keep is allowed and lasts the target, and no heavier load that's allowed does. If you're told `:falls_short`, no allowed load lasts it.

A plan also lasts no less than its first load would alone, and no longer than its final load would, give or take one part in 10^14 for each timed stage. That's proved for runtimes up to 10^20 minutes, and up to a billion stages of at least 10^-20 minutes each.

### What the compiler checks
Only `runtime`, `nameplate_runtime` and the three functions for plans give out a runtime or a slope that's read between a table's rows. So a new public function that called that code to get around a ban wouldn't build (test/routes.sh tries it). That doesn't cover code inside this package that works a figure out afresh from `sheet.rows`, or makes up a nameplate answer to hand to `plan_runtime_like`.

## What's only tested
**The curve.** The code and its claims use a rearranged formula, so tests compare it and its slope with the words on this page. They check that a derated runtime doesn't outlast a new string whose runtime falls as a power of its load, for powers from 1 to 1.5 and rows up to four times the load apart.

**The gain's promise.** That shedding buys at least what the gain promised is tested on rows from the smallest float to the largest, to one part in 10^12, plus 2 × 10^-14 minutes.

**Plans.** Beyond the sizes that they're proved for, the rules are tested from the smallest float to the largest. Tests also check that a plan's shares are each from 0 to 1, and add up to 1 apart from rounding. For 10,000 stages, a plan in both modes and its load to keep have to take under half a second together, and take a few milliseconds.

**Refusals.** Tests check the wording of each, and which reason is given when a row or a steady load has several faults. They check that a row is refused as `:too_steep` only if its gain really is too large for a float, which no table of real sizes comes near.

**Use from a site.** The scripts in test/ build real sites, and check these things:
- A ban stops nameplate mode and lets derated answers build. The package's private parts offer no way around it, and a caller can't make or change an answer.
- A site can release with `must not panic`, for a steady load, as described above.
- A site can add a package of yours that calls any of these functions, with nothing left unproved.
- A site's Python library can pass on rows and refusals, with or without a ban.
- Each example on this page prints what it shows, and the way that it rounds a kept load gives one that's allowed and lasts the target.
