# autonomy
A Stet package that says how long a string of battery cells will carry a load. Give it the maker's runtime table at 25 °C, the load, the room's temperature and the cells' age. It returns the minutes of runtime, derated for end of life, temperature and age, and the minutes that each watt of shed load buys back, with the load down to which that holds. For an outage whose load is shed in stages, it says how long the plan lasts, and what load can be kept for the time that you need.

## Using it
In your project, run `stet add DIR facilities/autonomy`, where DIR is this folder. It needs no grants.

```stet
import facilities/autonomy { Conditions, Datasheet, Row }

fn main() {
  sheet = Datasheet.new([
    Row { watts: 500, minutes: 60 },
    Row { watts: 1000, minutes: 24 },
    Row { watts: 2000, minutes: 8 },
  ])

  answer = autonomy.runtime(sheet, Conditions { watts: 750, celsius: 30, age_months: 24 })
  Console.print("{answer.minutes.to_fixed(1)} minutes")  // 25.1 minutes
  if answer.minutes_per_watt_shed is some(gain)
      and answer.gain_holds_down_to_watts is some(limit) {
    // each watt shed buys 0.045 minutes, down to 500 W
    Console.print("each watt shed buys {gain.to_fixed(3)} minutes, down to {limit} W")
  }
}
```

demo/main.stet is a longer example. To build it here, run `stet build demo/main.stet -o tmp/demo`.

| Call | What it does | It refuses |
|-|-|-|
| `Datasheet.new(rows)` | Checks the maker's table | An empty table, or the first bad row, as `:bad_row(number, fault)`. Rows count from 1 |
| `runtime(sheet, conditions)` | Returns `minutes`, `minutes_per_watt_shed`, `gain_holds_down_to_watts` and `mode` | A load outside the table, a temperature below absolute zero, a negative age, a NaN or an infinity |
| `nameplate_runtime(sheet, conditions)` | The same, without the end-of-life derating | The same |
| `plan_runtime(sheet, outage, final_watts)` | Returns a plan's `minutes`, `runs_out_in_stage`, `shares` and `mode` | The first bad stage, as `:bad_stage(number, fault)`, and a temperature or an age as above |
| `plan_runtime_like(nameplate_runtime, sheet, outage, final_watts)` | The same, without the end-of-life derating | The same, and a function of your own whose runtimes aren't the library's |
| `load_to_keep(sheet, outage, target_minutes)` | Returns `:keep(watts, answer)` or `:falls_short(answer)` | What `plan_runtime` does, and a target that isn't a finite number above 0 |

Loads have to strictly increase, and runtimes must never increase. Each load is above 0 and each runtime is 0 or more. Both have to be finite, as does the gain per watt between two rows, which is largest at the lighter one.

A load outside the table is refused, whether it's too light or too heavy, since any answer would be a guess. When several reasons for a refusal are true, you're given the first in the order that NOTES.md lists.

If you build a library for another language, your `export fn` can take `Row`s and fail with a `TableError`, a `ConditionsError` or a `PlanError`. It can't take or return a `Datasheet` or an answer itself, so copy out the figures that you need.

## How a runtime is worked out
Between the two rows that bracket the load, the energy that the string delivers (watts times minutes) is read along a straight line, and divided by the load. On a row, the reading is exactly that row's runtime. The reading is then multiplied by three shares, none of which goes below 0:

| For | Share that's left |
|-|-|
| End of life | 80% |
| Temperature | 100%, less 1.2% for each °C above or below 25 |
| Age | 100%, less 0.3% for each month |

**These are general planning figures for lead-acid cells, and not your maker's.**
- End of life takes 20% of the minutes, which is usually less cautious than adding 25% to the load, as some sites do. At 1600 W the example's table gives 9.6 minutes, where that way gives 8.
- Age and end of life both count, so an old string is derated for wear twice, and nameplate mode skips only end of life.
- An extreme room or a very old string is answered at the same rates, though real cells may have failed by then. A string that's rated for 60 minutes gets 22 at 70 °C.

**Pass in every row that the maker gives.** A runtime between rows is an estimate, and can be a little above the maker's own figure, or more where the rows are far apart. Without its middle row, the example's table gives a new string 25.3 minutes at 1000 W (20.3 derated), where that row says 24. Rows that are more than four times the load apart can use up the whole end-of-life margin. With only 100 W for 600 minutes and 2000 W for 8, the derated runtime at 1000 W is 31.3 minutes, where a new string whose runtime falls as a power of its load would give 21.7.

`minutes_per_watt_shed` is the slope of the runtime at the load, toward lighter loads, and is derated as the runtime is. On a row it comes from that row and the next lighter one, and at the table's lightest load it's none. It grows as load is shed, as far as the next lighter row.

`gain_holds_down_to_watts` is that row's load, and is none when the gain is. Shedding that far buys **at least** the gain times the watts shed, apart from rounding. Past it, a watt may buy much less, or nothing where the table is level, so ask again at the lighter load.

## Shedding load in stages
A plan has zero or more timed stages, and then a final load that runs until the string is spent. Stages count from 1, and the final load is the last. An `Outage` holds the timed stages, with one temperature and one age for the whole plan.

```stet
import facilities/autonomy { Datasheet, Outage, Row, Stage }

fn main() {
  sheet = Datasheet.new([
    Row { watts: 500, minutes: 60 },
    Row { watts: 1000, minutes: 24 },
    Row { watts: 2000, minutes: 8 },
  ])

  outage = Outage {
    stages: [Stage { watts: 2000, minutes: 2 }, Stage { watts: 1000, minutes: 6 }],
    celsius: 25,
    age_months: 0,
  }

  // How long does my plan last, if it ends with 500 W?
  plan = autonomy.plan_runtime(sheet, outage, final_watts: 500)
  Console.print("{plan.minutes.to_fixed(1)} minutes")  // 26.0 minutes
  Console.print("it runs out in stage {plan.runs_out_in_stage}")  // 3
  for share in plan.shares { Console.print(share.to_fixed(4)) }  // 0.3125, 0.3125 and 0.3750

  // What load can I keep, to last 20 minutes from the start of the outage?
  match autonomy.load_to_keep(sheet, outage, target_minutes: 20) {
    :keep(watts, _) => {
      // Round down, but not below the table's lightest load.
      Console.print("keep {max(watts.floor(), sheet.lightest_watts())} W")  // keep 692 W
    }
    :falls_short(best) => Console.print("no load lasts: {best.minutes.to_fixed(1)} minutes at best")
  }
}
```

**How long it lasts.** The string starts full, and a timed stage uses a share of it: its length divided by the derated runtime at its load. The string runs out in the first stage where the share that's left, times that runtime, is no more than the stage's length, or else in the final stage. That stage lasts that long and uses all that's left, and later ones use nothing. A plan is derated unless you ask for nameplate mode, as shown below, and it has no gain per watt.

**Adding up shares is an estimate,** which ignores the charge that cells recover under a lighter load. It can also overstate what a part-spent string gives a heavier load, so a plan may only step down.

**What load you can keep.** `:keep` holds the heaviest final load with which the plan lasts at least the target, and that plan's answer. It's for sizing, so it's always derated. The load is inside the table, and no heavier than the last timed stage's. It has nothing to spare, so round it down and never up, but stop at the table's lightest load, since a lighter one is refused. If that's 37.5 W, then 37.87 W rounds to 37.5 W. If the string runs out in a timed stage but after the target, you get the last timed stage's load, and `runs_out_in_stage` shows that it's never reached. If even the table's lightest load falls short, you get `:falls_short`, with no load, and the plan's answer at that lightest load.

Nothing is rounded before it's compared. So a stage or a target that ends just as the string does on paper may fall on either side.

**Refusals.** Every stage is checked, even one that the string never reaches. Its fault is `:load_outside_table(lightest, heaviest)`, `:invalid_length` if its length isn't a finite number above 0, or `:load_rising` if its load is above the previous stage's. An equal load is fine.

## Nameplate mode
`nameplate_runtime` is for comparing results with a datasheet, and not for sizing a string. It's marked as an opt-out, and its answers have the mode `:nameplate`.

To compare a staged plan with the maker's figures, pass that function to `plan_runtime_like`. With the sheet and the outage above:

```stet
rated = autonomy.plan_runtime_like(autonomy.nameplate_runtime, sheet, outage, final_watts: 500)
Console.print("{rated.minutes.to_fixed(1)} minutes, {rated.mode}")  // 38.0 minutes, nameplate
Console.print("it runs out in stage {rated.runs_out_in_stage}")  // 3
for share in rated.shares { Console.print(share.to_fixed(2)) }  // 0.25, 0.25 and 0.50
```

Each stage then uses the nameplate runtime at its load, so the temperature and the age still count. The rest of the working and the refusals are `plan_runtime`'s. Dividing a derated plan's minutes by 0.8 isn't the same, and would give 32.5 here.

The function that you pass chooses the mode, so `autonomy.runtime` gives a derated plan. After the plan's own checks, it's asked about each stage's load, at the plan's temperature and age, from stage 1 to the final one, even if the string never gets there. Its first answer sets the mode. A function of your own has the plan refused at the first stage where:
- it refuses the load, and then you get its reason; or
- its answer has another mode, or minutes that aren't exactly the library's own for that load. That stage's fault is `:runtime_differs`.

So **a site's margin goes on the stages' loads,** the final one too, and not in the function. To add 25% to a stage of 1600 W, plan for 2000 W. A load that you're told to keep has no margin taken off it.

To ban nameplate mode, for steady loads and plans alike, put this in your project's package.stet. A program that calls `nameplate_runtime`, or passes it, then won't build:

    limits
      nobody may use facilities/autonomy.nameplate_runtime

`nobody may use other opt-outs` bans it too. If your project has `limits` blocks for particular programs or pages, put the line in each block, and see that every program has one, since a ban covers only what its block does.

A ban stops the call. It can't stop a program from reading the rows that it passed in, or from dividing an answer by 0.8.

## What's proved
The proofs are about the library's arithmetic, with floating-point rounding counted. They don't show that real cells follow this curve between rows, or lose runtime at these rates. They also take the library's formulas for the reading between two rows and for its gain as given. That those formulas match the description above is only tested.

**Every table and steady load,** in both modes:
- A table is accepted exactly when it meets the rules above. A refusal names its first bad row, and a fault that the row really has.
- A load, a temperature or an age is refused only for the reasons above, and always for those. The reason that you're given is true, and a refused load comes with the table's real range.
- Runtime never rises as the load grows, the room moves away from 25 °C in either direction, or the cells age.
- A load inside the table is read from the two rows that bracket it, and so is the gain per watt.
- The runtime and the gain are derated at exactly the rates above.
- The derated runtime is never negative, and never above the nameplate runtime.
- No runtime is above that of a row with the same load or a lighter one, and no derated runtime is above 80% of that row's.
- Between two rows, no runtime is above the straight line between theirs, apart from rounding.
- At 25 °C and 0 months, nameplate mode gives each row's own runtime. If two rows have the same runtime, so does every load between them.
- Each answer is marked with the mode that you asked for.
- The gain per watt is finite and never negative, and is missing only at the lightest load.
- Each gain comes with the next lighter row's load, and where there's no gain there's no such load.

**Every plan.** Here and below, "both modes" means `plan_runtime`, and `plan_runtime_like` with `nameplate_runtime`. The load to keep is always derated.
- A plan, in both modes, or a target is refused only for the reasons above, and always for those. You're given the first fault in the order that NOTES.md lists. A bad stage comes with its number, and a load outside the table with the table's real range.
- In both modes, a plan's minutes, its shares and the stage where it runs out are worked out in floats by the steps above. Its answer is marked with the mode that you asked for.
- In both modes, a plan with no timed stages lasts exactly the runtime at its load.
- Whatever function you pass to `plan_runtime_like`, a plan is answered only if that function gives every stage's load the library's own runtime, in the mode that the answer is marked with. Otherwise, once the plan's own checks pass, it's refused at the first stage where the function doesn't, for the reason above. `runtime` and `nameplate_runtime` are never refused for this.
- A load that you're told to keep is allowed and lasts the target, and comes with the answer that `plan_runtime` gives for it.
- You're only told `:falls_short` if the table's lightest load does fall short, and then you get the plan's answer at that load.

**Every plan of a realistic size.** That means no runtime in the table above 10^50 minutes, and no stage shorter than 10^-50 minutes.
- No allowed load that's heavier than the one you're told to keep lasts the target. If you're told `:falls_short`, no allowed load lasts it.
- Any load from the table's lightest up to the one you're told to keep is allowed, and lasts the target.
- A plan's derated minutes are never above its nameplate minutes.
- In both modes, more load in any stage, a room further from 25 °C or older cells never make a plan last longer, however small the step.
- In both modes, a plan lasts no less than its first load would alone, and no longer than its final load would. Rounding may add or take one part in 10^14 for each timed stage. This rule is proved for runtimes up to 10^20 minutes, and up to a billion stages of at least 10^-20 minutes each.

**No call panics,** unless you pass in a function of your own that does. If your program has a rule about panics, its release needs the following:
- `must only panic explicitly` works with every call.
- `must not panic` works with `runtime` and `nameplate_runtime`, if you write `claim never panics` in the function that calls them. It doesn't work with the three functions for plans.

## What the compiler checks
- Only `runtime`, `nameplate_runtime` and the three functions for plans give out what the library reads between a table's rows, whether a runtime or a slope. A new public function or method that called that code to get around a ban wouldn't build (test/routes.sh tries it). That doesn't cover one that works a figure out afresh from `sheet.rows`, or that makes up a nameplate answer to hand to `plan_runtime_like`, which only code inside this package can do.

## What's only tested
- That shedding load, as far as the load that comes with the gain, buys at least what the gain promised. It's tested on rows from the smallest float to the largest, to one part in 10^12, plus 2 × 10^-14 minutes.
- That the reading between two rows is the energy's straight line divided by the load, and that the gain is its slope. The code and its claims use a rearranged formula, which tests/plain.tests compares with those words.
- That a derated runtime doesn't outlast a new string whose runtime falls as a power of its load, for powers from 1 to 1.5 and rows up to four times the load apart.
- That a row is refused as `:too_steep` only if its gain per watt really is too large for a float, which no table of real sizes comes near.
- The rules for plans of a realistic size, beyond the sizes that they're proved for. They're tested from the smallest float to the largest.
- That the example of a staged plan rounds a kept load to one that's allowed and lasts the target (test/readme.sh).
- That a plan's shares are each from 0 to 1, and add up to 1 apart from rounding.
- That a plan's runtime in both modes and its load to keep together take under half a second for 10,000 stages (test/long_plan.stet). They take a few milliseconds.
- Which reason is given when a table's row or a steady load's conditions have several faults.
- The wording of every refusal, word for word.
- That a site's release works with `must not panic`, for a steady load, as described above (test/panic_rule.sh).
- That a site can add a package of yours that calls any of these functions, with nothing left unproved (test/dependent.sh).
- That a site's Python library can pass on rows and refusals, with or without a ban (test/python.sh).
- That a site's ban stops a build, for a steady load or a plan, that the package's private parts can't be used to get around it, and that a caller can't make or change a `Runtime` or a `PlanRuntime` (test/policy.sh). Derated plans still build under a ban.
