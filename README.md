# autonomy
A Stet package that says how long a string of battery cells will carry a load. Give it the maker's runtime table at 25 °C, the load, the room's temperature and the cells' age. It returns the minutes of runtime, derated for end of life, temperature and age, and the minutes that each watt of shed load buys back.

## Using it
In your project, run `stet add DIR facilities/autonomy`, where DIR is this folder. It needs no grants.

```stet
import facilities/autonomy { Conditions, Datasheet, Row }

fn main() {
  sheet = Datasheet.new([
    Row { watts: 500, minutes: 60 },
    Row { watts: 1000, minutes: 24 },
    Row { watts: 2000, minutes: 8 },
  ])

  answer = autonomy.runtime(sheet, Conditions { watts: 750, celsius: 30, age_months: 24 })
  Console.print("{answer.minutes.to_fixed(1)} minutes")  // 25.1 minutes
  if answer.minutes_per_watt_shed is some(gain) {
    Console.print("each watt shed buys {gain.to_fixed(3)} minutes")  // 0.045
  }
}
```

demo/main.stet is a longer example. To build it here, run `stet build demo/main.stet -o tmp/demo`.

| Call | What it does | It refuses |
|-|-|-|
| `Datasheet.new(rows)` | Checks the maker's table | An empty table, or the first bad row, as `:bad_row(number, fault)`. Rows count from 1 |
| `runtime(sheet, conditions)` | Returns `minutes`, `minutes_per_watt_shed` and `mode` | A load outside the table, a temperature below absolute zero, a negative age, a NaN or an infinity |
| `nameplate_runtime(sheet, conditions)` | The same, without the end-of-life derating | The same |

Loads have to strictly increase, and runtimes must never increase. Each load is above 0 and each runtime is 0 or more. Both have to be finite, as does the gain per watt between two rows, which is largest at the lighter one.

A load outside the table is refused, whether it's too light or too heavy, since any answer would be a guess. When several reasons for a refusal are true, you're given the first in the order that NOTES.md lists.

## How a runtime is worked out
Between the two rows that bracket the load, the energy that the string delivers (watts times minutes) is read along a straight line, and divided by the load. On a row, the reading is exactly that row's runtime. The reading is then multiplied by three shares, none of which goes below 0:

| For | Share that's left |
|-|-|
| End of life | 80% |
| Temperature | 100%, less 1.2% for each °C above or below 25 |
| Age | 100%, less 0.3% for each month |

**These are general planning figures for lead-acid cells, and not your maker's.**
- End of life takes 20% of the minutes, which is usually less cautious than adding 25% to the load, as some sites do. At 1600 W the example's table gives 9.6 minutes, where that way gives 8.
- Age and end of life both count, so an old string is derated for wear twice, and nameplate mode skips only end of life.
- An extreme room or a very old string is answered at the same rates, though real cells may have failed by then. A string that's rated for 60 minutes gets 22 at 70 °C.

**Pass in every row that the maker gives.** A runtime between rows is an estimate, and can be a little above the maker's own figure, or more where the rows are far apart. Without its middle row, the example's table gives a new string 25.3 minutes at 1000 W (20.3 derated), where that row says 24.

`minutes_per_watt_shed` is the slope of the runtime at the load, toward lighter loads, and is derated as the runtime is. On a row it comes from that row and the next lighter one, and at the table's lightest load it's none. It grows as load is shed, so shedding as far as the next lighter row buys **at least** the gain times the watts shed, apart from rounding.

## Nameplate mode
`nameplate_runtime` is for comparing results with a datasheet, and not for sizing a string. It's marked as an opt-out, and its answers have the mode `:nameplate`. To ban it, put this in your project's package.stet, and a program that calls it won't build:

    limits
      nobody may use facilities/autonomy.nameplate_runtime

`nobody may use other opt-outs` bans it too. If your project has `limits` blocks for particular programs or pages, put the line in each block, and see that every program has one, since a ban covers only what its block does.

A ban stops the call. It can't stop a program from reading the rows that it passed in, or from dividing an answer by 0.8.

## What's proved
These hold for every input, in both modes, with floating-point rounding counted.
- A table is accepted exactly when it meets the rules above, and a refusal names its first bad row and a fault that the row really has. Here "too steep" means that the library's formula for the gain overflows.
- Conditions are refused only for the reasons above, and always for those. The reason that's given is true of them, and a refused load comes with the table's real lightest and heaviest loads.
- No call panics. If your program says `must not panic`, also write `claim never panics` in the function that calls `runtime`, or its release is refused.
- Runtime never rises as the load grows, the room moves away from 25 °C in either direction, or the cells age.
- A load inside the table is read from the two rows that bracket it, and so is the gain per watt.
- The runtime and the gain are that reading times the shares in the table above, at exactly those rates.
- The derated runtime is never negative, and never above the nameplate runtime.
- No runtime is above that of a row with the same load or a lighter one, and no derated runtime is above 80% of that row's.
- Between two rows, no runtime is above the straight line between theirs, as that's worked out in floats.
- At 25 °C and 0 months, nameplate mode gives each row's own runtime, and gives it for every load between two rows that share it.
- Each answer is marked with the mode that was asked for.
- The gain per watt is finite and never negative, and is missing only at the lightest load.

The proofs are about the library's arithmetic. They don't show that real cells follow this curve between rows, or lose runtime at these rates.

## What the compiler checks
- Only `runtime` and `nameplate_runtime` give out what the library reads between a table's rows, whether a runtime or a slope. A new public function or method that called that code to get around a ban wouldn't build (test/routes.sh tries it). That doesn't cover one that works a figure out afresh from `sheet.rows`.

## What's only tested
- That shedding load, as far as the next lighter row, buys at least what the gain promised. It's tested on rows from the smallest float to the largest, to one part in 10^12, plus 2 × 10^-14 minutes.
- That the reading between two rows is the energy's straight line divided by the load, and that the gain is its slope. The code and its claims use a rearranged formula, which tests/plain.tests compares with those words.
- That a derated runtime doesn't outlast a new string whose runtime falls as a power of its load, for powers from 1 to 1.5 and rows up to four times the load apart.
- That a row is refused as too steep only if its gain is too large for a float, which no table of real sizes comes near.
- Which reason a refusal gives when several are true.
- The wording of every refusal, word for word.
- That a site's ban stops a build, that the package's private parts can't be used to get around it, and that a caller can't make or change an answer (test/policy.sh).
