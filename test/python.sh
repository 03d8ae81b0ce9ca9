#!/bin/sh
# Builds a site's library for Python, and checks that this package's data and refusals reach its
# callers.
. test/helpers.sh

if ! command -v python3 > /dev/null; then echo "there's no python3" > "$SKIP_FILE"; exit 0; fi

enter_project ups
cat > ups.stet <<'END'
import facilities/autonomy { Datasheet, Row, TableError }

export fn check_table(pairs: [(F64, F64)]) fails TableError {
  _ = Datasheet.new(pairs.map(((watts, minutes)) => Row { watts, minutes }))
}
END

# Every public type has to cross over, wherever it's declared. These can't, by design: Steady is a
# function, and the rest are or hold a table or an answer, which a caller mustn't forge.
types=$(public_code | sed -nE 's/^pub (type|data|table) ([A-Za-z]+).*/\2/p' \
  | grep -vxE 'Datasheet|Runtime|PlanRuntime|LoadToKeep|Steady')
echo "$types" | grep -qx TableError || { echo "the public types weren't found"; exit 1; }
for type in $types; do
  name=$(echo "$type" | tr A-Z a-z)
  echo "export fn pass_$name(take value: autonomy.$type) -> autonomy.$type { value }" >> ups.stet
done

cat > caller.py <<'END'
from stet_ups import RowFault, TableError, check_table

check_table([(500, 60), (1000, 24)])
try:
    check_table([(500, 60), (500, 24)])
except TableError.bad_row as refusal:
    assert refusal.args == (2, RowFault.load_not_rising), refusal.args
    assert str(refusal) == (
        "row 2 of the runtime table is refused: its load isn't above the previous row's"
    ), refusal
else:
    raise SystemExit("the table wasn't refused")
END

call_from_python() {
  rm -rf dist unpacked
  stet build ups.stet --lib python -o dist
  python3 -m zipfile -e dist/*.whl unpacked
  PYTHONPATH=unpacked python3 caller.py
}

call_from_python
under_each_ban call_from_python

# A ban still stops a library that would give Python a nameplate figure.
cat >> ups.stet <<'END'

export fn rated(row: Row) -> F64 fails TableError | autonomy.ConditionsError {
  now = autonomy.Conditions { watts: row.watts, celsius: 25, age_months: 0 }
  autonomy.nameplate_runtime(Datasheet.new([row]), now).minutes
}
END

expect_ban() {
  if stet build ups.stet --lib python -o dist > build.log 2>&1; then echo "it built"; exit 1; fi
  grep -q 'error: over-limits: .*nameplate_runtime' build.log || { cat build.log; exit 1; }
}

under_each_ban expect_ban
