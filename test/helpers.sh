# What the scripts in this folder share. It has no #! line, so `stet test` doesn't run it itself.
set -e

package=$PWD
work=$(mktemp -d)
trap 'rm -rf "$work"' EXIT

# Takes a name. Makes a project of that name that has added this package, and moves into it.
enter_project() {
  mkdir "$work/$1"
  cd "$work/$1"
  cp "$package/package.stet" .
  stet add "$package" facilities/autonomy
}

# The same, for a site whose program goes in src/main.stet.
enter_site() {
  enter_project site
  mkdir src
}

# Takes a command, and runs it once under each way of banning nameplate mode. No ban is left after.
under_each_ban() {
  no_policy=$(cat package.stet)
  for banned in facilities/autonomy.nameplate_runtime 'other opt-outs'; do
    echo "With a ban on $banned:"
    printf '%s\n\nlimits\n  nobody may use %s\n' "$no_policy" "$banned" > package.stet
    "$@"
  done
  printf '%s\n' "$no_policy" > package.stet
}

# Takes what the site's program should print.
expect_output() {
  stet build
  output=$(tmp/main)
  [ "$output" = "$1" ] || { echo "expected '$1', but got '$output'"; exit 1; }
}

# Lists the package's source files, from its top, so that no script has to name them.
source_files() (
  cd "$package"
  find . -name '*.stet' | grep -vE '^\./(demo|dist|out|test|tmp)/'
)

# Prints the code of the modules that callers can import, with all of their parts.
public_code() (
  cd "$package"
  for file in $(grep -lx 'pub module' $(source_files)); do
    cat "$file" $(grep -lx "part of $(basename "$file" .stet)" $(source_files))
  done
)
