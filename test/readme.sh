#!/bin/sh
# Sets up a program by README.md's own commands, and checks that its examples do what it says.
# Inside its own folder a package may do more than it can as a dependency.
. tests/programs/trials.sh
readme="$PWD/README.md"

# Prints a block of README.md, given its language and its number among those.
block() {
  awk -v language="$1" -v number="$2" '
    /^```/ { is_wanted = $0 == "```" language && ++count == number; next }
    is_wanted
  ' "$readme"
}

without_times() { sed 's/, [0-9.]*m\{0,1\}s queued$/, some time queued/'; }

mkdir "$folder/parking"
cp -R ./*.stet stripe "$folder/parking"
cd "$folder"
block sh 1 > setup.sh
. ./setup.sh

block stet 1 > src/main.stet
timeout 300 stet run > "$folder/output"
block text 1 | without_times > "$folder/expected"
without_times < "$folder/output" | diff "$folder/expected" -

# Only the server's port is changed, so that it picks a free one and logs which.
block stet 2 | sed 's/8080/0/' > src/main.stet
block sh 2 | sh -e
build src/main.stet --dev
timeout 60 "$program" 2> "$folder/log" &
server=$!
trap 'kill "$server" && wait "$server" || true; rm -rf "$folder"' EXIT
until url=$(grep -s -o 'http://127.0.0.1:[0-9]*' "$folder/log"); do
  kill -0 "$server" || { cat "$folder/log"; exit 1; }
  sleep 1
done

test "$(curl -sS "$url")" = '2 objects'
