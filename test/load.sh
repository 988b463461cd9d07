#!/bin/sh
# Runs the full load in bench/load.stet, and checks its totals against those from before the package
# was tuned. A lost wakeup shows as a run that doesn't end.
. tests/programs/trials.sh

build bench/load.stet
timeout 300 "$program" > "$folder/output"
cat "$folder/output"

sed -n '1,4s/, in .*//p' "$folder/output" > "$folder/totals"
diff - "$folder/totals" <<TOTALS
one thread: 5934245
four threads: 2412501
queue: 19999900000
barrier: 200000
TOTALS

# All but the last to arrive wait at each of the twenty meetings.
grep -qx 'condition all_here\[0\]: 199,980 waits' "$folder/output"
test "$(wc -l < "$folder/output")" -eq 14
