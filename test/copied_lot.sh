#!/bin/sh
# Checks that a program can't copy a lot. The copy would accept the first lot's objects and keep
# other bytes for them, so each of the two could give the same lock to a holder.
set -eu
mkdir -p tmp
folder=$(mktemp -d tmp/copied_lot_XXXXXX)
trap 'rm -rf "$folder"' EXIT

# Writes a program that provides its first argument as one lot, and then `lot` as another.
write_program() {
  cat > "$folder/main.stet" <<PROGRAM
import parking { Mutex }

fn main() {
  lot = parking.new_lot()
  with parking.Lot = $1 {
    mutex = Mutex.new("mutex")
    _guard = mutex.lock()
    with parking.Lot = take lot {
      _ = Mutex.new("another")
      if mutex.try_lock() is not none { Console.print("the lock has two holders") }
    }
  }
}
PROGRAM
}

# Nothing else is wrong with the program.
write_program 'parking.new_lot()'
stet check "$folder/main.stet" > "$folder/output" 2>&1 || { cat "$folder/output"; exit 1; }

for lot in 'copy lot' 'lot.reversed().reversed()'; do
  write_program "$lot"
  if stet check "$folder/main.stet" > "$folder/output" 2>&1; then
    echo "$lot wasn't refused:"
    stet run "$folder/main.stet"
    exit 1
  fi

  grep -q "unmet-trait.*Stripe" "$folder/output" || { cat "$folder/output"; exit 1; }
done
