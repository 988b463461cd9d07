# What the scripts in test/ share. Each reads this with `.`, from the project's top.
set -eu
folder=$(mktemp -d)
trap 'rm -rf "$folder"' EXIT
program="$folder/program"

# Builds $program, from a file and any flags.
build() { stet build "$@" -o "$program"; }

# A script may define its own in place of this. Its standard error goes to $folder/log.
run_trial() { timeout 300 "$program" "$1"; }

# Runs each trial in a process of its own, and fails if any did.
run_trials() {
  status=0
  for trial; do
    if ! (run_trial "$trial") 2> "$folder/log"; then
      # Stet logs each job that it stops, so only the end of the log is shown.
      echo "$trial failed:"
      tail -n 20 "$folder/log"
      status=1
    fi
  done

  return $status
}
