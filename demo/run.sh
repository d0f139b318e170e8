#!/bin/sh
# Usage: demo/run.sh PROGRAM
# Runs the board in a new folder, and plays the equipment's part in a short shift.
set -e
program=${1:?usage: demo/run.sh PROGRAM}
folder=$(mktemp -d)
cp "$(dirname "$0")/mine.json" "$folder"

send() {
  for report in "$@"; do
    echo "$(date -u +%Y-%m-%dT%H:%M:%SZ) $report" >>"$folder/reports.log"
  done
}

play_shift() {
  booster=running
  for second in $(seq 0 600); do
    case $second in
      2) send "tag 101 at portal" "tag 102 at portal" "tag 103 at portal" ;;
      5) send "tag 201 at ladderway" "tag 202 at ladderway" ;;
      30) send "tag 101 at north-drive" "tag 102 at deep-stope" "tag 103 at deep-stope" ;;
      33) send "tag 201 at east-drive" "tag 202 at east-drive" ;;
      45) booster=stopped ;;
      # The stop has caught Juan and Pedro. Juan reaches an exit, and Pedro waits to be spoken to.
      52) send "tag 102 at portal" ;;
      55) booster=running ;;
      70) send "air east-drive co 85" ;;
      76) send "tag 201 out ladderway" ;;
      85) send "air east-drive co 4" ;;
      # The main fan's silence has caught Rosa too. Once everyone is out, the muster can be closed.
      150) send "tag 101 out portal" "tag 102 out portal" "tag 103 out portal" ;;
      155) send "tag 202 out ladderway" ;;
    esac
    send "fan booster $booster" "fan east running"
    # The main fan says nothing for a quarter of a minute.
    if [ "$second" -lt 120 ] || [ "$second" -ge 135 ]; then send "fan main running"; fi
    sleep 1
  done
}

play_shift &
equipment=$!
trap 'kill "$equipment" 2>/dev/null || true; echo "The files are in $folder"' EXIT
"$program" "$folder"
