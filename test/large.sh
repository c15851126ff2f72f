#!/bin/sh
# Rebuilds one job from a million rows: three machines, each read every minute for most of a year.
set -e

cat > ticket.json <<'END'
{"job": "7", "booklets": 1000000, "sheets": [{"name": "leaf", "passes": [
  {"name": "print"}, {"name": "cut", "cuts_into": 2}, {"name": "fold"}]}]}
END

# Writes the log of a machine that feeds $2 pieces a minute to the pass $1, and is reset daily.
write_log() {
  awk -v pass="$1" -v rate="$2" 'BEGIN {
    print "time,machine,event,counter,job,sheet,pass"
    for (minute = 0; minute <= 333333; minute++) {
      day = int(minute / 1440)
      time = sprintf("2027-%02d-%02d %02d:%02d", day / 28 + 1, day % 28 + 1, minute / 60 % 24, minute % 60)
      printf "%s,%s,run,%d,7,leaf,%s\n", time, pass, counter, pass
      if (minute % 1440 == 0) { printf "%s,%s,reset,0,,,\n", time, pass; counter = 0 }
      counter += rate
    }
  }' > "$1.csv"
}

write_log print 10
write_log cut 10
write_log fold 20

"$PROGRAM" ticket.json fold.csv cut.csv print.csv > report
test "$(head -n 2 report)" = 'Job 7: 6,666,660 complete booklets for an order of 1,000,000.'
