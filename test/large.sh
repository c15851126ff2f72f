#!/bin/sh
# Rebuilds one job from a million rows: three machines, each read every minute for most of a year.
set -e

cat > ticket.json <<'END'
{"job": "7", "booklets": 1000000, "sheets": [{"name": "leaf", "passes": [
  {"name": "print"}, {"name": "cut", "cuts_into": 2}, {"name": "fold"}]}]}
END

# Writes the log of a machine that feeds $2 pieces a minute to the pass $1, and is reset daily.
write_log() {
  awk -v pass="$1" -v rate="$2" 'BEGIN {
    print "time,machine,event,counter,job,sheet,pass"
    for (minute = 0; minute <= 333333; minute++) {
      day = int(minute / 1440)
      time = sprintf("2027-%02d-%02d %02d:%02d", day / 28 + 1, day % 28 + 1, minute / 60 % 24, minute % 60)
      printf "%s,%s,run,%d,7,leaf,%s\n", time, pass, counter, pass
      if (minute % 1440 == 0) { printf "%s,%s,reset,0,,,\n", time, pass; counter = 0 }
      counter += rate
    }
  }' > "$1.csv"
}

write_log print 10
write_log cut 10
write_log fold 20

"$PROGRAM" ticket.json fold.csv cut.csv print.csv > report
test "$(head -n 2 report)" = 'Job 7: 6,666,660 complete booklets for an order of 1,000,000.'

# The same logs, with seconds on two of the machines. The folder has none, so they change nothing.
sed '2,$s/,/:40,/' print.csv > print_seconds.csv
sed '2,$s/,/:20,/' cut.csv > cut_seconds.csv
"$PROGRAM" ticket.json fold.csv cut_seconds.csv print_seconds.csv > mixed
cmp report mixed

# The same logs, from counters that move 4 for a piece. The press and the cutter are then read in
# mid-piece every other minute. Each ends with half a piece, which is a doubt. So is the one piece
# that the folder counts before the cutter has finished it.
cat > counted.json <<'END'
{"job": "7", "booklets": 1000000, "sheets": [{"name": "leaf", "passes": [
  {"name": "print", "counts_as": 4}, {"name": "cut", "cuts_into": 2, "counts_as": 4},
  {"name": "fold", "counts_as": 4}]}]}
END

"$PROGRAM" counted.json fold.csv cut.csv print.csv > report
test "$(head -n 2 report)" = 'Job 7: 1,666,664 complete booklets for an order of 1,000,000.
Check 3 doubts about the logs, listed at the end.'

# A million rows again. A press changes job each minute, clearing its counter, and each job has its
# own log. The folder runs out 2 short each time, and finds what's missing every other time.
awk 'function at(minute,   day) {
  day = int(minute / 1440)
  return sprintf("2027-%02d-%02d %02d:%02d", day / 28 + 1, day % 28 + 1, minute / 60 % 24, minute % 60)
}
BEGIN {
  header = "time,machine,event,counter,job,sheet,pass"
  print header > "6.csv"; print header > "7.csv"; print header > "fold.csv"
  for (turn = 0; turn < 150000; turn++) {
    start = at(2 * turn); change = at(2 * turn + 1); end = at(2 * turn + 2)
    printf "%s,press,run,0,7,leaf,print\n%s,press,stop,10,,,\n", start, change > "7.csv"
    printf "%s,press,run,0,6,card,print\n%s,press,stop,50,,,\n", change, end > "6.csv"
    printf "%s,folder,run,%d,7,leaf,fold\n", change, 8 * turn > "fold.csv"
    printf "%s,folder,empty,%d,,,\n", end, 8 * turn + 8 > "fold.csv"
    if (turn % 2 == 0) printf "%s,folder,found,%d,,,\n", end, 8 * turn + 8 > "fold.csv"
  }
}'

cat > ticket.json <<'END'
{"job": "7", "booklets": 1000000, "sheets": [{"name": "leaf", "passes": [
  {"name": "print"}, {"name": "fold"}]}]}
END

"$PROGRAM" ticket.json 6.csv 7.csv fold.csv > report
test "$(head -n 2 report)" = 'Job 7: 1,200,000 complete booklets for an order of 1,000,000.'
grep -q 'fold  missing before the pass  300,000' report

# A plan from the same logs, for an order that they leave 400,000 short, with nothing waiting.
cat > ticket.json <<'END'
{"job": "7", "booklets": 1600000, "sheets": [{"name": "leaf", "passes": [
  {"name": "print", "allow": {"setup": 40}}, {"name": "fold", "allow": {"percent": 20}}]}]}
END

code=0
"$PROGRAM" --plan ticket.json 6.csv 7.csv fold.csv > plan || code=$?
test "$code" = 1
grep -q 'leaf   1,600,000  1,200,000  *500,040$' plan

# A plan for a sheet with 100,000 passes, each of which takes one piece to set up.
awk 'BEGIN {
  printf "{\"job\": \"7\", \"booklets\": 1000, \"sheets\": [{\"name\": \"leaf\", \"passes\": ["
  for (pass = 0; pass < 100000; pass++) {
    printf "%s{\"name\": \"%d\", \"allow\": {\"setup\": 1, \"percent\": 0}}", pass ? "," : "", pass
  }
  print "]}]}"
}' > ticket.json

code=0
"$PROGRAM" --plan ticket.json > plan || code=$?
test "$code" = 1
grep -q 'leaf  *1,000  *0  *101,000$' plan
