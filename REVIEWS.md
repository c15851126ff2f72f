# Reviews

## 2027-01-08, at b76c4a4
I found three bugs. None comes from `counts_as`.

### What I tried
- 20,000 simulated shops, with up to four machines and passes, in-line runs, resets, lost paper and `counts_as`. With one log in seconds, every total matched the floor. Cutting the logs up, splitting them by job and renaming them found bugs 1 and 2.
- The same shops with wrong readings and events. Multiplying every reading and `counts_as` changed only the doubts' counts, and numbers near 64 bits caused no panic. On 5,000 tickets without `counts_as`, the output matched that of b9ec580.
- Odd tickets, names, times, counters and CSV, which found bug 3. A log given twice, through a link, through a pipe or cut short, and a full disk.
- A million rows for 200 sheets took 8 seconds, and 5,000 overlapping logs took 2.

### Bugs
All use this ticket. Each log begins with `time,machine,event,counter,job,sheet,pass`.

    {"job": "7", "booklets": 1000, "sheets": [{"name": "leaf", "passes": [{"name": "print"}]}]}

**1. Where two logs both begin in one minute, their order is guessed with no doubt, and a count that isn't the job's can fill its order.** Here are three cases, each with two logs.

(a) Job 6 stops, and job 7 starts on a cleared counter.

    a.csv  2027-01-04 08:00,press,stop,5000,,,
           2027-01-04 09:00,press,run,0,6,card,print
    b.csv  2027-01-04 08:00,press,run,0,7,leaf,print

- Right: 0 booklets and exit 1, which the same rows give in one log. README.md says that "the stop goes first if the start has its reading, or 0", and SPEC.md that a reset never counts as production.
- Got: "5,000 complete booklets", no doubt, exit 0.

(b) Hourly readings have their own log, and the day's first job clears the counter.

    a.csv  2027-01-04 08:00,press,read,5000,,,
           2027-01-04 09:00,press,read,120,,,
    b.csv  2027-01-04 08:00,press,run,0,7,leaf,print
           2027-01-04 08:30,press,run,0,8,card,print

- Right: 0 booklets, a doubt about the order, and exit 1. NOTES.md says that a reading can't go in by the counter "if new work starts at 0 and one of them could be the old counter's". The program does answer so if a.csv also reads 5000 at 07:00.
- Got: "5,000 complete booklets", exit 0. The one doubt is about the clearing at 08:30.

(c) Each job has its own log. Job 7 is picked by mistake and changed to job 8 at once.

    a.csv  2027-01-04 08:00,press,run,5000,7,leaf,print
           2027-01-04 09:00,press,run,6000,7,leaf,print
           2027-01-04 09:10,press,stop,6100,,,
    b.csv  2027-01-04 08:00,press,run,5000,8,card,print

- Right: 100 booklets, a doubt for the 1,000 before 09:00, and exit 1. Nothing shows which 08:00 row came first, so rule 7 in NOTES.md applies: "we list a doubt and never guess".
- Got: "1,100 complete booklets", no doubt, exit 0.

Cases (a) and (c) do follow a finer rule in NOTES.md, that the log with later rows goes last. It's at odds here with the rules quoted above.

**2. The totals depend on the logs' file names, so giving a copy of a log can change them.**

    job6.csv  2027-01-04 09:00,press,run,100,6,card,print
              2027-01-04 10:00,press,stop,600,,,
              2027-01-04 13:00,press,run,1100,6,card,print
    job7.csv  2027-01-04 08:00,press,run,0,7,leaf,print
              2027-01-04 09:00,press,stop,100,,,
              2027-01-04 10:00,press,setup,0,7,leaf,print
              2027-01-04 10:00,press,run,5,,,
              2027-01-04 10:30,press,run,100,7,leaf,print
              2027-01-04 12:00,press,stop,1100,,,

| Logs given | Booklets | Exit code |
|-|-|-|
| `job6.csv job7.csv` | 1,100 | 0 |
| `job6.csv ./job7.csv` | 100, and "reprint at least 900 sheets" | 1 |
| `job6.csv job7.csv copy.csv`, a copy of job7.csv | 100, and the same advice | 1 |

- Right: one answer for all three. Rule 7 says that giving a log twice changes no total, and that an unknown order is never guessed. I'd expect 1,100, since README.md doubts only "the counts around those rows", which are at 10:00.
- Got: the table's answers. The last two also doubt the run from 10:30 to 12:00, which "counted 1,000 in getting back to a number that it fell from".

**3. A log is refused if a row without seconds follows one with seconds in the same minute,** as when an operator types a row into a machine's own log.

    2027-01-04 08:00,press,run,0,7,leaf,print
    2027-01-04 09:00:20,press,read,995,,,
    2027-01-04 09:00,press,stop,1000,,,

- Right: 1,000 booklets and exit 0. README.md says that seconds "are ignored in any minute where one of that machine's rows has none", so no time goes back. The program does answer so if the last row is in a second log.
- Got: "line 4: this is earlier than the row before it for press", exit 2.

### For the owner to decide
README.md or NOTES.md allows for these, or says nothing against them. I saw each one, for an order of 1,000.

Too many booklets or too little paper, with no doubt:
- **A slip in a reading.** `run 51200`, `stop 515000` gives 463,800 booklets. `stop 51200`, a false `run 0`, `stop 51500` gives 51,500. Too high a reading at a change of job gives one job the next one's pieces.
- **A log that ends with a reading from after a reset.** One log ends `run 0`, `read 9000`, and the next begins `reset 9000` in that minute and runs 100. That gives 9,100.
- **A machine's name in another case.** One run of 500, logged for `press` and in a copy for `Press`, fills the order.
- **A reprint that skips a pass.** The folder loses 100 coated sheets and logs no `empty`. A reprint of 100 goes from press to folder uncoated, and fills the order.
- **An `empty` whose pass is misspelled** is dropped if the counter hasn't moved. With `Fold` for `fold`, 100 lost pieces stay waiting, and the plan asks for no paper and exits with 0. Should it be a doubt?
- **A row that's really logged twice in a minute** can be taken for an overlap. With logs cut as `setup 0`, `run 0` | `setup 0` | `stop 1000`, the setup's 1,000 are counted as good.

Too little paper, with a doubt:
- **Doubted pieces stay waiting, and the plan uses them.** A folder spoils its pile, and its counter goes back. The plan asks for no fresh sheets and exits with 0.

Too few booklets:
- **A reading or a pause in mid-piece, with a folder in line.** A slitter that counts as 4 and its folder both read 502, and both stop at 1,000. That gives 998, a doubt, "finish the 2 waiting" and exit 1. Rule 7 says that a pause changes no total.
- **Other work in mid-piece.** A press that counts as 2 runs 501, does another job, and runs 1,499. That gives 999 and two doubts. This is the open question in NOTES.md.
- **A run that starts at 0 and is cleared unread,** as in `run 0` for this job and then `run 0` for the next, counts nothing and raises no doubt.
- **A fall on another job.** A stopped counter goes from 900 to 3 with no `reset`. This job's later run from 100 to 1,100 is all doubted, and the report says to print 1,000.

## 2027-01-08, at 077bac1
I found four more bugs. The code hasn't changed since the review above, so its three still stand.

### What I tried
- 10,000 random jobs with allowances, cuts and `counts_as`, against a model written apart from the program. The plan, the advice, the losses, "Over the allowance" and the sittings' counts all matched. Following each plan supplied the binder.
- 10,000 shops whose machines feed, lose and find paper within a minute, logged in seconds, in minutes, and with some machines in each. In seconds, every number of booklets was right, with no doubt. The mixed logs sometimes did worse than either, as in bug 1.
- `empty`, `found` and `read` rows in a small log of their own, and rows that name other work, which found bugs 2 to 4.
- Odd percents, repeated and deeply nested JSON, spreadsheet exports, and the command line. All were read rightly or refused, but for the no-break space below.
- Half a million sittings, a million doubts, 1,000 machines at once, and 5,000 sheets. Each took under 5 seconds.

### Bugs
Each ticket is for job 7 and 1,000 booklets, with one sheet, `leaf`, and the passes given. Each log begins with `time,machine,event,counter,job,sheet,pass`.

**1. A time with no seconds is taken to come before all that another machine logs with seconds in that minute. A reprint that skipped a pass can then fill the order, with no doubt.**

(a) The passes are front, back and fold. The folder runs in line, and runs out 100 short as the press ends. A reprint of 100 is folded with no backs.

    press.csv   2027-01-04 08:00,press,run,0,7,leaf,front
                2027-01-04 09:00,press,run,1000,7,leaf,back
                2027-01-04 10:00:10,press,stop,2000,,,
                2027-01-04 13:00,press,run,2000,7,leaf,front
                2027-01-04 13:10,press,stop,2100,,,
    folder.csv  2027-01-04 09:05,folder,run,0,7,leaf,fold
                2027-01-04 10:00,folder,empty,900,,,
                2027-01-04 14:00,folder,run,900,,,
                2027-01-04 14:10,folder,stop,1000,,,

- Right: 900 booklets, a doubt and exit 1. The program does answer so if the stop is at `10:00`, or if the `empty` is at `10:00:50`. Nothing shows that the press was read after the `empty`, and rule 7 in NOTES.md is never to guess an order. Rules 4 and 10 say that neither the unbacked pieces nor the missing ones are finished.
- Got: "1,000 complete booklets", no doubt, exit 0. Without the rows from 13:00 on, `--plan` has the lost 100 waiting, asks for no fresh sheets, and exits with 0.

(b) The passes are print and fold, and nothing is lost.

    press.csv   2027-01-04 08:00,press,run,0,7,leaf,print
                2027-01-04 09:00:10,press,read,995,,,
                2027-01-04 09:00:30,press,stop,1000,,,
    folder.csv  2027-01-04 08:05,folder,run,0,7,leaf,fold
                2027-01-04 09:00,folder,stop,1000,,,

- Right: 1,000 booklets and exit 0, as with no seconds, or with the folder's stop at `09:00:50`.
- Got: 995, "finish the 5 waiting at fold", a doubt, and exit 1.

In the same way, a `found` that the press logs at `09:00` does nothing for the folder's `empty` at `09:00:20`, though it works if both are at `09:00`. The report then asks for a reprint of 100 that were found and folded.

**2. An `empty` that names its pass is dropped if its order among that machine's rows is unknown, even where the order makes no difference.** The passes are front, back and fold. press.csv is that of 1(a), with its stop at `10:00`. The folder logs its own stop, and the operator notes the `empty` in another log.

    folder.csv  2027-01-04 11:00,folder,run,0,7,leaf,fold
                2027-01-04 11:58,folder,read,900,,,
                2027-01-04 12:00,folder,stop,900,,,
                2027-01-04 14:00,folder,run,900,7,leaf,fold
                2027-01-04 14:10,folder,stop,1000,,,
    hand.csv    2027-01-04 12:00,folder,empty,900,7,leaf,fold

- Right: 900 booklets, 100 missing, and exit 1. One log gives that with the two 12:00 rows in either order. Rule 10 says that only a `found` brings missing pieces back.
- Got: "1,000 complete booklets", nothing missing, exit 0. There are two doubts, but each says that the folder "counted 0", so no piece looks to be in question. With a `read` of 900 at 13:00 in place of the reprint, `--plan` asks for no fresh sheets and exits with 0. Logs for each job do the same if the next job's `setup` and `run` share the minute of the `empty`.

**3. A reading in a log of its own isn't put in by the counter if the machine's main log ends or begins in that minute.** The one pass is print. This is akin to bug 1 of the review above, but the logs don't both begin in one minute. It too follows a finer rule in NOTES.md, that a log with neither earlier nor later rows goes between the others. That's at odds with the rule that such readings "go in by the counter".

(a) The reading is from just before the counter was cleared for job 7.

    a.csv  2027-01-04 08:00,press,run,0,6,card,print
           2027-01-04 09:00,press,run,0,7,leaf,print
    b.csv  2027-01-04 09:00,press,read,5000,,,

- Right: 0 booklets, a doubt about the order, and exit 1, since the reading "could be the old counter's". The program does answer so if b.csv also reads 0 at 08:00 and 120 at 10:00.
- Got: "5,000 complete booklets", no doubt, exit 0.

(b) The reading is from just before the run ended.

    a.csv  2027-01-04 08:00,press,run,0,7,leaf,print
           2027-01-04 09:00,press,stop,1000,,,
    b.csv  2027-01-04 09:00,press,read,990,,,

- Right: 1,000 booklets and exit 0. The program does answer so if a.csv also reads 1000 at 09:30.
- Got: 0 booklets, "print at least 1,000 sheets", and a doubt that the counter "went back". A `found` for another job in place of the `read` does the same. So does a lone `read` of 5010 at 08:00, for a run from 5,000 to 6,000.

**4. A 0 isn't trusted on a machine that was stopped by a `read` naming other work, and the whole next run is lost.** The one pass is print.

    2027-01-04 07:00,press,run,0,6,card,print
    2027-01-04 08:00,press,read,900,7,leaf,print
    2027-01-04 08:10,press,run,0,7,leaf,print
    2027-01-04 09:00,press,stop,1000,,,

- Right: 1,000 booklets, a doubt for the 900, and exit 0, as with `stop` in place of `read`. NOTES.md says that such a row "stops the machine", and README.md that "a 0 is taken on trust on a stopped machine".
- Got: 0 booklets, "print at least 1,000 sheets", and a doubt that the run was "getting back to a number that it fell from".

### For the owner to decide
README.md or NOTES.md allows for these, or says nothing against them. I saw each one, for an order of 1,000.

Too many booklets or too little paper, with no doubt:
- **An `empty` does nothing if the in-line pass before is read a minute later.** With the press's stop at `10:01`, bug 1(a) gives 1,000 booklets with no seconds anywhere, and the plan asks for no paper. README.md says to read every machine on the pass with an `empty`, but not those on the pass before.
- **A slip in a job's name moves its counts to another job.** A folder's `spoil` names `07`, or `7` with a no-break space after it, which isn't trimmed. Its 100 spoiled pieces stay waiting, and the plan asks for no paper and exits with 0.
- **A pause in a setup halves the plan's allowance for it.** `setup 0`, `stop 20`, `setup 20`, `run 40` plans for a setup of 20, where the same setup unbroken plans for 40.

Too few booklets, with a doubt:
- **Paper that arrives in the minute of an `empty`, but after it, is missing.** The folder runs out at `09:00`, and the press delivers 500 more in that minute. They're doubted when they're folded, and the report says to reprint 500. With seconds it gives 1,000.
- **Clearing the counter between a setup and its run,** as in `setup 0`, `read 40`, `run 0`, `stop 1000`, doubts the setup and the whole run. The report says to print 1,000.
