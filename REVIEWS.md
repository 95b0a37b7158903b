# Reviews

## 2027-01-07, at f646171
This second review looked where the one below didn't. I found one more bug, a modest one about time and memory. I saw no wrong answer and no panic. The code is the same, so all that's below still stands. Times are from four cores.

### Bug: without `--jams`, steps that change nothing cost a minute, or many gigabytes
The input is a brewery with 200 coolers that can always run. README.md gives chilling as an ordinary step, and times `--jams` with 200 such steps.

    coolers() {
      for i in $(seq 200); do
        echo "place cooler$i = 1"
        echo "step chill$i: cooler$i -> cooler$i"
      done
    }
    (cat examples/three-beers.net; coolers) > tmp/chill.net
    tmp/main check tmp/chill.net

    (tmp/main sample --batches 20 --print; coolers) > tmp/chill20.net
    tmp/main check tmp/chill20.net --max-states 10000000

- **The right answer** to the first is "No deadlock", with 20,170,008 states, in a few seconds. The steps add no state. With all 200 coolers but only `chill1`, it takes 1.7 s and 1.9 GB. Even `--jams`, which has more to find out, takes 20 s with all 200 steps.
- **The program** gave that answer after **58 s**, and 63 s on a second run, with 3.7 GB.
- **The right answer** to the second is "No verdict", at its limit, in a few gigabytes. With one cooler that takes 1 s and 2 GB, and with all 200 and `--jams`, 13 s and 1.3 GB.
- **The program** had passed **13 GB** after 16 s, with no report, and I stopped it.
- It grows with the number of steps: 20 coolers took three-beers.net 7 s. At the spec's few million states it's still seconds: `sample --batches 8 --careful` with 200 coolers took 9 s, against 0.2 s with one.

### For the owner to decide
README.md names the first two gaps, and I saw all three.
1. **Should a finish that leaves a batch behind get a warning?** To two-batches.net, add the line `finish stout_in_kettle = 0`, in the manner of README.md's `finish orders = 0`. The two batches still block each other, but that state now counts as a proper finish. The reports are "No deadlock" and "No jam", with exit code 0, and neither shows what a finish leaves in the plant.
2. **Should `--jams` mention a deadlock that it has passed, when it stops short?** `sample --batches 12` finds one in 0.02 s, after 28,173 states. With `--jams --max-states 20000000`, it takes 14 s and says only "No verdict", though every deadlock is a jam.
3. **Are steps with the same effect worth tuning?** I wrote each step of three-beers.net ten times, once for each of ten workers, who is needed and given back. The states are the same, but it took 11 s and 1.4 GB, against 0.2 s with one worker, and 57 s with `--jams`.

### What I tried
- 693 searches of generated breweries, against a plain search that I wrote apart from the program, comparing the whole report and the exit code. 261 of them had from 400,000 to 6 million states, which is past where the last review stopped. They had named and counted batches, shared crews, rework, late deadlocks and late overflows, with and without `--jams` and `--widen`, and with `--max-states` at and just under a deadlock. All agreed.
- 1,540 timed searches with the lanes at different places in the word, and counts scaled as litres would be. None stalled.
- Other shapes: 300,000 places in one step, 300,000 steps, 2,000 recipes to choose from, a calendar of 1,000 days, and 20,000 narrow levels, with eight such searches at once.
- Output to a pipe, a non-blocking pipe and a terminal that each go unread for 130 s. Input from a terminal and a non-blocking pipe. Closed standard streams, a limit on file size, a small stack, too little memory (exit code 102), and odd values of `STET_CORES`.
- SIGINT, SIGTERM and SIGHUP during a search, which end it at once with no verdict. And two-batches.net cut short at every byte, which never passed as free of deadlock.

## 2027-01-07, at 292f169
I found one bug, which is about time. I saw no wrong answer and no panic. Times are from four cores.

### Bug: `--widen` takes minutes when one lane fills late
The input is three-beers.net without its rooms, and with 300 kegs to wash once the order is closed:

    (sed -E 's/ room [0-9]+//; /^finish/d' examples/three-beers.net; cat <<'END'
    place dirty
    place clean
    place closed
    step close: 100 ale.kegs, 100 stout.kegs, 100 lager.kegs -> 300 dirty, closed
    step wash: dirty -> clean
    finish closed = 1, dirty = 0
    END
    ) > tmp/wash.net
    tmp/main check --widen --jams tmp/wash.net

- **The right answer** is "No jam", with 20,170,309 states and `clean room 511`, in about 45 s at most. The washing adds only 301 states, and with `place clean room 511` the same command takes 22 s. README.md says that "each lane that fills near the end costs nearly a whole search", and only `clean` does. Bottling or washing after the brewing is ordinary, and its counts are just what `--widen` is there to find.
- **The program** gave that answer after **136 s**. Without `--jams`, it took 4.5 s against 0.5 s.
- With a second such place after `clean`, it took **247 s** against 21 s. A smaller plant shows it too: `sample --batches 8 --careful`, followed by bottling into 2,400 bottles, took 16 s against 3 s.

### For the owner to decide
README.md names each of these gaps, and I saw each one.
1. **Should "No deadlock" always warn that it may hide a jam?** With `step good: a -> done`, `step bad: a -> stuck`, `step chill: stuck -> stuck` and `finish done = 1`, a batch that starts in `a` can get stuck for good. The report is "No deadlock", with 1 proper finish, exit code 0 and no advice to try `--jams`.
2. **Should a search stop by itself before it fills the machine's memory?** `sample --batches 20` takes 150 MB, but 21 takes 10 GB, and 22, 26, 30, 40 and 100 each passed 11 GB within 8 s, where I stopped them. `--max-states` is a weak guard on a wide net: `sample --batches 1000 --max-states 1000000` took 10 GB.
3. **Are these slow cases worth tuning?**
   - Working out a route: three-beers.net, with a driver who can go home (the first step listed) but is needed for a last delivery, took 19 s and 710 MB to print its deadlock. With that state as a finish, the search took 1.3 s and 150 MB.
   - Widening many places: 10,000 took 30 s, for three states.
   - `--jams` with 2,000 `finish` lines that name different places took 14 s, against 3 s with one.

### What I tried
- About 7,400 searches of generated nets, against a plain search that I wrote apart from the program, comparing the whole report and the exit code. They had up to 400,000 states, counts up to 2^63 - 1, states of over 150 words, and up to 60 `finish` lines. They ran with and without `--jams` and `--widen`, on 1 to 4 cores, and with `--max-states` at and just under the states needed. All agreed, but for one that ran out of my 60 s on a busy machine, and agreed when run alone.
- Odd text: keywords as names, a name that ends in `-`, steps inside comments, tabs, stray CRs, a second byte-order mark, control characters, other scripts, and signed or oversized counts.
- Input by a link, a named pipe, a pipe that stalls for 70 s, a file whose name isn't UTF-8, and `sample --print` piped into `check -`. Output to a full disk. The edges of each option.
- Large inputs: 1,000 batches, a line of 30,000 steps, a route of 3 million steps, and a count that grows forever.
