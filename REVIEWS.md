# Reviews

## 2027-01-07, at 292f169
I found one bug, which is about time. I saw no wrong answer and no panic. Times are from four cores.

### Bug: `--widen` takes minutes when one lane fills late
The input is three-beers.net without its rooms, and with 300 kegs to wash once the order is closed:

    (sed -E 's/ room [0-9]+//; /^finish/d' examples/three-beers.net; cat <<'END'
    place dirty
    place clean
    place closed
    step close: 100 ale.kegs, 100 stout.kegs, 100 lager.kegs -> 300 dirty, closed
    step wash: dirty -> clean
    finish closed = 1, dirty = 0
    END
    ) > tmp/wash.net
    tmp/main check --widen --jams tmp/wash.net

- **The right answer** is "No jam", with 20,170,309 states and `clean room 511`, in about 45 s at most. The washing adds only 301 states, and with `place clean room 511` the same command takes 22 s. README.md says that "each lane that fills near the end costs nearly a whole search", and only `clean` does. Bottling or washing after the brewing is ordinary, and its counts are just what `--widen` is there to find.
- **The program** gave that answer after **136 s**. Without `--jams`, it took 4.5 s against 0.5 s.
- With a second such place after `clean`, it took **247 s** against 21 s. A smaller plant shows it too: `sample --batches 8 --careful`, followed by bottling into 2,400 bottles, took 16 s against 3 s.

### For the owner to decide
README.md names each of these gaps, and I saw each one.
1. **Should "No deadlock" always warn that it may hide a jam?** With `step good: a -> done`, `step bad: a -> stuck`, `step chill: stuck -> stuck` and `finish done = 1`, a batch that starts in `a` can get stuck for good. The report is "No deadlock", with 1 proper finish, exit code 0 and no advice to try `--jams`.
2. **Should a search stop by itself before it fills the machine's memory?** `sample --batches 20` takes 150 MB, but 21 takes 10 GB, and 22, 26, 30, 40 and 100 each passed 11 GB within 8 s, where I stopped them. `--max-states` is a weak guard on a wide net: `sample --batches 1000 --max-states 1000000` took 10 GB.
3. **Are these slow cases worth tuning?**
   - Working out a route: three-beers.net, with a driver who can go home (the first step listed) but is needed for a last delivery, took 19 s and 710 MB to print its deadlock. With that state as a finish, the search took 1.3 s and 150 MB.
   - Widening many places: 10,000 took 30 s, for three states.
   - `--jams` with 2,000 `finish` lines that name different places took 14 s, against 3 s with one.

### What I tried
- About 7,400 searches of generated nets, against a plain search that I wrote apart from the program, comparing the whole report and the exit code. They had up to 400,000 states, counts up to 2^63 - 1, states of over 150 words, and up to 60 `finish` lines. They ran with and without `--jams` and `--widen`, on 1 to 4 cores, and with `--max-states` at and just under the states needed. All agreed, but for one that ran out of my 60 s on a busy machine, and agreed when run alone.
- Odd text: keywords as names, a name that ends in `-`, steps inside comments, tabs, stray CRs, a second byte-order mark, control characters, other scripts, and signed or oversized counts.
- Input by a link, a named pipe, a pipe that stalls for 70 s, a file whose name isn't UTF-8, and `sample --print` piped into `check -`. Output to a full disk. The edges of each option.
- Large inputs: 1,000 batches, a line of 30,000 steps, a route of 3 million steps, and a count that grows forever.
