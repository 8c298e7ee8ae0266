# scanring

A descriptor-ring driver for a sawmill's plank scanner, and a simulated scanner to run it on. An interrupt starts the driver polling in limited turns, and it goes back to interrupts once the ring is empty. So a grading program gets every scan line, and still has time to plan its cuts. Both sides run on one virtual clock, in nanoseconds, so every run repeats exactly.

## Using it
Add the package with `stet add PATH/TO/scanring mill/scanring`, put `may use Random` below its entry in package.stet, and write a loop like this one.

```stet
import mill/scanring { Driver, Planks, Traffic }

fn main() {
  var driver = Driver(Planks(Traffic { planks: 10 })), bytes = 0
  while driver.wait() {
    _ = driver.poll()
    while driver.next_line() is some(line) {
      for piece in driver.pieces(line) { bytes += piece.size }
      driver.release(take line)
    }

    driver.spend(20_000)  // Plan cuts for 20 microseconds, while the scanner runs on.
  }

  stats = driver.stats()
  Console.print("{stats.delivered_lines} lines, {bytes} bytes, {stats.interrupts} interrupts")
}
```

| Call | What it does |
|-|-|
| `Driver(feed, settings)` | Allocates all the memory. `Settings` has the ring's size, the buffers' count and size, the budget, and what each access costs. |
| `poll()` | Gives the driver one turn, of at most `budget` buffers and `settings.longest_turn()` nanoseconds. |
| `next_line()` | Lends you the oldest whole line, which has a `number()` and a `size()`. |
| `pieces(line)` | The line's bytes where they lie, as one slice for each buffer. `copy_line` joins them in a buffer of yours. |
| `release(take line)` | Returns the line's buffers. You can keep lines, and release them in any order. It takes at most `settings.longest_release()` nanoseconds. |
| `spend(nanos)` | Accounts for your own work. |
| `wait()` | Runs the clock on until the driver has work, or returns false once you've had every line. |
| `now()`, `has_work()`, `stats()` | The clock, whether there's anything to do, and counts of lines, interrupts, turns and holds. |

A program that forgets to release a line, releases it twice or reads it afterward doesn't compile. Giving it to another driver is a panic. To tell its own lines, each driver draws a random id, which affects nothing else, and a driver can't be copied.

When the buffers run out, the scanner holds the conveyor. If that's because you have them, `wait` fails with `OutOfBuffers`, so release a line and carry on. It fails with `LineTooLong` at a line of more than `buffer_count * buffer_size` bytes.

The lines come from a feed. `Planks` makes up bursts from a seed, and `Recording` plays back a list of `Scan { gap, bytes }`. For another source, give your own type the two methods of `Feed`, in feed.stet.

## The demo
`stet build demo/main.stet -o tmp/demo && tmp/demo` grades five million lines in under half a second, with 20 microseconds of planning after each turn. The last column is how much of the time the conveyor was held.

```
 traffic      lines    knots  interrupts    turns  longest turn     clock    held
 trickle     10,000       76      10,000   10,000      2,940 ns  1,021 ms      0%
  steady    100,000      772       6,698    8,402      8,220 ns    420 ms      0%
  bursts  1,000,000    7,890       1,019   33,403     12,240 ns  2,907 ms      6%
   flood  4,000,000   31,644           1  128,338     12,240 ns  4,080 ms     79%
No turn can take more than 12,840 ns.
```

To read the code, start with `Driver.poll` in scanring.stet. machine.stet has the clock, scanner.stet the device, ring.stet the descriptors, buffers.stet who has each buffer, and memory.stet their bytes. The code handles a run of descriptors at once. tests/plain.tests has the same driver written a buffer at a time, which is easier to follow.

## Speed
`stet build bench/main.stet -o tmp/bench && tmp/bench` passes 40 million lines of 200 to 1,400 bytes, half in bursts and half in a flood. That takes about 1.5 seconds on one core of a recent Xeon, and half a megabyte of memory. About half of the time is the simulated scanner copying the 32 GB into buffers. To time another load, give it `tiny`, `trickle`, `short`, `long` or `starved`.

Beside the buffers' bytes, a driver takes 44 bytes for each buffer and 12 for each descriptor.

## What's proved
These hold for all settings, timings and traffic. They don't rule out a panic, which is only tested.
- **Nothing is stranded in the ring.** Whenever it has a filled buffer, the driver is polling or an interrupt is raised. The next `poll` then collects at least one buffer, and `wait` neither sleeps nor says that all is done.
- **A turn is bounded.** `poll` ends, collects at most `budget` buffers, and takes at most `longest_turn()` of virtual time. That assumes that the feed's own methods return.
- **So is a release.** It ends, and takes at most `longest_release()`.
- **The ring gives back each descriptor once and in order,** and neither side changes a descriptor that the other owns.
- **The scanner writes only to buffers whose descriptors it owns.**
- **The driver keeps no spare buffer while the ring has room for it,** after any call.
- **Nothing allocates once the driver is made,** with either of the package's feeds.

## What's checked at run time, or only tested
- A line is checked each time that you read or release it, and one that the driver hasn't lent is a panic.
- That a buffer is never in two places, such as in the ring and in a line that you hold, is only tested.
- That whole lines arrive once and in order, with the right bytes, is only tested, since splitting lines and joining their buffers isn't proved. Generated callers that keep and return lines are compared with the plain list of what was scanned (tests/model.tests), and test/millions.stet checks every byte of five million lines.
- That handling a run of descriptors gives the same times and counts as handling them one by one is only tested, against the plain driver.
- That all of a released line's buffers become spare, that the conveyor then moves again, and that heavy loads take few interrupts, are only tested.
