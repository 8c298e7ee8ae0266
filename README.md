# scanring

A descriptor-ring driver for a sawmill's plank scanner, and a simulated scanner to run it on. An interrupt starts the driver polling in limited turns, and it goes back to interrupts once the ring is empty. So a grading program gets every scan line, and still has time to plan its cuts. Both sides run on one virtual clock, in nanoseconds, so every run repeats exactly.

## Using it
Add the package with `stet add PATH/TO/scanring mill/scanring`, put `may use Random` below its entry in package.stet, and write a loop like this one.

```stet
import mill/scanring { Driver, Planks, Traffic }

fn main() {
  var driver = Driver(Planks(Traffic { planks: 10 })), bytes = 0
  while driver.wait() {
    _ = driver.poll()
    while driver.next_line() is some(line) {
      for piece in driver.pieces(line) { bytes += piece.size }
      driver.release(take line)
    }

    driver.spend(20_000)  // Plan cuts for 20 microseconds, while the scanner runs on.
  }

  stats = driver.stats()
  Console.print("{stats.delivered_lines} lines, {bytes} bytes, {stats.interrupts} interrupts")
}
```

| Call | What it does |
|-|-|
| `Driver(feed, settings)` | Allocates all the memory. `Settings` has the ring's size, the buffers' count and size, the budget, and what each access costs. |
| `poll()` | Gives the driver one turn, of at most `budget` buffers and `settings.longest_turn()` nanoseconds. |
| `next_line()` | Lends you the oldest whole line, which has a `number()` and a `size()`. |
| `pieces(line)` | The line's bytes where they lie, as one slice for each buffer. `copy_line` joins them in a buffer of yours. |
| `release(take line)` | Returns the line's buffers. You can keep lines, and release them in any order. It takes at most `settings.longest_release()` nanoseconds. |
| `spend(nanos)` | Accounts for your own work. |
| `wait()` | Runs the clock on until the driver has work, or returns false once you've had every line. |
| `now()`, `has_work()`, `stats()` | The clock, whether there's anything to do, and counts of lines, interrupts, turns and holds. |

A program that forgets to release a line, releases it twice or reads it afterward doesn't compile. Giving it to another driver is a panic. To tell its own lines, each driver draws a random id, which affects nothing else, and a driver can't be copied.

When the buffers run out, the scanner holds the conveyor, and the driver keeps polling, so falling behind doesn't bring more interrupts. If you have the buffers that the next line needs, `wait` fails with `OutOfBuffers`, so release a line and carry on. It fails with `LineTooLong` at a line of more than `buffer_count * buffer_size` bytes.

The lines come from a feed. `Planks` makes up bursts from a seed, and `Recording` plays back a list of `Scan { gap, bytes }`. For another source, give your own type the two methods of `Feed`, in feed.stet.

## The demo
`stet build demo/main.stet -o tmp/demo && tmp/demo` grades five million lines in under half a second, with 20 microseconds of planning after each turn. The last column is how much of the time the conveyor was held.

```
 traffic      lines    knots  interrupts    turns  longest turn     clock    held
 trickle     10,000       76      10,000   10,000      2,940 ns  1,021 ms      0%
  steady    100,000      772       6,698    8,402      8,220 ns    420 ms      0%
  bursts  1,000,000    7,890       1,019   33,403     12,240 ns  2,907 ms      6%
   flood  4,000,000   31,644           1  128,338     12,240 ns  4,080 ms     79%
No turn can take more than 12,840 ns.
```

To read the code, start with `Driver.poll` in scanring.stet. machine.stet has the clock, scanner.stet the device, ring.stet the descriptors, buffers.stet who has each buffer, spares.stet the free ones, log.stet those of queued and lent lines, and memory.stet their bytes. The code handles a run of descriptors at once. tests/plain.tests has the same driver written a buffer at a time, which is easier to follow.

## Speed
`stet build bench/main.stet -o tmp/bench && tmp/bench` passes 40 million lines of 200 to 1,400 bytes, half in bursts and half in a flood. That takes about 1.5 seconds on one core of a recent Xeon, and half a megabyte of memory. About half of the time is the simulated scanner copying the 32 GB into buffers. To time another load, give it `tiny`, `trickle`, `short`, `long` or `starved`.

Beside the buffers' bytes, a driver takes 44 bytes for each buffer and 12 for each descriptor.

## What's proved
These hold for all settings, timings and traffic, with either of the package's feeds, and in whatever order you make the calls. They're about calls that return, so they don't rule out a panic. The time limits are in virtual time, and each is for one call.
- **Every line arrives once, whole and in order.** `next_line` gives the scanned lines in order, each with its number and size, and keeps back none that `poll` has completed. `pieces` and `copy_line` give just the bytes that were scanned, and `copy_line` leaves the rest of your buffer alone.
- **`wait` tells the truth.** It returns false only once you've had every scanned line. It reports `LineTooLong` only for a line that can't fit in all the buffers, and only after you've had the lines before it. It reports `OutOfBuffers` only if the next line doesn't fit beside the lines that you hold.
- **A line that you hold never changes.** Its buffers aren't given to the scanner until you release it. The scanner writes only to buffers that it has been given, and a write changes no byte outside its own buffer.
- **Nothing is stranded.** Whenever the ring has a filled buffer, the driver is polling or an interrupt is raised. The next `poll` then collects at least one buffer, and `wait` returns true at once. If `has_work` is false, you've had every line that has landed.
- **A turn is bounded.** `poll` ends, collects at most `budget` buffers, and takes at most `longest_turn()`.
- **So is a release.** It ends, and takes at most `longest_release()`. By default that's 20,480 ns, which is longer than a turn.
- **No buffer is lost.** Each is spare, in the ring, waiting for `next_line` or held by you, and a release returns all of its line's.
- **A held conveyor moves again.** After any call, the driver has no spare buffer that the ring has room for. If the ring had room, a release leaves the scanner with a buffer, and a held scanner that has one fills it in the next `spend`, however short.
- **The driver never sits waiting for an interrupt while the conveyor is held,** or while the scanner has no buffer.
- **The ring gives back each descriptor once and in order,** and neither side changes a descriptor that the other owns.
- **Nothing allocates once the driver is made.**

The claims that a caller relies on are in scanring.stet. To follow their proofs, start with landing.stet.

## What the compiler refuses
Forgetting to release a line, releasing it twice, reading it afterward, keeping a piece while the driver runs, and copying a line or a driver. test/misuse.sh checks that each is still refused.

## What's checked at run time
- A line is checked each time that you read or release it, and one that this driver hasn't lent is a panic. That rests on the drivers' random ids, and two drivers draw the same one about once in 2^63 times.
- `copy_line` panics if your buffer is shorter than the line.
- Indexes and arithmetic that the compiler hasn't proved safe are checked, such as the clock's overflow.

## What's only tested
- **That proper use never panics,** and so that a line that you hold is never refused. Generated callers keep and return lines (tests/model.tests), and test/millions.stet checks every byte of five million lines.
- **That the scanner advances the feed just once for each line, and stops only at its end** or at a line that's too long (tests/feed.tests). The proofs start from the lines that it has had. What `Planks` and `Recording` give is only tested too, and nothing is proved here for a feed of your own.
- **That a caller's whole loop gets to the last line.** The proofs are about one call at a time.
- **The exact times, and the counts in `stats()`.** Handling a run of descriptors is compared with the plain driver, which handles them one by one.
- **That heavy loads take few interrupts,** even if you fall behind (tests/load.tests), and that the polling goes on if the conveyor has been held at any time since the last turn (tests/model.tests).
