# scanring

This package gets scan lines from a sawmill's plank scanner to a grading program, and leaves that program time to plan its cuts. It has a driver and a simulated scanner, which share a ring of descriptors that point to buffers. An interrupt starts the driver polling in short turns, and it goes back to interrupts once the ring is empty. If the buffers run out, the scanner holds the conveyor, so no line is lost.

Both sides run on one virtual clock, which counts nanoseconds, so every run repeats exactly.

## A first grader
Make a program, add the package to it, and let the package draw random numbers.

```sh
stet new grader tool empty
cd grader
stet add PATH/TO/scanring mill/scanring
echo '  may use Random' >> package.stet
```

Put this in src/main.stet. It reads every line of ten made-up planks.

```stet
import mill/scanring { Driver, Planks, Traffic }

fn main() {
  var driver = Driver(Planks(Traffic { planks: 10 })), bytes = 0
  while driver.wait() {
    _ = driver.poll()
    while driver.next_line() is some(line) {
      for piece in driver.pieces(line) { bytes += piece.size }
      driver.release(take line)
    }

    driver.spend(20_000)  // Plan cuts for 20 microseconds, while the scanner runs on.
  }

  stats = driver.stats()
  Console.print("{stats.delivered_lines} lines, {bytes} bytes, {stats.interrupts} interrupts")
}
```

`stet run` then prints this.

```text
10000 lines, 8058699 bytes, 10 interrupts
```

In each round, the grader waits for work, gives the driver one turn, and takes the lines that are complete. A line is lent to it where the scanner wrote it, so the grader releases each one to give the buffers back.

## A grader of whole planks
You can also take all of a plank's lines together. This grader finds how far along each plank its widest line lies.

```stet
import mill/scanring { Driver, Planks, Settings, Traffic }

fn main() {
  // A whole plank has to fit in the buffers, and each of its 1,000 lines takes up to 3.
  var driver = Driver(Planks(Traffic { planks: 3 }), Settings { buffer_count: 3_000 })
  while driver.wait_for_plank() {
    _ = driver.poll()
    while driver.next_plank() is some(plank) {
      first = plank.first_place()
      var widest = driver.line_at(plank, first)
      for place in first + 1..first + plank.line_count() {
        line = driver.line_at(plank, place)
        if line.size > widest.size { widest = line }
      }

      Console.print("plank {plank.number()}: {plank.size()} bytes, widest at {widest.offset} ns")
      driver.release_plank(take plank)
      driver.spend(200_000)  // Plan its cuts.
    }
  }
}
```

```text
plank 0: 792327 bytes, widest at 420500 ns
plank 1: 786389 bytes, widest at 256500 ns
plank 2: 806411 bytes, widest at 175500 ns
```

## What you can rely on
With the package's own feeds, it's **proved** that the scanned lines arrive once, whole and in order, and that a line never changes while you hold it. It's also proved that a line in the ring never waits unnoticed, unless you asked to gather it, that a turn and a release take a bounded virtual time, and that nothing allocates once the driver is made.

The proofs are about one call at a time, and only about calls that return. So it's **only tested** that proper use never panics, and that a whole loop gets to the last line. Only tests show that the scanner reads its feed correctly, that planks end where the feed marked them, that the exact times and counts are right, and that heavy loads take few interrupts. [The full lists](#whats-proved) come after the details of each call.

## Taking lines
| Call | What it does |
|-|-|
| `Driver(feed, settings)` | Allocates all the memory. `Settings` has the ring's size, the buffers' count and size, the budget, and what each access costs. A third argument, `lines_to_gather`, is described below. |
| `poll()` | Gives the driver one turn, of at most `budget` buffers and `settings.longest_turn()` nanoseconds. |
| `next_line()` | Lends you the oldest whole line, which has a `number()` and a `size()`, and tells its `plank_number()`, `place()`, `offset()` and `is_last()`. |
| `pieces(line)` | Gives the line's bytes where they lie, as one slice for each buffer. `copy_line` joins them in a buffer of yours. |
| `release(take line)` | Returns the line's buffers. You can keep lines, and release them in any order. It takes at most `settings.longest_release()` nanoseconds. |
| `spend(nanos)` | Accounts for your own work. |
| `wait()` | Runs the clock on until the driver has work, or returns false once you've had every line. |
| `now()`, `has_work()`, `stats()` | Give the clock, whether there's a line to take or something to poll for, and counts of lines, interrupts, turns and holds. |

When the buffers run out, the driver keeps polling, so falling behind doesn't bring more interrupts. If you have the buffers that the next line needs, `wait` fails with `OutOfBuffers`, so release a line and carry on. It fails with `LineTooLong` at a line of more than `buffer_count * buffer_size` bytes.

## Taking planks
A feed marks a line as its plank's last. If the feed just ends, its final line ends its plank, marked or not. Planks are numbered from 0, and so are the places in each. A line's offset is the sum of the feed's gaps since its plank's first line, and holding the conveyor doesn't change it.

| Call | What it does |
|-|-|
| `next_plank()` | Lends you the oldest plank once `poll` has completed it, less any lines that you took singly. It has a `number()`, a `first_place()`, a `line_count()`, a `size()` in bytes and `is_cut_short()`. |
| `line_at(plank, place)` | Gives a `LineInfo`, with all that a single line tells. Any place takes the same few steps to find, and one that the plank doesn't have is a panic. |
| `pieces_at(plank, place)` | Gives that line's bytes where they lie. `copy_line_at` joins them in a buffer of yours. |
| `release_plank(take plank)` | Returns all of its buffers, within `settings.longest_release()`. You can keep planks and lines, and release them in any order. |
| `wait_for_plank()` | Runs the clock on until a plank is ready or there's something to poll for, or returns false once you've had every line. |

All of a plank has to be in the buffers at once. A line takes its size divided by `buffer_size`, rounded up, and at least one. So `buffer_count` has to be at least the sum of that over your longest plank, plus the buffers of whatever you hold meanwhile. For the default traffic, a plank takes about 2,060, and never more than 3,000, so the default 512 is too few. Double it to keep one plank while the next arrives. The ring needn't grow.

If `wait_for_plank` can't go on for want of buffers, it fails with `OutOfBuffers` if you hold a line or a plank, and otherwise with `PlankTooLong`, which has the `plank_number`. Nothing is lost, so take and release lines singly until the rest fits. If a line that's too long stops the scanner, the untaken lines of its plank before it come as a plank that's cut short, and then either wait fails with `LineTooLong`.

## Which loop to write
| Your grader takes | Loop on | And in each round |
|-|-|-|
| Lines | `while driver.wait()` | Poll, and take every line. |
| Planks | `while driver.wait_for_plank()` | Poll, and take every plank. |

If it takes some of each, use either row, and take at least what that row says. These other loops can spin for good:
- **A loop on `has_work()` or `wait()`, if you take only planks.** Both count the lines of an unfinished plank as work, so they stay true, and the clock never runs on to the rest of it.
- **A loop on `is_polling`, whatever you take.** The driver keeps polling while the ring has no buffers, and only a release gives it more.
- **A loop that catches a wait's failure and just waits again.** After `OutOfBuffers`, release something first. After `PlankTooLong`, take and release a line. After `LineTooLong`, stop.

`has_work()` and `is_polling` never run the clock on, so they can also be false while the feed has more. Only a wait tells you that you've had every line.

## Feeds
The lines come from a feed. `Planks` makes up bursts from a seed, and marks each plank's last line. `Recording` plays back a list of `Scan { gap, bytes }`, and has `mark_last(line_number)`.

For another source, give your own type the methods `advance` and `line` of `Feed`, in feed.stet, and add `is_marked_last` if it marks its planks. The scanner calls `line` only for the line that `advance` last moved to, so it needs no check of its own, and your program can be released with no claims.

**A program with a claim about its driver needs a feed whose `line` uses no port,** so do any reading or logging in `advance`. That's because a claim on a function that takes a driver has your release prove the package's claims again for your feed, which can take a minute or two.

### When a feed breaks off
A feed that can't give its next line returns none from `advance`, and adds a method `has_broken_off` that's then true. The scanner asks once, straight after that none. A recording has `break_off_after_scans()`. A feed that wraps another has to pass the answer on.

Every line before the break arrives, and is last only if it was marked. The untaken lines of an unfinished plank, if any, come as a plank that's cut short. Once you've had every line, either wait returns false. Every time and count is as if the feed had ended there.

So to tell a break from a normal finish, ask `driver.has_feed_broken_off()` after your loop. It's true from the moment that the line before the break lands, or from the start if there's none.

## Gathering lines for each interrupt
A grader that keeps up with the scanner is interrupted for every line. To have that time back, tell the driver how many lines to gather, which can be any number from 0 up.

```stet
var driver = Driver(Planks(Traffic { line_gap: 5_000 }), Settings {}, lines_to_gather: 20)
```

At 0, the default, any buffer that lands raises the interrupt. Above 0, it's raised as soon as the ring has that many whole lines, or a plank's last line has landed whole. It's also raised if the scanner can't go on, because it has filled its last buffer or come to a line that's too long. Polling then goes just as it does at 0, and the count starts afresh once the driver is back on interrupts.

Lines that are being gathered count as scanned, but aren't work. `poll` collects nothing and takes no time, and either wait runs the clock on to the interrupt.

**What it saves, and what it costs.** These figures are for 100 planks with 5,000 ns between lines, the default settings, and a grader with no work of its own. The last column is the longest time from a line's landing whole to the end of the poll that completes it.

| `lines_to_gather` | Interrupts | Clock spent in polls | Longest delay |
|-:|-:|-:|-:|
| 0 | 100,000 | 38% | 2,740 ns |
| 5 | 20,000 | 11% | 26,060 ns |
| 20 | 4,800 | 6% | 111,480 ns |

Gathering n, a line waits for at most n - 1 more to land, which takes their gaps and the time to write their buffers. There's no timer, so if the conveyor pauses in the middle of a plank, the gathered lines wait out the pause. A plank's last line never waits for later ones, though the poll has to collect the lines before it first.

Keep n lines well within the ring, and within the buffers that you don't hold. The default ring always has room for 85 of the default traffic's lines. With more, it may be a full ring that raises the interrupt, and the conveyor may be held until you poll.

## The demo, and speed
`stet build demo/main.stet -o tmp/demo && tmp/demo` grades five million lines in about half a second, with 20 microseconds of planning after each turn. The last column is how much of the time the conveyor was held.

```
 traffic      lines    knots  interrupts    turns  longest turn     clock    held
 trickle     10,000       76      10,000   10,000      2,940 ns  1,021 ms      0%
  steady    100,000      772       6,698    8,402      8,220 ns    420 ms      0%
  bursts  1,000,000    7,890       1,019   33,403     12,240 ns  2,907 ms      6%
   flood  4,000,000   31,644           1  128,338     12,240 ns  4,080 ms     79%
No turn can take more than 12,840 ns.
```

`stet build bench/main.stet -o tmp/bench && tmp/bench` passes 40 million lines of 200 to 1,400 bytes, half in bursts and half in a flood. That takes about 2.5 seconds on one core of a shared Xeon, and half a megabyte of memory. About half of the time is the simulated scanner's copying. To time another load, give it `tiny`, `trickle`, `short`, `long` or `starved`.

Beside the buffers' bytes, a driver takes 81 bytes for each buffer and 12 for each descriptor.

## Mistakes that are caught
The compiler refuses a program that forgets to release a line or a plank, releases it twice or reads it afterward. It also refuses one that keeps a piece while the driver runs, or copies a line, a plank or a driver. test/misuse.sh checks that each is still refused.

These are checked as the program runs, and each is a panic:
- You read or release a line or a plank that this driver hasn't lent.
- You ask for a place that a plank doesn't have. The line that's found for a place is also checked to be the right one, on every call.
- You give `copy_line` or `copy_line_at` a buffer that's shorter than the line.
- An index or a sum that the compiler hasn't proved safe goes out of range, as when the clock overflows.

**Don't make drivers under a seeded or fixed `Random`.** To tell its own lines, each driver draws a random id, which affects nothing else, so runs repeat exactly without a seed. Two drivers that draw the same id can't be told apart, and one may take the other's line or plank for its own, with no panic. Without a seed, that happens about once in 2^63 times.

## What's proved
These hold for all settings, timings and traffic, however many lines you gather, with either of the package's feeds, and in whatever order you make the calls. They're about calls that return, so they don't rule out a panic. The time limits are in virtual time, and each is for one call.

Two things that the rules below lean on are only tested: that the scanner labels as last just the lines that your feed marked, along with the final one of a feed that ends without breaking off, and that a wait stops the clock at the interrupt, and no later.
- **Every line arrives once, whole and in order.** `next_line` and `next_plank` between them give the scanned lines in order, each with its number and size, and `next_line` keeps back none that `poll` has completed. `pieces`, `copy_line` and their forms for a plank give just the bytes that were scanned, and a copy leaves the rest of your buffer alone.
- **A plank has just its own lines.** It starts at the first line that you haven't had, and its lines have its number and one place after another. It ends at the first line that's labeled as last, or else it says that it's cut short, and either the next line really is too long or it has the last line before a break. Its counts of lines and bytes are right. `next_plank` gives it just when `poll` has completed that much, and takes no time.
- **`wait` tells the truth.** It returns false only once you've had every scanned line. It reports `LineTooLong` only for a line that can't fit in all the buffers, and only after you've had the lines before it. It reports `OutOfBuffers` only if the next line doesn't fit beside the lines that you hold.
- **`wait_for_plank` tells the truth too,** with the same rules for false and `LineTooLong`. It returns true at once if a plank is ready. It lacks buffers only if the rest of the oldest plank doesn't fit beside what you hold, and then reports `OutOfBuffers` if you hold anything, and otherwise `PlankTooLong` with that plank's number.
- **A wait doesn't wake you for nothing.** When one returns true, there's something to poll for, or else a line is ready for `wait`, or a plank for `wait_for_plank`. After at most two polls in a row that collect nothing, either there's nothing to poll for or the next collects a buffer.
- **A line that you hold never changes,** alone or in a plank. Its buffers aren't given to the scanner until you release it. The scanner writes only to buffers that it has been given, and a write changes no byte outside its own buffer.
- **Nothing is stranded.** Whenever the ring has a filled buffer and lines aren't being gathered, the driver is polling or an interrupt is raised. The next `poll` then collects at least one buffer, and `wait` returns true at once. If `has_work` is false, you've had every line that has landed, but for those that are being gathered.
- **A plank's last line never waits for later lines to be gathered.** Gathering is over once the ring has a line that's labeled as last. It's also over once the ring has as many whole lines as you asked for, or the scanner has no buffer or no next line that fits. At 0, nothing is ever gathered.
- **The interrupt isn't early.** It's raised only for one of those reasons, or when the scanner has filled every buffer that the ring had at the end of the last turn.
- **Lines that are being gathered aren't work.** They don't make `has_work` true, `poll` changes nothing, and either wait ends and returns true.
- **A break strands nothing.** Once `has_feed_broken_off` is true, every line that the feed gave has landed, and none is being gathered.
- **A turn is bounded.** `poll` ends, collects at most `budget` buffers, and takes at most `longest_turn()`.
- **A release is bounded,** of a line or a plank. It ends, and takes at most `longest_release()`. By default that's 20,480 ns, which is longer than a turn.
- **No buffer is lost.** Each is spare, in the ring, waiting to be taken or held by you, and a release returns all of its line's or plank's.
- **A held conveyor moves again.** After any call, the driver has no spare buffer that the ring has room for. If the ring had room, a release leaves the scanner with a buffer, and a held scanner that has one fills it in the next `spend`, however short.
- **The driver never sits waiting for an interrupt while the conveyor is held,** or while the scanner has no buffer.
- **The ring gives back each descriptor once and in order,** and neither side changes a descriptor that the other owns.
- **Nothing allocates once the driver is made.**

## What's only tested
- **That proper use never panics,** and so that a line that you hold is never refused, and a plank's is always found. Generated callers keep and return lines and planks (tests/model.tests). test/millions.stet checks every byte of five million lines, and test/many_planks.stet of ten million in planks of up to a million.
- **That the lines labeled as last are the ones that the feed marked, and every offset** (tests/labels.tests, tests/model.tests). That includes a break's not making a line last, and so that a plank that's broken off is never given as whole. The proofs about planks start from the labels.
- **That the scanner advances the feed just once for each line, and stops only at its end** or at a line that's too long (tests/feed.tests). The proofs start from the lines that it has had. What `Planks` and `Recording` give is only tested too, and nothing is proved here for a feed of your own.
- **That a program with a feed of its own can be released.** test/own_feeds.sh releases three, and test/own_claims.sh one that has claims about its driver. proved.stet also makes the proofs for a feed that may panic, loop and recurse, so that they don't come to need more of yours.
- **That `has_feed_broken_off` turns true just when it should** (tests/model.tests).
- **That a caller's whole loop gets to the last line,** with either of the loops above (tests/loops.tests, tests/model.tests). The proofs are about one call at a time.
- **The exact times, and the counts in `stats()`.** Handling a run of descriptors is compared with the plain driver, which handles them one by one. That covers a wait's stopping at the very moment of the interrupt, however many lines are gathered, and a break's changing no time or count. tests/gathering.tests, tests/breaks.tests and tests/edges.tests have worked cases.
- **That heavy loads take few interrupts,** even if you fall behind (tests/load.tests), and that the polling goes on if the conveyor has been held at any time since the last turn (tests/model.tests).

## Reading and changing the code
Start with `Driver.poll` in scanring.stet. The code handles a run of descriptors at once, and tests/plain.tests has the same driver written a buffer at a time, which is easier to follow. The claims that a caller relies on are in scanring.stet and driver/. To follow their proofs, start with landing.stet.

- driver/ has the settings, the calls for waiting, lines and planks, and the claims' vocabulary.
- machine.stet has the clock and the hardware, and ring.stet has the descriptors.
- scanner.stet is the device. interrupt.stet says when it interrupts, and holds.stet counts its holds. Its lines come from feed.stet and traffic.stet.
- buffers.stet says who has each buffer. spares.stet has the free ones, log.stet those of queued and lent lines, and memory.stet their bytes.
- labels.stet says where each line lies on its plank, and bundles.stet lends a plank's lines together.
- The tests share the recordings in helpers.tests and the callers in tests/graders.tests.

NOTES.md has the rules that must always hold, and the finer points of behavior.
