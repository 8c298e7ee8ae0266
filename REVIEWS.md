# Reviews

## 2027-01-07, at 625308a
One bug was found, in shipping a program that uses the package. No line was lost, changed or stranded in any run.

### Bug: a correct feed of your own can make `stet release` fail
**Input.** Make a program with `stet new . tool`, add the package as README.md says, and use this as src/main.stet.

```stet
import mill/scanring { Driver, Feed, Nanos }

type Capture { rows: List<List<u8>>, gaps: List<Nanos>, at: Int = -1 }

Capture is Feed {
  fn advance(edit self) -> Nanos? {
    @at += 1
    @gaps.get(@at)
  }

  fn line(self) -> [u8] { @rows[@at] }
}

fn main() {
  var driver = Driver(Capture { rows: [[1, 2], [3]], gaps: [10, 20] })
  while driver.wait() {
    _ = driver.poll()
    while driver.next_line() is some(line) { driver.release(take line) }
  }

  Console.print("{driver.stats().delivered_lines} lines")
}
```

**The right answer.** It's released, and prints `2 lines`. SPEC.md asks for a package that other programs import. README.md and feed.stet ask nothing of a feed but `advance` and `line`, and README.md says that nothing is proved for a feed of your own. The program makes no claim, and with the package as it was at 1896303, it's released.

**What happened.** `stet check` passes, and `stet build` gives a program that prints `2 lines`. But nothing can be shipped:

```
release: FAILED: the claim at deps/mill.scanring/buffers.stet:87 isn't proved.
  It couldn't prove that `@rows[@at]` is in range at main.stet:11 (in `Capture.line`).
```

Feeds that read length-prefixed records, or a text's words, fail in the same way, and `stet prove` fails on one that reads a file's lines. Others pass, such as one whose `line` just returns a field. The last two tickets didn't bring this in, since d5ef284 has it too.

### For the owner to decide
These are all in README.md or NOTES.md already, and each could hurt a user.
- **Gathered lines wait out a pause of any length.** Gathering 20, with an hour before a plank's second line, its first line arrived an hour late. The ticket asks for no timer.
- **One line that's too long ends the run.** At the defaults, after a line of 262,145 bytes, `wait` fails with `LineTooLong`, and no later line can be had.
- **A `while driver.is_polling` loop can spin for good.** With 600 lines and none taken, it was still going after a million polls.
- **A gap of `Int.max_value()`, meant as "never", is a panic.** It comes as the line before it lands, so that line never arrives either.

### What was tried
- 500,000 generated runs of the built package, with a feed of the reviewer's own and callers that mix lines and planks, hold them and release them in any order. They had rings of 1 to 1,000, costs of 0, tied times, empty and too-long lines, and 0 to `Int.max_value()` lines to gather. Bytes, labels, failures, the time limits and the moment at which each wait woke all matched answers worked out from the feed.
- Gathering 0, 100,000 such runs gave the same times and counts after every call as 18d98e4, from before gathering.
- Four million lines took under a second with each of: a ring of 1 or a million, a budget of 1 or no limit, a million lines held, a grader that falls behind, and five amounts to gather. Two lines of 4.4 GB passed too.
- README.md's two programs work from another project, and its table's interrupts and delays are right.
- Three slips were put in a copy, to see what the proofs catch. A wrong size for a plank is caught, though `stet prove` prints "Not proved" for the steps of that loop in bundles.stet. A wait that sleeps a second past the interrupt isn't, and nor is a scanner that ignores the feed's marks. README.md lists both as only tested.

## 2027-01-07, again, at b680af4
No new bug was found. The one above is still there: its program still can't be released.

### For the owner to decide
None of these breaks a stated rule, and each could hurt a user.
- **A feed can't report that it failed, so a plank that's broken off looks whole.** `advance` isn't allowed to fail, and the driver never gives the feed back. So a feed that can't read its input has to panic or end, and its final line then ends the plank. With a file for each line, planks of 5 and the eighth of ten files missing, a grader got a plank of 5 lines, one of 2 that wasn't cut short, and then false from the wait.
- **A grader that takes only planks spins for good if it loops on `has_work` or `wait`.** NOTES.md says "Loop on `has_work` or a wait", but only `wait_for_plank` will do, since the others count an unfinished plank's lines as work. With one plank, 5,000 ns between lines and 3,000 buffers, a million rounds of `poll` and `next_plank` left the clock at 2,002,880 ns, with one line scanned. The ticket for planks asked for `wait` to be like this.
- **Under a seeded `Random`, a driver can take another's line for its own.** README.md says that the check rests on random ids. Two drivers were each made under a provider with the same seed, as someone who wants runs to repeat might do, and each lent its first line. Asked for the other's line, one gave the bytes of its own, and both wrong releases went through without a panic.

### What was tried
- 100,000 generated runs, each repeated with one thing changed: all times multiplied by 1,000, lines and buffers 7 times as large, each `spend` cut in two, or a start 285 years into the clock. Times and all the counts agreed after every call, and the bytes were right. The final line always landed in the call that the gaps, the transfers and `held_time` add up to.
- 500 of those runs gave the same results through `stet run`, under valgrind, and as a library for Python, JavaScript and WebAssembly.
- The compiler refuses each way that was tried of dropping a line, such as through a List, a Deque, a Map, a Box, an optional or a failing `wait`. It also refuses reading a list of pieces after the release.
- `stet release` passes for the package, for README.md's two programs, and for callers with a recording, five drivers in tasks, a `never allocates` claim, or a feed that wraps `Planks`, draws random gaps or reads files. `stet prove deps` passes in a program that imports it.
- 4,320 mixes of ring, buffers, budget, traffic, work and gathering delivered every line, and each flood took one interrupt.
- Four million recorded lines, in planks of 1 to 500,000, took under 6 seconds with up to a million planks held, released at random and read at random places.
- The demo prints README.md's table exactly, and the benchmark's time and memory are as it says.
