# Notes

## Open questions
- **Does rule 11 have to cover a feed whose `line` uses a port, in a program that also has a claim about its driver?** Such a claim has the package's proofs made again, and they can't call that `line`. Copying every line would get round it, but not as fast as today. Here either one alone can be released, and README.md says to use ports in `advance` if you want both.

## Rules that must always hold
1. Every line arrives once, whole and in order, however I mix planks and single lines.
2. Nobody touches a buffer that someone else owns, so a line or a plank that I hold never changes under me.
3. No line is left stranded, even if it lands just as interrupts are being re-enabled.
4. However hard the scanner pushes, my other work gets its turn after a bounded amount of polling, and a release takes a bounded time too.
5. When buffers run out, the conveyor is held, and it moves again once I return them.
6. Receiving a line or a plank allocates nothing, and a heavy load takes few interrupts.
7. A plank that I'm given has just its own lines, in order, with none missing but those that I took singly, unless it says that it was cut short.
8. Waiting for a plank never sleeps while one is ready, and a loop of waiting for a plank, polling and taking planks never spins without end.
9. A plank's last line never waits for later lines to be gathered.
10. Gathering 0 lines, every virtual time and count is as it was before lines could be gathered.
11. A program with a correct feed of its own can be released as it's written, with no claims or checks added to the feed.
12. A plank that my feed says it broke off in is never given as whole.

## Other rules
- An empty line is a line, and takes one buffer.
- Gathering 0, any buffer that lands can raise the interrupt, and not just a line's last. A line may be longer than the ring, however many I gather.
- A turn that uses its whole budget leaves the driver polling, even if that emptied the ring. So does one that collects every buffer that the last turn left in the ring, or finds that it left none.
- A grader of lines loops on `wait`, and a grader of planks on `wait_for_plank`. One that takes only planks can spin on `has_work` or `wait`, since an unfinished plank's lines are work to those.
- A ring that may have run out of buffers isn't empty, so any grader can spin on `is_polling` while the ring has none.
- The number of lines to gather isn't a field of `Settings`, so a pattern that takes one apart still builds.
- A line is gathered when its last buffer lands, even if an earlier turn collected its start.
- A buffer that lands just as interrupts are being re-enabled keeps the driver polling, and isn't gathered.
- Running out of buffers ends the gathering even if it's only for a moment, in the middle of a release.
- An interrupt doesn't break into other work. It stays raised until the caller next polls, and is paid for then.
- A line that's longer than all the buffers together stops the scanner for good. There's no way to skip it.
- Holding the conveyor puts off every later line by just as long, and the gaps between them stay the same.
- A release refills the ring at once, and takes virtual time for each descriptor that it refills. Taking and reading a line or a plank take none.
- A plank has at least one line. If I've taken all of its lines singly, the next plank that I get is the one after it.
- A line that's too long doesn't end the plank before it, even as the feed's final line. Only a mark on the line before it does.
- The scanner reads no further than a line that's too long, so it never learns of a break after one.
- A wait fails for want of buffers as soon as the scanner has none, even if its next line isn't due yet.
- While I hold anything, a wait that lacks buffers fails as out of buffers, even if the plank will turn out to be too long.
- The clock holds about 292 years, and running it past that is a panic. So is a line that would be due after that, as soon as the line before it lands.
