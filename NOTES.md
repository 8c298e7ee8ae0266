# Notes

## Rules that must always hold
1. Every line arrives once, whole and in order, however I mix planks and single lines.
2. Nobody touches a buffer that someone else owns, so a line or a plank that I hold never changes under me.
3. No line is left stranded, even if it lands just as interrupts are being re-enabled.
4. However hard the scanner pushes, my other work gets its turn after a bounded amount of polling, and a release takes a bounded time too.
5. When buffers run out, the conveyor is held, and it moves again once I return them.
6. Receiving a line or a plank allocates nothing, and a heavy load takes few interrupts.
7. A plank that I'm given has just its own lines, in order, with none missing but those that I took singly, unless it says that it was cut short. One that my feed says it broke off in always says so.
8. Waiting for a plank never sleeps while one is ready, and a loop of waiting for a plank, polling and taking planks never spins without end.
9. A plank's last line never waits for later lines to be gathered.
10. A program with a correct feed of its own can be released as it's written, with no claims or checks added to the feed. If the program has a claim about its driver, though, it needs a feed whose `line` uses no port.

## Other rules
- A line may be empty, or longer than the ring, however many I gather.
- A turn leaves the driver polling if it uses its whole budget, even if that emptied the ring. So does one that collects every buffer that the last turn left in the ring, or finds that it left none, since the scanner may have run out.
- An interrupt doesn't break into other work. It stays raised until I next poll, and is paid for then.
- A line is gathered when its last buffer lands, even if an earlier turn collected its start.
- A buffer that lands just as interrupts are being re-enabled keeps the driver polling, and isn't gathered.
- Running out of buffers ends the gathering even if it's only for a moment, in the middle of a release.
- Holding the conveyor puts off every later line by just as long, and the gaps between them stay the same.
- A release refills the ring at once, and takes virtual time for each descriptor that it refills. Taking and reading a line or a plank take none.
- A plank has at least one line. If I've taken all of its lines singly, the next plank that I get is the one after it.
- The scanner stops for good at a line that's too long, and there's no way to skip it. So it never learns of an end or a break after that line, and only a mark ends the plank before it.
- A wait fails for want of buffers as soon as the scanner has none, even if its next line isn't due yet.
- The clock holds about 292 years, and running it past that is a panic. So is a line that would be due after that, as soon as the line before it lands.
