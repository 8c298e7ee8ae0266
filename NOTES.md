# Notes

## Open questions
- **Is a ring that has run out of buffers "empty"?** SPEC.md re-enables interrupts once the ring is empty, and also wants few of them under load. Here the driver goes on polling if the scanner may have run out, since a grader that had fallen behind would otherwise be interrupted for every line. That can cost one more turn, and a `while driver.is_polling` loop doesn't end while the ring has no buffers, so loop on `has_work` or `wait`.
- **Should interrupts be delayed, to gather lines?** Here they aren't, so a caller that always keeps up with the scanner gets one for every line or few. With no other work, and 2 microseconds between lines, 100,000 lines take 50,000. A delay would save most of those, but each line would arrive later.
- **Should an interrupt break into other work?** SPEC.md doesn't say. Here it doesn't: it stays raised until the caller next polls, and is paid for then.
- **What about a line that's longer than all the buffers together?** It could never arrive whole. Here the scanner stops at it, every earlier line is still delivered, and then the caller gets a failure that names the line. There's no way to skip it and go on.
- **Is catching another driver's line worth a grant?** Two drivers can be alike in everything, so only a random id tells their lines apart. Here each draws one, and so a program that imports the package has to grant it `Random`. Without that, such a line could be read as the wrong bytes, unnoticed.
- **Should a release fit in the polling budget?** SPEC.md bounds only polling. Here a release refills the ring at once, so that the conveyor isn't held while buffers are spare. It has a bound of its own, which can be longer than a turn's.

## Rules that must always hold
1. Every line arrives once, whole and in order.
2. Nobody touches a buffer that someone else owns, so a line that I hold never changes under me.
3. No line is left stranded, even if it lands just as interrupts are being re-enabled.
4. However hard the scanner pushes, my other work gets its turn after a bounded amount of polling, and a release takes a bounded time too.
5. When buffers run out, the conveyor is held, and it moves again once I return them.
6. Receiving a line allocates nothing, and a heavy load takes few interrupts.

## Other rules
- An empty line is a line, and takes one buffer.
- Any buffer that lands can raise the interrupt, and not just a line's last. So a line may be longer than the ring.
- A turn that uses its whole budget leaves the driver polling, even if that emptied the ring. So does one that collects every buffer that the last turn left in the ring, or finds that it left none.
- Holding the conveyor puts off every later line by just as long, and the gaps between them stay the same.
- `release` takes virtual time, for each descriptor that it refills. Taking and reading a line take none.
- The clock holds about 292 years, and running it past that is a panic. So is a line that would be due after that, as soon as the line before it lands.
