# Notes

## Open questions
- **Should an interrupt break into other work?** SPEC.md doesn't say. Here it doesn't: it stays raised until the caller next polls, and is paid for then.
- **What about a line that's longer than all the buffers together?** It could never arrive whole. Here the scanner stops at it, every earlier line is still delivered, and then the caller gets a failure that names the line.

## Rules that must always hold
1. Every line arrives once, whole and in order.
2. Nobody touches a buffer that someone else owns, so a line that I hold never changes under me.
3. No line is left stranded, even if it lands just as interrupts are being re-enabled.
4. However hard the scanner pushes, my other work gets its turn after a bounded amount of polling.
5. When buffers run out, the conveyor is held, and it moves again once I return them.
6. Receiving a line allocates nothing, and a heavy load takes few interrupts.

## Other rules
- An empty line is a line, and takes one buffer.
- Any buffer that lands can raise the interrupt, and not just a line's last. So a line may be longer than the ring.
- A turn that uses its whole budget leaves the driver polling, even if that emptied the ring.
- Interrupts aren't delayed to gather lines. A caller that always keeps up with the scanner gets one for every few lines.
- Holding the conveyor puts off every later line by just as long, and the gaps between them stay the same.
- `release` takes virtual time, for each descriptor that it refills. Taking and reading a line take none.
- The clock holds about 292 years, and running it past that is a panic.
- Giving a driver another driver's line is a panic, unless it has itself lent a line with the same number in the same buffer. Then it takes the line for that one.
