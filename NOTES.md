# Notes

## Open questions
- **Should an interrupt break into other work?** SPEC.md doesn't say. Here it doesn't: it stays raised until the caller next polls, and is paid for then.
- **What about a line that's longer than all the buffers together?** It could never arrive whole. Here the scanner stops at it, every earlier line is still delivered, and then the caller gets a failure that names the line.

## Rules that must always hold
1. Every line arrives once, whole and in order.
2. Nobody touches a buffer that someone else owns, so a line that I hold never changes under me.
3. No line is left stranded, even if it lands just as interrupts are being re-enabled.
4. However hard the scanner pushes, my other work gets its turn after a bounded amount of polling.
5. When buffers run out, the conveyor is held, and it moves again once I return them.
6. Receiving a line allocates nothing, and a heavy load takes few interrupts.
