# scanring

A descriptor-ring driver for a sawmill's plank scanner, and a simulated scanner to run it on. SPEC.md describes it.
