# Notes

## Open questions about the spec
- It doesn't say when the growing stops. Here the time-lapse runs from hatching until the animal
  is an adult, so a lean calendar gives a longer life and not a smaller shell.
- In a tight coil, a new whorl wraps an older one and hides it from outside. That's taken to be
  allowed by "never changes shape or color", and so is a camera that pulls back as the shell grows.

## Rules that must always hold
1. Shell that's already laid down never changes shape or color.
2. A wall is added only when the weight limit is crossed.
3. The living space is never smaller than the animal.
4. Chambers are numbered 1, 2, 3 and so on, and each has exactly one closing date.
5. The animal stays afloat: no week ends with it over its weight limit.
6. A pigment band carries on from where the ring before left it.
