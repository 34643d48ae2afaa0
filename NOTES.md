# Notes

## Open questions about the spec
- **Does a passage include an unnumbered leaf that is bound in the middle of it?** We say no: a range is made of numbers, since the binding may be out of order. Such a leaf can be ordered under a numbering that does count it.
- **Can half of a two-page photograph be unreadable?** The spec marks images, so a mark takes both sides away, and both are ordered again.
- **May the facing page decide which of two leaves a number means?** We say no. The image is flagged even if only one of those leaves faces the other page, since the label may be the thing that is wrong.
- **Can a manuscript be rebound between deliveries?** We keep one binding, the present one. An older photograph of sides that no longer face each other is flagged, and has to be entered as two single sides.

## Rules that must always hold
1. A side counts as delivered only when a readable image shows that very side of that very leaf, whatever numbers the order and the delivery used.
2. A two-page photograph counts only for two sides that face each other in the binding.
3. A passage is called complete only when I hold every side of it, and none of its numbers is in doubt.
4. A follow-up order has every missing side, once, and none that I already hold.
5. A number that could mean two leaves is never guessed. It is flagged until a person settles it.
6. A librarian sees and changes only their own library's manuscripts, and nobody does a job that isn't their role's.
