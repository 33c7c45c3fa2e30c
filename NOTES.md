# Notes

## Open questions about the spec
None.

## Rules that must always hold
1. A monitor's pixel belongs to just the windows that its center is in. So windows that touch logically touch on screen, with no gap or overlap, however they're nested.
2. A buffer that has its window's snapped size, or the size between the window's nearest pixel edges, is copied from the snapped corner without filtering.
3. A stretched window fills its place right to the edge, and a flat color stays that color.
4. A window is advised the monitor whose logical size has most of it, among those that have a pixel of it, if any do. Ties go to the larger scale, and then to the first in the list.
5. A window that takes the advice is sharp on that monitor. If it fills that monitor's logical size, it's advised the monitor's own size, and a buffer of that size is copied pixel for pixel, at every size and scale.
6. A window whose effective opacity is 255 isn't faded at all, and one whose effective opacity is 0 changes no pixel's color.
7. If windows list all that they redrew, a frame that's repainted in just its damage is the same, pixel for pixel, as one that's painted whole.
8. Painting a list of areas writes no pixel outside it.
9. Nothing that a window does crashes the compositor. It may be huge, far away or deeply nested, give any size for its buffer, and list any rectangles, however many or wild.

Rules 2, 3 and 5 are about the pixels that come of copying or stretching, which are faded afterward.

## Other rules
### Placing
- Edges are counted from the monitor's corner, and one that's halfway between two pixel edges goes right or down. The monitor's last logical edge, at the distance that `logical_size` gives, goes to its last pixel edge for every rectangle that ends or begins there, and not just for a full-screen window.
- A buffer is copied exactly when its width and its height each have one of rule 2's lengths, which only differ at that last edge. A length between the two doesn't fit. Any other buffer is stretched over the snapped area.
- A child is in front of its parent, and behind its parent's next sibling. It isn't cut off at its parent's edge.
- Below a scale of 1, a thin window can snap to no pixels. It isn't painted, and is advised to have one.
- Logical positions and sizes are whole numbers, with Wayland's 32 bits. A monitor's sides, and a scale's two terms, go up to 65,535. Monitors aren't rotated or flipped.
- A width, height or stride that's out of range is refused as `:out_of_range`, before anything else about the layout is looked at.

### Advice
- A monitor covers exactly its logical size, in whole units, from its position. So a window that begins at its last logical edge isn't on it. Parts that are behind other windows count.
- A tie goes to the larger scale even if the window fills the other monitor.
- Each child is advised by its own rectangle.

### Colors
- A stretch is bilinear when it enlarges, and an average by area when it shrinks. Its weights are in 256ths, so past 256 times some pixels are skipped.
- A parent fades its children even if it has no buffer or is off the monitor. An effective opacity is rounded to the nearest whole number at each level.
- Fading multiplies each of a pixel's four channels by the effective opacity over 255, to the nearest whole number, with an XRGB pixel's alpha as 255. The result is blended as an ARGB pixel is.
- Colors are mixed as they're stored, with no gamma correction. A sum that's too bright stops at 255.
- The top byte of a frame's pixel means nothing.

### Damage
- The windows that show at a pixel are those that the plan puts there, from the front as far as the first that's XRGB and has an effective opacity of 255. If there's no such window, the background shows too. A pixel is damaged exactly when one of these is true:
  - The windows that show there differ from the record's in their ids, order, planned areas, buffer sizes, formats or effective opacities. A planned area includes any part that's off the monitor.
  - The background shows there, and any of its 32 bits has changed.
  - A window that shows there lists a rectangle that reaches it. A rectangle is cut to the buffer first, and if nothing is left it reaches nothing. In a stretched buffer it's then widened by one buffer pixel on every side, scaled onto the window's area, rounded outward, and cut to that area.
  - A window that shows there has an id that two windows with buffers have in this scene, or that two had in the recorded one. Those count however far they are from the monitor.
- A window at an opacity of 0 causes damage like any other faded window, though no color changes.
- A monitor's position and scale only matter through the plan.
- Each row's runs are as long as possible, and neighboring rows are joined when all their runs are the same. The limit of 256 areas counts them after that.
