# Notes

## Open questions about the spec
None.

## Rules that must always hold
1. Windows that touch logically touch on screen, with no gap or overlap, however they're nested.
2. A buffer that already matches its snapped size is copied without filtering.
3. A window is advised the monitor whose logical size has most of it, among those that have a pixel of it, if any do. Ties go to the larger scale, and then to the first in the list.
4. A window that takes the advice is sharp on that monitor.
5. A stretched window fills its place right to the edge, and a flat color stays that color.
6. Nothing that a window does, such as being huge, far away or deeply nested, crashes the compositor.
7. A window that fills the monitor that it's advised, at that monitor's logical size, is advised the monitor's own size. A buffer of that size is copied pixel for pixel, at every size and scale.
8. A buffer that has the size between its window's nearest pixel edges is copied too, from the same corner.
9. A monitor's pixel belongs to just the windows that its center is in.
10. If windows list all that they redrew, a frame that's repainted in just its damage is the same, pixel for pixel, as one that's painted whole.
11. Painting a list of areas writes no pixel outside it.
12. No rectangles that a window lists, however many or wild, crash the compositor.
13. A window whose effective opacity is 255 is painted exactly as it would be if there were no fading.
14. A window whose effective opacity is 0 changes no pixel's color.
15. No size that's given for a buffer crashes the compositor.

Fading isn't filtering. Rules 2, 4, 5, 7 and 8 are about the pixels that come of copying or stretching, which are faded afterward.

## Other rules
- An edge goes to the nearest pixel edge, counted from its monitor's corner, and a half goes right or down. But along each axis, the monitor's last logical edge, at the distance that `logical_size` gives, goes to its last pixel edge, for every rectangle that ends or begins there.
- Advice isn't limited to the sizes that a buffer can have. A buffer's width, height or stride, or a frame's stride, that's outside 1 to 2,147,483,647 is refused as `:out_of_range`, before anything else about the layout is looked at.
- A buffer is copied exactly when its width and its height both fit. The snapped length fits, and for a window that ends at the last logical edge, so does the one that reaches the nearest pixel edge. A length between those doesn't.
- A child is in front of its parent, and behind its parent's next sibling. It isn't cut off at its parent's edge.
- "a times b" is a × b / 255, to the nearest whole number. A top-level window's effective opacity is its own. A child's is its parent's effective opacity times its own, even if the parent has no buffer or is off the monitor, so it's rounded at each level.
- Below an effective opacity of 255, each of a pixel's four channels becomes that channel times the opacity, with an XRGB pixel's alpha as 255. The result is blended as an ARGB pixel is.
- For advice, a monitor covers exactly its logical size, in whole units, from its position. So a window that begins at its last logical edge isn't on it. Parts that are behind other windows count.
- A tie goes to the larger scale even if the window fills the other monitor.
- Each child is advised by its own rectangle, and a window that's on no monitor gets no advice.
- Below a scale of 1, a thin window can snap to no pixels. It isn't painted, and is advised to have one.
- A stretch is bilinear when it enlarges, and an average by area when it shrinks. Its weights are in 256ths, so fine patterns lose accuracy when they're shrunk by tens of times, and past 256 times some pixels are skipped. There's no second, finer filter.
- Colors are mixed as they're stored, with no gamma correction. A sum that's too bright stops at 255.
- The top byte of a frame's pixel means nothing. Monitors aren't rotated or flipped.
- Logical positions and sizes are whole numbers, with Wayland's 32 bits. A monitor's sides, and a scale's two terms, go up to 65,535.
- The windows that show at a pixel are those that the plan puts there, from the front as far as the first that's XRGB and has an effective opacity of 255. If there's no such window, the background shows too. Pixels are never compared, and a pixel is damaged exactly when one of these is true:
  - The windows that show there differ from the record's in their ids, order, planned areas, buffer sizes, formats or effective opacities. A planned area includes any part that's off the monitor.
  - The background shows there, and any of its 32 bits has changed.
  - A window that shows there lists a rectangle that reaches it. A rectangle is cut to the buffer first, and if nothing is left it reaches nothing. In a stretched buffer it's then widened by one buffer pixel on every side, scaled onto the window's area, rounded outward, and cut to that area.
  - A window that shows there has an id that two windows with buffers have in this scene, or that two had in the recorded one. Those count however far they are from the monitor.
- A window at an opacity of 0 causes damage like any other faded window, though no color changes.
- With no record, or one from a monitor of another size in pixels, the damage is the whole monitor. A monitor's position and scale only matter through the plan.
- In the damage, each row's runs are as long as possible, and neighboring rows are joined when all their runs are the same. The areas go from top to bottom, and then from left to right. If that makes more than 256, the list is the smallest area that encloses them.
- The compositor limits the number of windows, and the package doesn't.
