# Notes

## Open questions about the spec
None.

## Rules that must always hold
1. Windows that touch logically touch on screen, with no gap or overlap, however they're nested.
2. A buffer that already matches its snapped size is copied without filtering.
3. A window that spans monitors is advised to use the scale of the one that shows most of it.
4. A window that takes the advice is sharp on that monitor.
5. A stretched window fills its place right to the edge, and a flat color stays that color.
6. Nothing that a window does, such as being huge, far away or deeply nested, crashes the compositor.
7. A window that fills a monitor at its logical size is advised the monitor's own size there, and a buffer of that size is copied pixel for pixel, at every size and scale.
8. A buffer that has the size between its window's nearest pixel edges is copied too, from the same corner.
9. A monitor's pixel belongs to just the windows that its center is in.

## Other rules
- An edge goes to the nearest pixel edge, counted from its monitor's corner, and a half goes right or down. But along each axis, the monitor's last logical edge, at the distance that `logical_size` gives, goes to its last pixel edge, for every rectangle that ends or begins there.
- A buffer is copied exactly when its width and its height both fit. The snapped length fits, and for a window that ends at the last logical edge, so does the one that reaches the nearest pixel edge. A length between those doesn't.
- A child is in front of its parent, and behind its parent's next sibling. It isn't cut off at its parent's edge.
- "Most of it" is logical area, and parts that are behind other windows count. A monitor with no pixel of the window loses to any that has one.
- If monitors show equal parts of a window, the larger scale wins, and then the first in the list.
- Each child is advised by its own rectangle, and a window that's on no monitor gets no advice.
- Below a scale of 1, a thin window can snap to no pixels. It isn't painted, and is advised to have one.
- A stretch is bilinear when it enlarges, and an average by area when it shrinks. Its weights are in 256ths, so fine patterns lose accuracy when they're shrunk by tens of times, and past 256 times some pixels are skipped. There's no second, finer filter.
- Colors are mixed as they're stored, with no gamma correction. A sum that's too bright stops at 255.
- The top byte of a frame's pixel means nothing. Monitors aren't rotated or flipped.
- Logical positions and sizes are whole numbers, with Wayland's 32 bits. A monitor's sides, and a scale's two terms, go up to 65,535.
- The compositor limits the number of windows, and the package doesn't.
