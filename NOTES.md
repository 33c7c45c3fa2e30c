# Notes

## Open questions about the spec
- Is "most of it" counted in pixels or in logical area? I chose logical area, since counting pixels would let a dense monitor win with the smaller part of a window. A part that's behind another window still counts, so raising a window doesn't change anyone's advice.
- Is a child cut off at its parent's edge? I chose no, as in Wayland, so a menu can hang out of its window.
- Can a logical position be a fraction? I chose whole numbers, as in Wayland.

## Rules that must always hold
1. Windows that touch logically touch on screen, with no gap or overlap, however they're nested.
2. A buffer that already matches its snapped size is copied without filtering.
3. A window that spans monitors is advised to use the scale of the one that shows most of it.
4. A window that takes the advice is sharp on that monitor.
5. A stretched window fills its place right to the edge, and a flat color stays that color.
6. Nothing that a window does, such as being huge, far away or deeply nested, crashes the compositor.
