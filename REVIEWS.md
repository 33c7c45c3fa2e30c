# Reviews

## 2027-01-08, at 041ed7e
No wrong pixel, damage list or advice was found. There's one bug, which is about time.

### Tried
All of this ran in built programs, on four cores.
- 41,686 random pairs of scenes, larger than the tests', with padded strides, nested fading, scales from 30/120 to 479/120, and windows that end at the monitor's last edge. Every frame and damage list was the plain model's, and every repainted frame was the whole one.
- Full-screen windows on monitors 1 to 4,100 wide, at each scale from 30/120 to 480/120. All were advised the monitor's size, and copied.
- Raising, reversing, swapping and moving up to 10,000 opaque or faded windows on a 4K monitor, which took at most 2 s to find the damage. Also 200,000 ids that differ only in their high bits, two fading trees a million deep, a redrawn rectangle with the extreme Ints, and stretched `:xrgb` buffers with junk in their top bytes.
- slow/import.sh, which passes. With an endless loop put into a copy of the painter, both `stet prove` and `stet add` refuse it.

### Bugs
**1. `damage` takes two and a half minutes when 4,000 windows are on screen and some are restacked.**

The monitor is 3840 by 2160, at 1/1. Every window has its own id, and a 1 by 1 buffer of 0x80404040. From back to front, the recorded scene has:
- 1,920 `:xrgb` columns, each 1 by 2160, at (2i, 0)
- 1,080 `:argb` rows, each 3840 by 1, at (0, 2i)
- 1,000 `:argb` panes, each 3840 by 2160, at (0, 0)

The next scene is the same, with the columns in reverse order. Nothing is listed as redrawn. Call `scene.damage(monitor, record)`.

*The right answer* is an empty list, since the columns don't overlap, in a second or so. README.md says that it takes about a second even when tens of thousands of windows are all restacked, and painting this whole frame takes 1.8 s.

*What it did:* it gave the empty list after 152 s. It took 23 s with 100 panes, 7 s with 10, and 4.5 s with none, where a whole frame is painted in 0.1 s. With 300 of each kind of window, it took 2.8 s.

An ordinary desktop won't look like this, but one client can make these windows, with four bytes of pixels, and freeze the compositor again on each frame. A limit on windows that's chosen from README.md's times wouldn't stop it.

### For the owner to decide
These gaps are named in README.md or NOTES.md, and could hurt a user.
- **One client can stall painting with a shrunk buffer.** It's read again for each piece of its window that can be seen, and not just once for each window, as README.md said. An `:xrgb` buffer of 1 by 16,000,000 in a window of 3840 by 1 is painted in 0.04 s. Behind 1,920 opaque dots, at every other column, it takes 15 s.
- **Taking the advice can panic.** A window that's 2,000,000,000 wide, at 5/4, is advised a width of 2,500,000,000, and passing that to `Buffer` panics. README.md says to test an advised size, but its first example doesn't, and rule 6 says that a huge window can't crash the compositor.
- **Small thumbnails show patterns that aren't there.** Black and white stripes of one pixel should come out near 128. Shrunk 57 times they're 116 and 139 in turn, at 171 times 86 and 169, and at 512 times all 255.
