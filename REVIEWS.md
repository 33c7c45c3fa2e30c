# Reviews
The bugs below have all been fixed. Of the questions for the owner, the first two were fixed too, and the filter for thumbnails stays as it is.

## 2027-01-08, at 041ed7e
No wrong pixel, damage list or advice was found. There's one bug, which is about time.

### Tried
All of this ran in built programs, on four cores.
- 41,686 random pairs of scenes, larger than the tests', with padded strides, nested fading, scales from 30/120 to 479/120, and windows that end at the monitor's last edge. Every frame and damage list was the plain model's, and every repainted frame was the whole one.
- Full-screen windows on monitors 1 to 4,100 wide, at each scale from 30/120 to 480/120. All were advised the monitor's size, and copied.
- Raising, reversing, swapping and moving up to 10,000 opaque or faded windows on a 4K monitor, which took at most 2 s to find the damage. Also 200,000 ids that differ only in their high bits, two fading trees a million deep, a redrawn rectangle with the extreme Ints, and stretched `:xrgb` buffers with junk in their top bytes.
- slow/import.sh, which passes. With an endless loop put into a copy of the painter, both `stet prove` and `stet add` refuse it.

### Bugs
**1. `damage` takes two and a half minutes when 4,000 windows are on screen and some are restacked.**

The monitor is 3840 by 2160, at 1/1. Every window has its own id, and a 1 by 1 buffer of 0x80404040. From back to front, the recorded scene has:
- 1,920 `:xrgb` columns, each 1 by 2160, at (2i, 0)
- 1,080 `:argb` rows, each 3840 by 1, at (0, 2i)
- 1,000 `:argb` panes, each 3840 by 2160, at (0, 0)

The next scene is the same, with the columns in reverse order. Nothing is listed as redrawn. Call `scene.damage(monitor, record)`.

*The right answer* is an empty list, since the columns don't overlap, in a second or so. README.md says that it takes about a second even when tens of thousands of windows are all restacked, and painting this whole frame takes 1.8 s.

*What it did:* it gave the empty list after 152 s. It took 23 s with 100 panes, 7 s with 10, and 4.5 s with none, where a whole frame is painted in 0.1 s. With 300 of each kind of window, it took 2.8 s.

An ordinary desktop won't look like this, but one client can make these windows, with four bytes of pixels, and freeze the compositor again on each frame. A limit on windows that's chosen from README.md's times wouldn't stop it.

### For the owner to decide
These gaps are named in README.md or NOTES.md, and could hurt a user.
- **One client can stall painting with a shrunk buffer.** It's read again for each piece of its window that can be seen, and not just once for each window, as README.md said. An `:xrgb` buffer of 1 by 16,000,000 in a window of 3840 by 1 is painted in 0.04 s. Behind 1,920 opaque dots, at every other column, it takes 15 s.
- **Taking the advice can panic.** A window that's 2,000,000,000 wide, at 5/4, is advised a width of 2,500,000,000, and passing that to `Buffer` panics. README.md says to test an advised size, but its first example doesn't, and rule 6 says that a huge window can't crash the compositor.
- **Small thumbnails show patterns that aren't there.** Black and white stripes of one pixel should come out near 128. Shrunk 57 times they're 116 and 139 in turn, at 171 times 86 and 169, and at 512 times all 255.

## 2027-01-08, second review, at 55f10e4
There are two new bugs, one in advice and one about time. No wrong pixel or damage list was found. The code hasn't changed since the review above, so its findings are still open.

### Tried
All of this ran in built programs, on four cores.
- Advice on overlapping and mirrored monitors, and for windows that are split evenly between two.
- 2,763 stretched ramps, against the exact answer and not the tests' model. No channel was off by more than 0.51.
- 6,000 scenes repainted into three padded frames in turn, while windows moved, faded, redrew and were restacked, and the monitor panned and zoomed. Each frame was the whole one.
- 16 monitors painted at once, from tasks and from a parallel loop, and a frame of 65,535 by 40,000 at the desktop's far corner. The compiler refuses a buffer that borrows the frame being painted.
- 50,000 scattered windows of five shapes, which were moved, raised, reversed or faded. Finding the damage took at most 8 s, where README.md says about a second. A window that lists each of its 8 million pixels took 2 s.
- The benchmark from before fading, whose checksums are the same and whose times are within the noise.

### Bugs
**1. With overlapping monitors, a full-screen window is advised the coarser one, and is blurred on the one that it fills.**

A laptop is 2560 by 1440 at 3/2, and a projector is 1920 by 1080 at 1/1. Both are at (0, 0). A window at (0, 0) is 1707 by 960, which is the laptop's `logical_size`. Call `scene.advise([laptop, projector])`.

*The right answer* is the laptop, at 3/2, and 2560 by 1440. Both monitors show the whole window, which snaps to (0, 0, 2560, 1440) on one and (0, 0, 1707, 960) on the other. NOTES.md gives equal parts to the larger scale, and puts the laptop's last logical edge at 1707. Rule 7 asks for that size too.

*What it did:* it advised the projector, at 1/1, and 1707 by 960. That buffer is stretched on the laptop, where one-pixel stripes turn gray in 2,548 of the 2,560 columns.
- A window that's 1706 wide is advised the laptop. Of two tiled windows, 853 and 854 wide, the left one gets 3/2 and the right one 1/1.
- If the second monitor is 1366 by 768 at 96/120, both have a logical size of 1707 by 960, and the advice is 1366 by 768.
- It happens for 15 of 35 common pairs of mode and scale, over a 4K monitor at 1/1.
- Side by side, with the projector at (1707, 0), a window of 800 by 600 at (1307, 0) has 400 units on each. That tie goes to 1/1 too.

README.md calls the rule for ties proved. That's only so if the laptop is taken to be 1706.67 wide, and so to leave out part of a window whose every pixel it shows.

**2. Painting takes two minutes because of windows that are wholly hidden.**

The monitor is 3840 by 2160, at 1/1, and every window has its own id. From back to front, there are:
- 4,000 windows, each 900 by 2160, at (0, 0), which share an `:xrgb` buffer of 3840 by 2000
- one `:xrgb` window of 3840 by 2160, at (0, 0), which hides them all
- 40 `:argb` panes, each 3840 by 2160, at (0, 0)
- 1,920 `:xrgb` columns, each 1 by 2160, at (2i, 0)

All but the first 4,000 have a 1 by 1 buffer of 0x80404040. Call `scene.paint_all([monitor])`.

*The right answer* is the frame in about 1.6 s, which is what it takes without the hidden windows. README.md says that nothing behind an `:xrgb` buffer has to be painted.

*What it did:* it took 122 s, for a frame with the same checksum. With 30 panes in place of 40, it took 0.9 s. With 100,000 hidden full-screen windows of one pixel in place of the 4,000, it took 41 s.

It takes a hostile client, and not an ordinary desktop. README.md warns that time isn't proved, but the stalls that it names are in `damage` and in windows that can be seen.
