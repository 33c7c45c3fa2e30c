# hairline
A Stet package for compositors. It paints a tree of windows onto monitors with fractional scales, and leaves no gaps between windows that touch. It copies a buffer that fits its place, stretches one that doesn't, and tells each window what size would be copied. It also finds what has changed since the last frame, so that you can repaint only that.

Add it with `stet add DIR desktop/hairline`, where DIR is this folder.

```stet
import desktop/hairline { Buffer, Monitor, Scale, Scene, Window }

// A client chooses its window's size, so the advice can be far more than you'd want to allocate.
const max_side = 8192

fn main() {
  monitor = Monitor { width: 1920, height: 1080, scale: Scale(5, 4) }
  window = Window { id: 1, x: 101, y: 0, width: 101, height: 80 }

  // Ask what size would be sharpest, and draw at that size.
  advice = Scene([window]).advise([monitor])[0]
  Console.print("{advice.width} by {advice.height}, at {advice.scale}")  // 127 by 100, at 5/4
  if advice.width > max_side or advice.height > max_side {
    Log.line("that window is too large to draw")
    return
  }

  pixels = List.filled(advice.width * advice.height, u32(0xff33_66cc))

  windows = [Window { ..window, buffer: Buffer(pixels, advice.width, advice.height, :xrgb) }]
  var frame = List.filled(1920 * 1080, u32(0))
  Scene(windows).paint(monitor, edit frame)
  Console.print("{frame[125].hex(8)} {frame[126].hex(8)}")  // ff000000 ff3366cc
}
```

`stet run demo/main.stet` paints nested windows across two monitors, and saves the picture as desktop.ppm.

## Using it
A `Window` has a logical position and size, and may have a `buffer` and `children`, whose positions are relative to it. A `Monitor` has a logical position, a size in pixels and a `Scale`. A `Buffer` borrows pixels of the form 0xAARRGGBB, which are either `:argb`, with premultiplied alpha, or the opaque `:xrgb`. Use `:xrgb` where you can, since nothing behind it has to be painted. Strides are in pixels.

To fade a window and its children, set its `opacity`, which goes from 0 to the default of 255. A child's *effective* opacity is its own times its parent's effective one, over 255. Each window is faded by itself, after it's copied or stretched, so a parent shows through its child, and a faded `:xrgb` buffer hides nothing.

| Call | What it does |
|-|-|
| `Scene(windows, background)` | Takes the top-level windows, from back to front. Make one for each frame. |
| `scene.paint(monitor, edit frame, stride, damage)` | Paints into your frame, or just its `damage` area. The last two are optional. |
| `scene.paint_areas(monitor, edit frame, areas, stride)` | Paints just the pixels that are in a list of areas, which may overlap. The stride is optional. |
| `scene.record(monitor)` | Gives a `Record` to keep for the next frame. It has none of the pixels. |
| `scene.damage(monitor, record)` | Lists the areas that have changed since the record, which may be `none`. |
| `scene.paint_all(monitors)` | Returns a new frame for each monitor. |
| `scene.advise(monitors)` | Gives each window's best scale and buffer size. |
| `scene.plan(monitor)` | Lists each buffer's area and effective `opacity`, and whether it's `:copied` or `:stretched`. |
| `monitor.snap(rect)` | Gives the pixels that a logical rectangle covers. |
| `monitor.logical_size()` | Gives the size that a window needs to fill the monitor. |

- **Ask for advice again when a window moves.** Its edges are snapped, and not its size, so at 125 percent a width of 101 is 126 pixels in some places and 127 in others.
- **A full-screen window is sharp at the monitor's own size.** The monitor's last logical edge snaps to its last pixel edge, so at 150 percent a logical width of 1707 gets 2560 pixels. A client that rounds that to 2561 for itself is copied too. A copied buffer's area in the plan has the buffer's size, so its excess is off the monitor. Any other buffer is stretched over the snapped area.
- **If you work out the damage yourself, widen it for a stretched buffer,** since the filter spreads each pixel to its neighbors. `scene.damage` does that for you.
- **Fine patterns lose accuracy when they're shrunk by tens of times.** One-pixel stripes that should average 128 come out as 142 when they're shrunk 57 times, and as 255 at 512 times.

## Repainting only what changed
Put what a window has redrawn since the last scene in its `redrawn`, in its buffer's pixels. `scene.damage` adds what moved, opened, closed, was restacked or changed its effective opacity, and leaves out what's hidden. This loop alternates between two frames, so each is two scenes old when its turn comes, and needs the last two lists.

```stet
import desktop/hairline { Area, Buffer, Monitor, Record, Scale, Scene, Window }

fn main() {
  monitor = Monitor { width: 1920, height: 1080, scale: Scale(5, 4) }
  var frames = List.filled(2, List.filled(1920 * 1080, u32(0)))
  var record: Record? = none, last_damage = List<Area>()
  var pixels = List.filled(500 * 250, u32(0xffff_ffff))

  for tick in 0..4 {
    // A client blinks its caret, and says where.
    caret = Area { left: 20, top: 10, right: 21, bottom: 30 }
    for y in 10..30 { pixels[y * 500 + 20] = if tick % 2 == 0 { 0xff00_0000 } else { 0xffff_ffff } }
    buffer = Buffer(pixels, 500, 250, :xrgb)
    windows = [Window { id: 1, x: 80, y: 80, width: 400, height: 200, buffer, redrawn: [caret] }]

    scene = Scene(windows)
    damage = scene.damage(monitor, record)
    scene.paint_areas(monitor, edit frames[tick % 2], last_damage + damage)
    Console.print("frame {tick % 2} has the caret as {frames[tick % 2][110 * 1920 + 120].hex(8)}")

    record = scene.record(monitor)
    last_damage = damage
  }
}
```

- **Keep a record for each monitor.** With none, or one from a monitor of another size, the damage is the whole monitor. If a monitor skips a scene, its next one has to list what was redrawn for both.
- **Pixels are never compared.** A window that gets a new buffer of the same size and format has to list what's different in it. So does a new window that takes over an id from the last scene.
- **Give each window with a buffer its own id.** Those that share one, in this scene or the recorded one, count as wholly redrawn.
- **The list has one form.** Its areas don't overlap, and go from top to bottom and then from left to right. If there would be more than 256, it's one area around them all. NOTES.md has the exact rule.

## What's proved
These hold for every tree of windows, monitor and scale, with one gap: **nothing is proved about the color of a pixel where a stretched buffer of several colors shows,** even if it's seen through another window. The main claims are in proved.stet and hairline.stet.

- **Windows that touch have no gap or overlap.** `plan` gives a monitor's pixel to just the windows with buffers that its center is in, from back to front, however they're nested and wherever their parents are. Rectangles that share a logical edge snap to the same pixel edge. That's the nearest one, except that the monitor's last logical edge goes to its last pixel edge.
- **A buffer that fits isn't filtered.** A buffer fits if each side has its snapped length, or the length between the window's nearest pixel edges. Just those buffers are `:copied`, from the window's snapped corner, and `paint` and `paint_all` put each of their pixels in its place. At an effective opacity of 255, an opaque pixel that's in front arrives bit for bit, and a translucent one is blended once over what's behind it.
- **A full-screen window is sharp.** If a window with no children has a monitor's position and logical size, a buffer of the monitor's own size is copied to the whole frame. That's the size that it's advised, if it's advised that monitor. No other monitor can get it advised a smaller scale.
- **A stretched buffer of one color has that color right to its edge,** before any fading. One color means all 32 bits, even in `:xrgb`.
- **A window is faded by its effective opacity,** which is the one that `plan` gives. Below 255, each channel is multiplied by the opacity over 255, and rounded to the nearest. An `:xrgb` pixel's alpha counts as 255. The result is blended once over what's behind it.
- **A window at an effective opacity of 0 changes no color,** even if its own buffer is stretched and has several colors.
- **`advise` covers just the windows that are on a monitor.** It names the monitor whose logical size has most of the window, though one that has no pixel of it loses to any that has. Ties go to the larger scale, and then to the first in the list. It gives that monitor's scale, and the snapped size, which is copied there. A side that snaps to no pixels is advised to have one.
- **`paint` and `paint_areas` write nothing outside the areas that they're given,** or in the padding between rows. Inside them, what this list says about colors holds as it does for a whole frame. Where there's no window, they write the background.
- **`damage` has every pixel that NOTES.md calls damaged.** The list is either just those pixels, or the smallest single area around them. It never has more than 256 areas.
- **A pixel outside the damage has the same color as in the recorded scene,** if windows list all that they redrew. The gap above applies to both scenes.
- **`Buffer`, `paint` and `paint_areas` fail with `BadLayout` exactly when a width, height or stride is outside 1 to 2,147,483,647, or the pixels don't fit** that size and stride. No numbers make them panic. A frame that's refused is left alone.
- **No call panics, overflows the stack or runs forever,** if its numbers are in range and memory doesn't run out. An `Area` can have any numbers, and a window can list any number of them.
- **The painter's tables for stretching hold at most 64 MB at a time,** however many windows are stretched. A single window whose tables are larger is painted by itself, and they grow with its buffer. This doesn't count spare room in the lists.
- **Windows that cut each other into pieces can't make the painter's lists of pieces grow without limit.** It keeps at most 65,536 pieces for each 32 rows. Any more are worked out as they're painted, in lists of at most 65,536. This doesn't count a list that's dropped for going over.
- `logical_size` is the smallest size that reaches a monitor's last row and column.

`stet add` proves again that nothing panics or runs forever, which takes a minute or two. It still lists two guards and six loops as unproved, since that count doesn't use the package's claims. `stet prove deps` confirms that they're safe.

### Where the proofs stop
- **The colors of a stretched buffer of several colors are only tested.** That includes which part of the buffer each comes from, how they fade, and whatever is blended over them. Frames are compared, pixel for pixel, with a plain version in tests/model.tests, including at extreme positions, sizes and scales.
- **That those colors are repainted properly is only tested too.** tests/repaint.tests compares repainted frames with whole ones, and damage/reach.tests checks that the filter spreads a pixel no further than its damage.
- **The form of the damage is only tested,** which covers its order, that its areas don't overlap, how they're joined, and that they're only replaced by one area when there would be more than 256. It's compared with a plain version in tests/damage_model.tests.
- **Time isn't proved, and a hostile client can stall you,** so limit how many windows it may make, and how large its buffers are. The slowest scenes that we know of are under Speed. test/stalls.stet checks that restacking a crowd of 4,000 windows takes under 5 seconds, that wholly hidden windows add little to a frame's time, and that covering parts of a shrunk window doesn't read its buffer again for each piece. The list of what can be seen is proved to leave out all that's behind an `:xrgb` buffer that isn't faded. That the painter stretches no window that can't be seen is only tested.
- **Total memory isn't proved,** and grows with the number of windows. test/memory.stet checks that two scenes of about 40 million pieces are painted in under 150 MB, test/damage.stet that 400,000 rectangles in such a scene are found and repainted in under 10 seconds and 150 MB, and slow/memory.stet measures piles of stretched windows. Finding the damage takes up to about 200 bytes for each listed rectangle while it runs, and in a crowd up to about 2.5 KB for each of the monitor's columns.
- **A number's range is checked at run time,** in your code, when you make a `Window`, a `Monitor`, a `Rect` or a `Scale`, or ask for `buffer.row(y)`. One that's out of range panics, so test a client's window sizes with `Length.of(n)`.
- The proofs take the claims of Stet's standard library as given, including that a parallel loop has a plain loop's result. test/large.stet paints on real threads.

## Speed
These are rough times for a whole 4K frame at 125 percent, on a Xeon with AVX2. To get your own, run `stet build bench/main.stet -o tmp/bench && tmp/bench`.

| Frame | One core | Four cores |
|-|-:|-:|
| One window, copied | 2.3 ms | 0.7 ms |
| One window, blended | 5 ms | 1.2 ms |
| One window, enlarged from 100 percent | 7 ms | 2 ms |
| One window, shrunk from 200 percent | 15 ms | 5 ms |
| 40 large windows, some translucent or stretched | 15 ms | 5 ms |
| 100,000 tiny windows | 240 ms | 77 ms |

A faded window takes about a quarter longer than a blended one, and one at 0 isn't painted.

Among those 40 windows, making a record, finding two small spots and painting them takes about 0.1 ms. Finding the damage takes about a microsecond for each window even if nothing has changed. It runs on one core, except where more than 64 windows and rectangles crowd together.

### The slowest scenes
These are the slowest that we've managed to make, on a 4K monitor at 1/1 and four cores. Each grows in step with the number of windows, and the package doesn't limit that. To get your own times, build and run bench/hostile.stet.

| Finding the damage of | Time |
|-|-:|
| 4,000 large translucent windows that are restacked, behind 1,080 thin rows | 0.15 s |
| 50,000 of those | 1.6 s |
| 50,000 scattered translucent windows of 2 by 1000, in reverse order | 0.5 s |

| Painting | Time |
|-|-:|
| 100,000 large windows that are wholly hidden | 0.1 s |
| 1,000 translucent windows that fill the monitor | 2.2 s |
| The same, behind 1,920 opaque columns | 13 s |
| 1,000 translucent windows of 900 by 2160, from a buffer of 3840 by 2000 | 3.6 s |
| The same, behind 40 translucent windows and the columns | 15 s |
| 1,000 translucent windows of one pixel, from a buffer of 1 by 16,000,000 | 28 s |

So a client can still stall painting with windows that can be seen. Each piece of each row of a window costs about 12 ns of one core, and a shrunk buffer is read in full even for a window of one pixel.
