# hairline
This is a Stet package for compositors, the programs that assemble windows on screen. At a scale such as 125 percent, a window's edges fall between pixels, and careless rounding leaves hairline gaps and blurred text. This package paints a tree of windows so that those that touch have no gap between them. It copies a window's pixels untouched if they fit their place, and stretches them if they don't. It also tells each window what size would fit, and finds what has changed since the last frame.

## Painting a frame
Add the package with `stet add DIR desktop/hairline`, where DIR is this folder. That takes a minute or two. Then this program asks what size a window should draw at, and paints it.

```stet
import desktop/hairline { Buffer, Monitor, Scale, Scene, Window }

// A client chooses its window's size, so the advice can be far more than you'd want to allocate.
const max_side = 8192

fn main() {
  monitor = Monitor { width: 1920, height: 1080, scale: Scale(5, 4) }
  window = Window { id: 1, x: 101, y: 0, width: 101, height: 80 }

  // Ask what size would be sharpest, and draw at that size.
  advice = Scene([window]).advise([monitor])[0]
  Console.print("{advice.width} by {advice.height}, at {advice.scale}")  // 127 by 100, at 5/4
  if advice.width > max_side or advice.height > max_side {
    Log.line("that window is too large to draw")
    return
  }

  pixels = List.filled(advice.width * advice.height, u32(0xff33_66cc))

  windows = [Window { ..window, buffer: Buffer(pixels, advice.width, advice.height, :xrgb) }]
  var frame = List.filled(1920 * 1080, u32(0))
  Scene(windows).paint(monitor, edit frame)
  Console.print("{frame[125].hex(8)} {frame[126].hex(8)}")  // ff000000 ff3366cc
}
```

For a larger example, `stet run demo/main.stet` paints nested windows across two monitors, and saves the picture as desktop.ppm.

### Windows, buffers and monitors
A `Window` has a position and a size in *logical* units, which are the same on every monitor. It may have a `buffer`, and `children` whose positions are relative to it. A `Monitor` has a logical position, a size in pixels, and a `Scale` that says how many pixels make a unit. Each edge of a window is *snapped* to the nearest edge between two pixels.

A `Buffer` borrows the pixels that a window has drawn, in the form 0xAARRGGBB. They're either `:argb`, with premultiplied alpha, or the opaque `:xrgb`. Use `:xrgb` where you can, since nothing behind it has to be painted. A stride is the distance from one row to the next, in pixels.

To fade a window and its children, set its `opacity`, which goes from 0 to the default of 255. A top-level window's *effective* opacity is its own, and a child's is its own times its parent's effective one, over 255. Each window is faded by itself, so a parent shows through its child, and a faded `:xrgb` buffer hides nothing.

| Call | What it does |
|-|-|
| `Scene(windows, background)` | Takes the top-level windows, from back to front. Make one for each frame. |
| `scene.paint(monitor, edit frame, stride, damage)` | Paints into your frame, or just its `damage` area. The last two are optional. |
| `scene.paint_areas(monitor, edit frame, areas, stride)` | Paints just the pixels that are in a list of areas, which may overlap. The stride is optional. |
| `scene.record(monitor)` | Gives a `Record` to keep for the next frame. It has none of the pixels. |
| `scene.damage(monitor, record)` | Lists the areas that have changed since the record, which may be `none`. |
| `scene.paint_all(monitors)` | Returns a new frame for each monitor. |
| `scene.advise(monitors)` | Gives each window's best scale and buffer size. |
| `scene.plan(monitor)` | Lists each buffer's area and effective `opacity`, and whether it's `:copied` or `:stretched`. |
| `monitor.snap(rect)` | Gives the pixels that a logical rectangle covers. |
| `monitor.logical_size()` | Gives the size that a window needs to fill the monitor. |

### Keeping windows sharp
- Ask for advice again when a window moves. Its edges are snapped, and not its size, so at 125 percent a width of 101 is 126 pixels in some places and 127 in others. A window that's on no monitor gets no advice.
- A full-screen window is sharp at the monitor's own size, because the monitor's last logical edge snaps to its last pixel edge. At 150 percent, a logical width of 1707 gets 2560 pixels. A client that rounds that to 2561 for itself is copied too, and its area in the plan then has one column that's off the monitor.
- Fine patterns lose accuracy when they're shrunk by tens of times. Black and white stripes of one pixel should average 128. They come out as 116 and 139 in turn when they're shrunk 57 times, and as 255 at 512 times.

## Repainting only what changed
The *damage* is the part of a monitor that has to be painted again. Put what a window has redrawn since the last scene in its `redrawn`, in its buffer's pixels. `scene.damage` adds what moved, opened, closed, was restacked or changed its effective opacity, and leaves out what's hidden. This loop alternates between two frames, so each is two scenes old when its turn comes, and needs the last two lists.

```stet
import desktop/hairline { Area, Buffer, Monitor, Record, Scale, Scene, Window }

fn main() {
  monitor = Monitor { width: 1920, height: 1080, scale: Scale(5, 4) }
  var frames = List.filled(2, List.filled(1920 * 1080, u32(0)))
  var record: Record? = none, last_damage = List<Area>()
  var pixels = List.filled(500 * 250, u32(0xffff_ffff))

  for tick in 0..4 {
    // A client blinks its caret, and says where.
    caret = Area { left: 20, top: 10, right: 21, bottom: 30 }
    for y in 10..30 { pixels[y * 500 + 20] = if tick % 2 == 0 { 0xff00_0000 } else { 0xffff_ffff } }
    buffer = Buffer(pixels, 500, 250, :xrgb)
    windows = [Window { id: 1, x: 80, y: 80, width: 400, height: 200, buffer, redrawn: [caret] }]

    scene = Scene(windows)
    damage = scene.damage(monitor, record)
    scene.paint_areas(monitor, edit frames[tick % 2], last_damage + damage)
    Console.print("frame {tick % 2} has the caret as {frames[tick % 2][110 * 1920 + 120].hex(8)}")

    record = scene.record(monitor)
    last_damage = damage
  }
}
```

- Keep a record for each monitor. With none, or one from a monitor of another size in pixels, the damage is the whole monitor. If a monitor skips a scene, its next one has to list what was redrawn for both.
- Pixels are never compared. A window that gets a new buffer of the same size and format has to list what's different in it. So does a new window that takes over an id from the last scene.
- Give each window with a buffer its own id. Those that share one count as wholly redrawn.
- The areas in the list don't overlap, and go from top to bottom and then from left to right. If there would be more than 256, you get the smallest area around them all.
- If you work out the damage yourself, widen it for a stretched buffer, since stretching spreads each pixel to its neighbors.

## What your compositor has to limit
The package sets no limits on what a client asks for, so a hostile one can stall you or use up your memory. [The slowest scenes](#the-slowest-scenes) will help you to choose these three.

1. **Limit how many windows a client makes.** Time and memory grow with their number, and 1,000 translucent ones that fill the monitor take seconds to paint.
2. **Limit the sizes of its buffers.** A shrunk buffer is read in full, even for a window of one pixel. Advice can also be larger than any buffer, so limit it before you allocate, as the first example does.
3. **Limit how many rectangles it lists as redrawn.** It took 2 seconds to find the damage of 5,000,000 that were one pixel each. The search takes up to about 200 bytes for each rectangle, and where windows crowd together, about 2.5 KB for each of the monitor's columns.

Check a client's numbers before you make a `Window` of them, as with `Length.of(n)` for a size. A number that's out of range panics in your code when you make a `Window`, a `Monitor`, a `Rect` or a `Scale`, or ask for `buffer.row(y)`. A buffer's sizes and a list of areas need no such check.

## What's proved
Stet proves these for every tree of windows, monitor and scale. There's one gap: **nothing is proved about the color of a pixel where a stretched buffer of several colors shows,** even through another window. The main claims are in proved.stet and hairline.stet, and NOTES.md has the exact rules.

- **Windows that touch have no gap or overlap.** A pixel goes to just the windows that its center is in, however they're nested. `logical_size` is the smallest size that reaches a monitor's last row and column.
- **A buffer that fits is copied, and a stretched buffer of one color keeps it right to the edge.** An opaque pixel that's in front and isn't faded arrives bit for bit, and a translucent one is blended once over what's behind it. One color means all 32 bits, even in `:xrgb`.
- **Advice names the monitor that has most of the window, and a size that's copied there.** A monitor that has no pixel of the window loses to any that has one, and a tie goes to the larger scale. A full-screen window with no children is never advised a smaller scale than its monitor's, and a buffer of that monitor's size is copied to the whole frame.
- **A window is faded by its effective opacity.** At 0 it changes no color, whatever its buffer is.
- **The damage has every pixel that changed,** if windows list all that they redrew. It's either just the pixels that NOTES.md calls damaged, or the smallest area around them, and it never has more than 256 areas.
- **Painting writes just the areas that you give it,** and never the padding between rows. Where there's no window, it writes the background.
- **A bad layout is refused.** `Buffer`, `paint` and `paint_areas` fail with `BadLayout` exactly when a width, height or stride is outside 1 to 2,147,483,647, or the pixels don't fit. A frame that's refused is left alone.
- **No call panics, overflows the stack or runs forever,** if its numbers are in range and memory doesn't run out.
- **Two kinds of working memory have a limit.** What's prepared for stretching is at most 64 MiB at a time, unless one window needs more by itself. And however windows overlap, the painter keeps at most 65,536 visible parts of them for each 32 rows, and works out the rest as it paints. Neither count includes spare room in a list, or a list that's dropped for going over.

The proofs take the claims of Stet's standard library as given, including that a parallel loop has a plain loop's result. `stet add` lists a few guards and loops as unproved, since it doesn't use the package's claims for that count. `stet prove deps` confirms that they're safe.

## What's only tested
- **The colors of a stretched buffer of several colors are only tested,** along with how they fade and whatever is blended over them. Frames are compared, pixel for pixel, with a plain version in tests/model.tests. tests/repaint.tests checks that repainting the damage gives those colors too.
- **The form of the damage is only tested.** That covers its order, how its areas are joined, that they don't overlap, and that they only become one area when there would be more than 256. It's compared with a plain version in tests/damage_model.tests.
- **Time is only tested.** test/stalls.stet checks that the damage of 4,000 restacked windows is found in under 5 seconds, that hidden windows add little to a frame's time, and that so does covering parts of a shrunk window.
- **Total memory is only tested.** test/memory.stet and test/damage.stet check that windows which cut each other into 40 million parts take under 150 MB, and slow/memory.stet measures piles of stretched windows.
- **Painting on real threads is only tested,** by test/large.stet.

To run the checks, use `stet prove` and `stet test --scripts`. AGENTS.md says where things are.

## Speed
These are rough times for a whole 4K frame at 125 percent, on a Xeon with AVX2. To get your own, run `stet build bench/main.stet -o tmp/bench && tmp/bench`.

| Frame | One core | Four cores |
|-|-:|-:|
| One window, copied | 2.3 ms | 0.7 ms |
| One window, blended | 5 ms | 1.2 ms |
| One window, enlarged from 100 percent | 7 ms | 2 ms |
| One window, shrunk from 200 percent | 15 ms | 5 ms |
| 40 large windows, some translucent or stretched | 15 ms | 5 ms |
| 100,000 tiny windows | 240 ms | 77 ms |

A faded window takes about a quarter longer than a blended one, and one at 0 isn't painted.

Among those 40 windows, making a record, finding two small spots and painting them takes about 0.1 ms. Finding the damage takes about a microsecond for each window even if nothing has changed. It runs on one core, except where more than 64 windows and rectangles crowd together.

### The slowest scenes
These are the slowest that we've managed to make, on a 4K monitor at 1/1 and four cores. Each grows in step with the number of windows or rectangles. To get your own times, build and run bench/hostile.stet.

| Finding the damage of | Time |
|-|-:|
| 4,000 large translucent windows that are restacked, behind 1,080 thin rows | 0.15 s |
| 50,000 of those | 1.6 s |
| 50,000 scattered translucent windows of 2 by 1000, in reverse order | 0.5 s |
| One window that lists 5,000,000 rectangles of one pixel | 2 s |

| Painting | Time |
|-|-:|
| 100,000 large windows that are wholly hidden | 0.1 s |
| 1,000 translucent windows that fill the monitor | 2.2 s |
| The same, behind 1,920 opaque columns | 13 s |
| 1,000 translucent windows of 900 by 2160, from a buffer of 3840 by 2000 | 3.6 s |
| The same, behind 40 translucent windows and the columns | 15 s |
| 1,000 translucent windows of one pixel, from a buffer of 1 by 16,000,000 | 28 s |

The columns slow painting down because they cut each row of the windows behind them into many parts, and each part costs about 12 ns of one core.
