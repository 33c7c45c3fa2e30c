# hairline
A Stet package for compositors. It paints a tree of windows onto monitors with fractional scales, and leaves no gaps between windows that touch. It copies a buffer that fits its place, stretches one that doesn't, and tells each window what size would be copied.

Add it with `stet add DIR desktop/hairline`, where DIR is this folder.

```stet
import desktop/hairline { Buffer, Monitor, Scale, Scene, Window }

fn main() {
  monitor = Monitor { width: 1920, height: 1080, scale: Scale(5, 4) }
  window = Window { id: 1, x: 101, y: 0, width: 101, height: 80 }

  // Ask what size would be sharpest, and draw at that size.
  advice = Scene([window]).advise([monitor])[0]
  Console.print("{advice.width} by {advice.height}, at {advice.scale}")  // 127 by 100, at 5/4
  pixels = List.filled(advice.width * advice.height, u32(0xff33_66cc))

  windows = [Window { ..window, buffer: Buffer(pixels, advice.width, advice.height, :xrgb) }]
  var frame = List.filled(1920 * 1080, u32(0))
  Scene(windows).paint(monitor, edit frame)
  Console.print("{frame[125].hex(8)} {frame[126].hex(8)}")  // ff000000 ff3366cc
}
```

`stet run demo/main.stet` paints nested windows across two monitors, and saves the picture as desktop.ppm.

## Using it
A `Window` has a logical position and size, and may have a `buffer` and `children`, whose positions are relative to it. A `Monitor` has a logical position, a size in pixels and a `Scale`. A `Buffer` borrows pixels of the form 0xAARRGGBB, which are either `:argb`, with premultiplied alpha, or the opaque `:xrgb`. Use `:xrgb` where you can, since nothing behind it has to be painted. Strides are in pixels.

| Call | What it does |
|-|-|
| `Scene(windows, background)` | Takes the top-level windows, from back to front. Make one for each frame. |
| `scene.paint(monitor, edit frame, stride, damage)` | Paints into your frame, or just its `damage` area. The last two are optional. |
| `scene.paint_all(monitors)` | Returns a new frame for each monitor. |
| `scene.advise(monitors)` | Gives each window's best scale and buffer size. |
| `scene.plan(monitor)` | Lists each buffer's snapped area, and whether it's `:copied` or `:stretched`. |
| `monitor.snap(rect)` | Gives the pixels that a logical rectangle covers. |
| `monitor.logical_size()` | Gives the size that a window needs to fill the monitor. |

- **Ask for advice again when a window moves.** Its edges are snapped, and not its size, so at 125 percent a width of 101 is 126 pixels in some places and 127 in others.
- **If a stretched buffer changes, damage its whole area,** since the filter spreads each pixel to its neighbors.

## What's proved
- Rectangles that share a logical edge share a pixel edge, at every scale and position. A pixel goes to just the rectangles that its center is in, so a tiling has no gap or overlap. Adding up the positions of nested windows is only tested, to a depth of 200,000.
- A copy is chosen exactly when the buffer has its snapped size. That the painter then copies it bit for bit is only tested.
- A window is advised of the scale of a monitor that shows at least as much of it as any other, and goes without advice only if none shows it. Measuring how much a monitor shows is only tested, against counting points.
- A copy is chosen for a buffer of the advised size, on the advised monitor.
- `logical_size` is the smallest size that reaches a monitor's last row and column.
- Snapping, placing or advising one window can't overflow or panic.

Painting is only tested. It's compared, pixel for pixel, with a plain version in tests/model.tests, and is tried with extreme positions, sizes and scales. Its indexes are checked at run time.

`Buffer` and `paint` fail with `BadLayout` if the pixels don't fit their stated size. A number outside its type's range panics, so test a client's sizes with `Length.of(n)`.

## Speed
These are rough times for a whole 4K frame at 125 percent, on a Xeon with AVX2. To get your own, run `stet build bench/main.stet -o tmp/bench && tmp/bench`.

| Frame | One core | Four cores |
|-|-:|-:|
| One window, copied | 2.3 ms | 0.7 ms |
| One window, blended | 5 ms | 1.2 ms |
| One window, enlarged from 100 percent | 7 ms | 2 ms |
| One window, shrunk from 200 percent | 15 ms | 5 ms |
| 40 large windows, some translucent or stretched | 15 ms | 5 ms |
| 100,000 tiny windows | 240 ms | 77 ms |
