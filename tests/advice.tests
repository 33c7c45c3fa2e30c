import hairline { Advice, Buffer, Length, Monitor, Scale, Scene, Window }
import ./model

// Each is 800 logical units square.
const coarse = Monitor { width: 1000, height: 1000, scale: Scale(5, 4) }
const dense = Monitor { x: 800, width: 1600, height: 1600, scale: Scale(2, 1) }

fn advice_at(x: i32, monitors: [Monitor], side: Length = 100) -> Advice? {
  Scene([Window { id: 7, x, width: side, height: side }]).advise(monitors).first()
}

test "the larger logical part wins, even if the other has more pixels" {
  expect advice_at(749, [coarse, dense])
    == Advice { id: 7, monitor: 0, scale: Scale(5, 4), width: 125, height: 125 }
  expect advice_at(751, [coarse, dense])
    == Advice { id: 7, monitor: 1, scale: Scale(2, 1), width: 200, height: 200 }
}

test "a tie goes to the larger scale, and then to the first monitor" {
  expect advice_at(750, [coarse, dense])?.monitor == 1
  expect advice_at(750, [dense, coarse])?.monitor == 0
  expect advice_at(0, [coarse, Monitor { ..coarse, scale: Scale(150, 120) }])?.monitor == 0
}

test "a tie between 125 and 150 percent goes to 150" {
  middling = Monitor { x: 800, width: 1200, height: 1200, scale: Scale(3, 2) }
  expect advice_at(750, [coarse, middling])?.monitor == 1
  expect advice_at(750, [middling, coarse])?.monitor == 0
}

test "any monitor in a long row can be the advised one" {
  monitors = List.filled_by(40, index => Monitor { ..coarse, x: i32(800 * index) })
  index = each(0..40)
  expect advice_at(i32(800 * index - 10), monitors)?.monitor == index
}

test "a window gets the same advice once it has a buffer" {
  pixels = [u32(0); 4]
  window = Window { id: 7, x: 751, width: 100, height: 100, buffer: Buffer(pixels, 2, 2, :xrgb) }
  expect Scene([window]).advise([coarse, dense])
    == [Advice { id: 7, monitor: 1, scale: Scale(2, 1), width: 200, height: 200 }]
}

test "a window that's on no monitor gets no advice" {
  expect advice_at(0, []) is none
  expect advice_at(each(-100, 800), [coarse]) is none
  expect advice_at(each(-99, 799), [coarse])?.monitor == 0
}

test "a window that begins where two monitors meet is advised the second" {
  // The left one's pixels run out at 2194, where the right one begins, though it's 2194.29 wide.
  left = Monitor { width: 3840, height: 2160, scale: Scale(7, 4) }
  right = Monitor { x: 2194, width: 1920, height: 1080, scale: Scale(5, 4) }
  expect left.logical_size().0 == right.x

  hanging_off = Window { id: 7, x: right.x, y: 862, width: 48, height: 400 }
  expect Scene([hanging_off]).advise([left, right])
    == [Advice { id: 7, monitor: 1, scale: Scale(5, 4), width: 60, height: 500 }]
}

test "a monitor that has no pixel of a window loses to one that has some, despite its area" {
  sliver = Window { id: 7, width: 1, height: 400 }
  small = Monitor { width: 10, height: 10, scale: Scale(1, 1) }
  large = Monitor { ..coarse, scale: Scale(1, 4) }
  expect units_on(sliver, large) > units_on(sliver, small)
  expect not is_seen(sliver, large)
  expect Scene([sliver]).advise([large, small])[0].monitor == 1
}

// The laptop's pixels reach to 1706.67, and its logical size is 1707 by 960.
const laptop = Monitor { width: 2560, height: 1440, scale: Scale(3, 2) }
const projector = Monitor { width: 1920, height: 1080, scale: Scale(1, 1) }

// The monitor and the size that a window at the top of the desktop is advised.
fn advised(x: i32, width: Length, height: Length, monitors: [Monitor]) -> (Int, Int, Int)? {
  advice = try Scene([Window { id: 7, x, width, height }]).advise(monitors).first()
  (advice.monitor, advice.width, advice.height)
}

test "a window that's wholly on a laptop and its mirror is advised the larger scale" {
  expect advised(0, 1707, 960, [laptop, projector]) == (0, 2560, 1440)
  expect advised(0, 853, 960, [laptop, projector]) == (0, 1280, 1440)
  expect advised(853, 854, 960, [laptop, projector]) == (0, 1280, 1440)
  expect advised(0, 1708, 960, [laptop, projector]) == (1, 1708, 960)
}

test "a tie goes to the larger scale, even if the window fills the other monitor" {
  small = Monitor { width: 1366, height: 768, scale: Scale(96, 120) }
  large = Monitor { width: 3840, height: 2160, scale: Scale(2, 1) }
  expect advised(0, 1707, 960, [laptop, small]) == (0, 2560, 1440)
  expect advised(0, 1707, 960, [laptop, large]) == (1, 3414, 1920)
}

test "a monitor's last logical unit counts in full" {
  beside = Monitor { ..projector, x: 1707 }
  expect advised(1307, 800, 600, [laptop, beside]) == (0, 1200, 900)
  expect advised(1308, 800, 600, [laptop, beside]) == (1, 800, 600)
}

test "a window that begins at a monitor's last logical edge isn't on it" {
  monitor = Monitor { ..projector, scale: Scale(7, 4) }
  expect advised(1096, 100, 100, [monitor]) == (0, 175, 175)
  expect advised(1097, 100, 100, [monitor]) is none
}

test "the size depends on where the window is" {
  expect advice_at(0, [coarse], side: 101)?.width == 126
  expect advice_at(1, [coarse], side: 101)?.width == 127
}

test "a window that snaps to no pixels is advised to have one" {
  expect advice_at(0, [Monitor { ..coarse, scale: Scale(1, 4) }], side: 1)?.width == 1
}

test "a huge window is advised its size, and a buffer of that size is refused" {
  monitor = Monitor { ..projector, scale: Scale(5, 4) }
  advice = Scene([Window { id: 7, width: 2_000_000_000, height: 80 }]).advise([monitor])[0]
  expect (advice.width, advice.height) == (2_500_000_000, 100)

  pixels = [u32(0); 100]
  expect Buffer(pixels, advice.width, advice.height, :xrgb) fails :out_of_range
}

test "a child is advised by its own position" {
  child = Window { id: 2, x: 200, width: 10, height: 10 }
  windows = [Window { id: 1, x: 700, width: 10, height: 10, children: [child] }]
  advice = Scene(windows).advise([coarse, dense])
  expect advice.map(given => (given.id, given.monitor)) == [(1, 0), (2, 1)]
}

type Position = i32 where -3 <= it <= 3
type Side = Int where 1 <= it <= 6
type Term = Int where 1 <= it <= 4
data SmallRect { x: Position, y: Position, width: Side, height: Side }

// Counts the window's logical units that are within the monitor's logical size.
fn units_on(window: Window, monitor: Monitor) -> Int {
  (width, height) = monitor.logical_size()
  (left, top) = (Int(window.x - monitor.x), Int(window.y - monitor.y))
  var count = 0
  for y in top..top + window.height {
    for x in left..left + window.width {
      if 0 <= x < width and 0 <= y < height { count += 1 }
    }
  }

  count
}

fn is_seen(window: Window, monitor: Monitor) -> Bool {
  pixels = [u32(1)]
  model.paint([Window { ..window, buffer: Buffer(pixels, 1, 1, :xrgb) }], monitor, 0).has(1)
}

test "the advice agrees with counting units" (
  place: SmallRect,
  screens: [(SmallRect, Term, Term); 3],
) {
  window = Window { id: 0, x: place.x, y: place.y, width: place.width, height: place.height }
  monitors = screens.map(((at, numerator, denominator)) => {
    Monitor {
      x: at.x,
      y: at.y,
      width: at.width,
      height: at.height,
      scale: Scale(numerator, denominator),
    }
  })

  // Every scale here is a whole number of twelfths.
  ranks = List.filled_by(3, index => {
    monitor = monitors[index]
    twelfths = 12 * monitor.scale.numerator / monitor.scale.denominator
    (is_seen(window, monitor), units_on(window, monitor), twelfths, -index)
  })

  advice = Scene([window]).advise(monitors).first()
  expect advice.map(given => ranks[given.monitor]) == ranks.filter(rank => rank.1 > 0).max()
}
