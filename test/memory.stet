// Checks that windows which cost a client little can't make painting take a lot of memory.

import hairline { Buffer, Monitor, Scale, Scene, Window }
import unix

const monitor = Monitor { width: 3840, height: 2160, scale: Scale(1, 1) }

// For the whole process, whose frame and buffer take 64 MB.
const max_megabytes = 400

type TooLarge { megabytes: Int }

fn peak_megabytes() -> Int {
  :ok(_, _, bytes) = Process.resource_usage() else panic("a process can measure itself")
  bytes >> 20
}

fn main() {
  pixels = List.filled(8_000_000, u32(0x8040_4040))
  window = Window { id: 0, width: 900, height: 2160, buffer: Buffer(pixels, 4000, 2000, :argb) }
  var frame = List.filled(monitor.width * monitor.height, u32(0))
  Scene(List.filled(200, window)).paint(monitor, edit frame)

  megabytes = peak_megabytes()
  if megabytes > max_megabytes { fail TooLarge { megabytes } }
}
