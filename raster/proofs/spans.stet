// Why painting spans in batches is the same as painting them one at a time.

part of spans

// Whether the spans of a row are within its width, and within the bounds that the pass is prepared
// for.
pub spec fn are_paintable(spans: [Span], pass: Pass, y: Int, width: Int) -> Bool {
  require 0 <= y < 1 << 16

  every span in spans {
    part = Area { left: span.run.left, top: y, right: span.run.right, bottom: y + 1 }
    part.right <= width and pass.bounds.has_part(span.shape, part)
  }
}

spec fn laid_pixel(source: u32, format: Format, opacity: Opacity, behind: u32) -> u32 {
  if opacity < 255 {
    return blend_pixel(fade_pixel(source, format, opacity), behind)
  }

  if format is :xrgb or source >= 0xff00_0000 { source } else { blend_pixel(source, behind) }
}

// Whether there are some, and they're of one shape and go from left to right.
spec fn is_batch(spans: [Span]) -> Bool {
  spans.size > 0 and every j, span in spans {
    span.shape == spans[0].shape and every i in 0..j { spans[i].run.right <= span.run.left }
  }
}

proof fn a_batch_is_seen_once(spans: [Span], x: Int) {
  require is_batch(spans)
  claim shapes_at(spans, x)
    == if any span in spans { span.run.has(x) } { [Int(spans[0].shape)] } else { [] }

  if spans.size > 1 { a_batch_is_seen_once(spans[..spans.size - 1], x) }
}

proof fn one_more_batch(spans: [Span], first: Int, end: Int, pass: Pass) {
  require 0 <= first < end <= spans.size, is_batch(spans[first..end])
  claim every x: Int {
    is_laid = pass.has(spans[first].shape) and any span in spans[first..end] { span.run.has(x) }
    between(shapes_at(spans[first..], x), pass.first, pass.end())
      == (if is_laid { [Int(spans[first].shape)] } else { [] })
        + between(shapes_at(spans[end..], x), pass.first, pass.end())
  } by {
    a_batch_is_seen_once(spans[first..end], x)
  }
}
