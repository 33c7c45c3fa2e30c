type Edge = Int where 0 <= it <= 12
type Side = Int where 1 <= it <= 8

test "taking shapes off leaves the gaps that there were before they were put on" (
  drawn: [(Edge, Side, Bool)],
) {
  band = Area { left: 0, top: 0, right: 20, bottom: 1 }
  wanted = [Area { ..band, right: 5 }, Area { ..band, left: 6 }]
  unhidden = drawn.map(((left, width, is_opaque)) => {
    Unhidden { index: 0, area: Area { ..band, left, right: left + width }, is_opaque }
  })

  var peel = Peel(unhidden, wanted, band, 0)
  for count in reverse 0..unhidden.size {
    peel.take_off(count)
    expect peel.gaps == Peel(unhidden[..count], wanted, band, 0).gaps
  }
}
