// Paints nested windows onto monitors with fractional scales, with no gaps between neighbors.

pub module

import ./geometry

pub type Area = geometry.Area
pub type Coordinate = geometry.Coordinate
pub type Length = geometry.Length
pub type ModeLength = geometry.ModeLength
pub type Monitor = geometry.Monitor
pub type Rect = geometry.Rect
pub type Scale = geometry.Scale
pub type ScaleTerm = geometry.ScaleTerm
