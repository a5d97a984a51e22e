// A real-time allocator whose memory use follows from its counts of objects.

pub module

import ./src/layout

pub type ByteSize = layout.ByteSize
pub type Layout = layout.Layout
pub type LayoutError = layout.LayoutError
pub type SizeClass = layout.SizeClass
pub type Tolerance = layout.Tolerance
