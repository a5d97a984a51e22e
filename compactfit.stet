// A real-time allocator whose memory use follows from its counts of objects.

pub module

import ./src/heap
import ./src/layout
import ./src/links

pub type Layout = layout.Layout
pub type SizeClass = layout.SizeClass
pub type ByteSize = layout.ByteSize
pub type Tolerance = layout.Tolerance
pub type LayoutError = layout.LayoutError

pub type Heap = heap.Heap
pub type Limits = heap.Limits
pub type Capacity = links.Capacity
pub type SliceSize = heap.SliceSize
pub type Reserve = heap.Reserve
pub type Cap = heap.Cap
pub type Handle = heap.Handle
pub type HandleError = heap.HandleError
pub type Usage = heap.Usage
pub type AllocateError = heap.AllocateError
pub type AccessError = heap.AccessError
