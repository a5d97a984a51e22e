// Moves a heap behind a lock, and has four cores use it at once. This is a program and not a test,
// since Stet lets a test copy a heap.

import compactfit { Handle, Heap, Layout, Limits, SizeClass }
import cores

const core_count = 4
const objects_per_core = 50

type Notes { heap: Heap }

fn Notes.keep(edit self, text: Str) -> Handle {
  handle = @heap.allocate(text.size) catch error { panic("{error}") }
  @heap.write(handle, 0, text) catch error { panic("{error}") }
  handle
}

fn Notes.remove(edit self, handle: Handle) -> Text {
  text = (@heap.bytes(handle) catch error { panic("{error}") }).utf8_lossy()
  @heap.free(handle) catch error { panic("{error}") }
  @heap.step()
  text
}

fn Notes.free_pages(self) -> Size { @heap.free_pages() }

locked port SharedNotes = Notes { keep, remove, free_pages }

fn note(core: Int, number: Int) -> Text { "note {number} of core {core}" }

fn fill_and_empty(core: Int) {
  handles = List.filled_by(objects_per_core, number => SharedNotes.keep(note(core, number)))
  for number, handle in handles {
    if SharedNotes.remove(handle) != note(core, number) { panic("an object was damaged") }
  }
}

fn main() {
  layout = Layout.new(128, [SizeClass { size: 32 }])
  objects = core_count * objects_per_core
  pages = layout.page_budget([objects])
  heap = Heap.new(layout, Limits { pages, objects, slice_size: 8 })

  with SharedNotes = Notes { heap } {
    cores.each(core_count, core => {
      for _ in 0..500 { fill_and_empty(core) }
    })

    if SharedNotes.free_pages() != pages { panic("a page was lost") }
  }
}
