// Keeps track of saved work that couldn't be read, until the person discards it.
import storage
import ./bench_file { read_bench }
import ./workshop { bench_key }

// Each saved text that couldn't be read, and hasn't been discarded.
pub var texts: List<Text> = find_texts()

live other_tabs = storage.watch(bench_key, on.outside_change: @texts = find_texts())

// A save can come upon such a text, if this tab missed the write.
task look_after_saving {
  restart on workshop.work

  @texts = find_texts()
}

// Before the bench's slot saves over a text that it can't read, it copies that to "bench.unread",
// or else to "bench.unread.2" and so on.
fn find_keys() -> List<Text> {
  var keys = Storage.keys(:unsent)
    .filter(key => key.starts_with("{bench_key}.unread"))
    .sorted_by(key => key.size)
  if Storage.get(:unsent, bench_key) is some(text) and read_bench(text) is none {
    keys.push(bench_key)
  }

  keys
}

fn find_texts() -> List<Text> {
  Set.of(find_keys().filter_map(key => Storage.get(:unsent, key))).keys()
}

pub fn discard(text: Str) {
  shown = copy workshop.work
  keys = find_keys().filter(key => Storage.get(:unsent, key) == text)
  for key in keys { _ = Storage.set(:unsent, key, none) }

  // There may have been no room to save the bench beside that text.
  if keys.has(bench_key) { workshop.put_back(shown) }
  @texts = find_texts()
}
