#!/bin/sh
# Releases programs that import the package as README.md says. An importer proves the package's
# claims again, with less help than they get here, so the package's own proof doesn't cover this.
# Run it after `stet prove --prune` too, which may remove a step that only an importer needs.
set -eu

package=$PWD
work=$(mktemp -d)
trap 'rm -rf "$work"' EXIT
cd "$work"

# Prints the README's block that's in this language, and has this number among those.
readme_block() {
  awk -v fence="\`\`\`$1" -v wanted="$2" \
    '/^```/ { on = $0 == fence && ++count == wanted; next } on' "$package/README.md"
}

# The README's first steps, which leave us in the new program's folder.
eval "$(readme_block sh 1 | sed 's|PATH/TO/THIS/FOLDER|"$package"|')"
readme_block stet 1 > src/main.stet
stet run > "$work/printed"
readme_block text 1 | diff - "$work/printed"
stet release
out/main | diff - "$work/printed"

# The README's retry, in a heap that has room for the macro but not for a relay cell too.
readme_block stet 2 > src/main.stet
cat >> src/main.stet <<'END'

fn main() {
  var heap = TinyHeap.new(256)
  var layer = heap.add("r", [heap.add("old")])
  heap.set_root(layer)
  _ = heap.add("g".repeat(238))
  set_key(edit heap, edit layer, 0, "new")
  macro = heap.link(layer, 0) else return
  Console.print("{heap.data(macro).utf8_lossy()} in {heap.used()} bytes")
}
END
stet release
test "$(out/main)" = 'new in 11 bytes'

# Every call in the README's table.
cat > src/main.stet <<'END'
import keyboard/shortlinks { TinyHeap }

fn main() {
  var heap = TinyHeap.new(4096)
  layer = heap.add("base", [none, none])
  heap.set_root(layer)
  unwanted = heap.add("x".repeat(200))
  macro = heap.add("hello")
  heap.set_link(layer, 1, macro)
  heap.set_data(macro, 0, "H")
  heap.splice_data(macro, 5, 0, "!")
  heap.splice_links(layer, 0, 1)
  heap.delete(unwanted)
  Console.print("{heap.used()} of {heap.capacity()} bytes, {heap.relay_count()} cells")

  packed = heap.collect()
  Console.print("{packed.bytes_saved} saved, {packed.moved(layer) == packed.heap.root()}")

  loaded = TinyHeap.load(packed.heap.image(), 100)
  root = loaded.root() else return
  first = loaded.link(root, 0) else return
  Console.print("{loaded.link_count(root)} link, to {loaded.data(first).utf8_lossy()}")
}
END
stet release
stet build
out/main > "$work/printed"
tmp/main | diff - "$work/printed"
grep -x '1 link, to Hello!' "$work/printed"

# What's proved depends on what a program calls, so each call is released without the others too.
while read -r call; do
  echo "Releasing just $call"
  cat > src/main.stet <<END
import keyboard/shortlinks { TinyHeap }

fn try_call(edit heap: TinyHeap) {
  object = heap.root() else return
  heap.set_root(object)
  $call
}

fn main() {
  var heap = TinyHeap.new(100)
  try_call(edit heap)
}
END
  stet release < /dev/null
done <<'END'
_ = heap.add("a", [object])
_ = heap.data(object)
heap.set_data(object, 0, "a")
heap.splice_data(object, 0, 1, "ab")
_ = heap.link_count(object)
_ = heap.link(object, 0)
heap.set_link(object, 0, object)
heap.splice_links(object, 0, 1, [object])
heap.delete(object)
_ = heap.collect().moved(object)
heap = TinyHeap.load(heap.image(), 100)
END

# An importer can prove that its own edits never panic, with no exceptions.
cat > src/main.stet <<'END'
import keyboard/shortlinks { Ref, TinyHeap }

fn try_edits(edit heap: TinyHeap, at: Int, data: [u8], links: [Ref?]) {
  claim never panics

  object = heap.add(data, links)
  heap.set_root(object)
  heap.set_data(object, at, data)
  heap.set_link(object, at, object)
  heap.splice_data(object, at, 1, data)
  heap.splice_links(object, at, 1, links)
  heap.delete(object)
}

fn main() {
  var heap = TinyHeap.new(100)
  try_edits(edit heap, 0, "a", [none])
}
END
stet release
