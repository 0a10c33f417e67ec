// Times a collection of each shape of heap, at a keyboard's size and at the largest.
import extra/timing
import ./shapes { Shape }

fn main() {
  report = timing.run((edit bench) => {
    for capacity in [4096, 65_535] {
      for shape in Shape.all {
        heap = shapes.build(shape, capacity)
        packed = heap.collect()
        name = "{shape.name}, {heap.used()} to {packed.heap.used()} bytes, {packed.order.name}"
        bench.time(name, timing.inputs([heap]), input => input.collect().bytes_saved)
      }
    }
  })

  Console.print(report.text())
}
