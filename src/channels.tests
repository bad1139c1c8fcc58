import /tests/direct { all_indexes }
import /tests/samples { size_of }
import /tests/signals { Tiny }

// Stands in for a convolution. Each output shows its place, and that its whole channel was in
// order.
fn stamp(channel: [Int], at: Int) -> Int { 1000 * channel[at % channel.size] + at }

fn goes_to_its_place(lengths: [Int], kernel: [Int]) -> Bool {
  padding = Padding.linear(lengths, kernel)
  channels = Channels.along(padding, padding.kernel.long_axes())
    else return padding.output.long_axes().all(axis => kernel[axis] > 1)
  var output = List.filled(padding.output.size, -1)
  channels.convolve_each(
    List.filled_by(size_of(lengths), at => at),
    edit output,
    0,
    (channel, edit part) => {
      for at, edit item in part { item = stamp(channel, at) }
    },
  )

  sources = places_by_channel(lengths, kernel)
  places_by_channel(padding.output.lengths, kernel).all((name, places) => {
    places.map(at => output[at]) == List.filled_by(places.size, at => stamp(sources[name], at))
  })
}

// A channel is named by its indexes along the axes where the kernel has length 1.
fn places_by_channel(lengths: [Int], kernel: [Int]) -> Map<List<Int>, List<Int>> {
  var places = Map<List<Int>, List<Int>>()
  for at, indexes in all_indexes(lengths) {
    name = List.filled_by(kernel.size, axis => if kernel[axis] == 1 { indexes[axis] } else { 0 })
    places.get_or_insert(name, []).push(at)
  }

  places
}

type AnyAxis = Int where 0 <= it < 5

test "each channel is split off and joined again, whichever axes it's on" (
  lengths: [Tiny; 5],
  axes: (AnyAxis, AnyAxis),
) {
  kernel = List.filled_by(5, axis => 1 + Int(axis == axes.0) + 2 * Int(axis == axes.1))
  expect goes_to_its_place(lengths.map(length => Int(length)), kernel)
}

test "each channel goes to its place when there are several jobs in each batch" {
  expect goes_to_its_place([901, 79], [2, 1]) and goes_to_its_place([79, 901], [1, 2])
}
