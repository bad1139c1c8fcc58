// Two uses of the package: a tuner finds a string's pitch, and a microscope cleans up a noisy
// image.
import fourier { RealFilter, RealPlan }
import math { tau }
import random

const sample_rate = 44_100.0
const note_names = ["A", "A#", "B", "C", "C#", "D", "D#", "E", "F", "F#", "G", "G#"]

// A tenth of a second of a string with two overtones.
fn pluck(hertz: F64) -> List<F64> {
  List.filled_by(4410, at => {
    phase = tau * hertz * F64(at) / sample_rate
    phase.sin() + 0.5 * (2.0 * phase).sin() + 0.25 * (3.0 * phase).sin()
  })
}

// The strongest frequency, in hertz.
fn pitch(plan: RealPlan<F64>, samples: [F64]) -> F64 {
  // Fading in and out keeps each tone from leaking far into the other frequencies.
  size = F64(samples.size)
  faded = List.filled_by(samples.size, at => samples[at] * (1.0 - (tau * F64(at) / size).cos()))
  levels = plan.forward(faded).map(z => z.magnitude_squared().sqrt())
  peak = 1 + (levels[1..levels.size - 1].find_max_by(level => level) else panic("too few samples"))

  // The peak's neighbors show where the tone lies between two of the spectrum's frequencies.
  (below, top, above) = (levels[peak - 1], levels[peak], levels[peak + 1])
  (F64(peak) + 2.0 * (above - below) / (below + 2.0 * top + above)) * sample_rate / size
}

fn tune() {
  plan = RealPlan<F64>.new([4410])  // One plan serves every recording of this length.
  for played in [82.41, 111.0, 194.5] {
    hertz = pitch(plan, pluck(played))
    cents = (1200.0 * (hertz / 440.0).log2()).round().to_int() else panic("no pitch")
    note = (cents + 50).floor_div(100)
    Console.print(
      "{hertz.to_fixed(1)} Hz is {note_names[note.floor_mod(12)]}, off by {cents - 100 * note} cents"
    )
  }
}

const rows = 14
const columns = 36

// Two faint cells, under a camera's noise. A character is twice as tall as it's wide.
fn photograph() -> List<F32> {
  var rng = random.new(1)
  List.filled_by(rows * columns, at => {
    (x, y) = (F64(at % columns), 2.0 * F64(at / columns))
    is_cell = (x - 10.0).hypot(y - 11.0) < 7.0 or (x - 27.0).hypot(y - 17.0) < 5.0
    F32((if is_cell { 0.9 } else { 0.0 }) + 0.35 * rng.normal())
  })
}

fn shades(pixels: [F32]) -> Text {
  var text = ""
  for pixel in pixels {
    text.add([" ", ".", ":", "o", "#"][F64(5.0 * pixel).to_int_clamped(0, 4)])
  }

  text
}

fn clean_up() {
  image = photograph()
  weights: [F32] = [1, 2, 2, 2, 1, 2, 4, 4, 4, 2, 1, 2, 2, 2, 1]
  kernel = weights.map(weight => weight / 32.0)

  // Mirroring keeps the edges as bright as the middle. One filter serves every image of this size.
  blur = RealFilter<F32>.new([rows, columns], [3, 5], kernel, [:mirror, :mirror])
  blurred = blur.apply(image)
  for row in 0..rows {
    (before, after) = (image.chunk(row, columns), blurred.chunk(row, columns))
    Console.print("|{shades(before)}|{shades(after)}|")
  }
}

fn main() {
  tune()
  clean_up()
}
