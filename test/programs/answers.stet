// Prints a checksum of every bit of some answers, for each method that uses several threads.
// test/cores.sh runs this, and it also shows whether a change has altered any answer.
import fourier { Complex, Edge, Plan, RealConvolution, RealFilter, RealPlan, Scalar }
import /tests/samples { real_noise, size_of }

trait Builtin: Scalar { all_bits(self) -> u64 uses nothing }

F64 is Builtin {
  fn all_bits(self) -> u64 { @bits() }
}

F32 is Builtin {
  fn all_bits(self) -> u64 { @bits() }
}

fn samples_for<T: Scalar>(lengths: [Int], seed: Int) -> List<T> {
  real_noise<T>(size_of(lengths), seed)
}

fn checksum<T: Builtin>(values: [T]) -> u64 {
  var sum = u64(0)
  for x in values {
    sum = (sum ^ (sum >> 29) ^ x.all_bits()) *% 0xbf58_476d_1ce4_e5b9
  }

  sum
}

fn complex_checksum<T: Builtin>(items: [Complex<T>]) -> (u64, u64) {
  (checksum(items.map(z => z.re)), checksum(items.map(z => z.im)))
}

fn print_transforms<T: Builtin>(lengths: [Int]) {
  (plan, real_plan, samples) =
    (Plan<T>.new(lengths), RealPlan<T>.new(lengths), samples_for<T>(lengths, 1))
  spectrum = plan.forward(samples.map(x => Complex.from_real(x)))
  compact = real_plan.forward(samples)
  Console.print("{lengths} {complex_checksum(spectrum)} {complex_checksum(plan.inverse(spectrum))}")
  Console.print("{lengths} real {complex_checksum(compact)} {checksum(real_plan.inverse(compact))}")
}

fn print_convolution<T: Builtin>(signal: [Int], kernel: [Int]) {
  output = RealConvolution<T>.linear(signal, kernel)
    .apply(samples_for<T>(signal, 1), samples_for<T>(kernel, 2))
  Console.print("{signal} with {kernel} {checksum(output)}")
}

fn print_filter<T: Builtin>(signal: [Int], kernel: [Int], edge: Edge) {
  filter = RealFilter<T>.new(
    signal,
    kernel,
    samples_for<T>(kernel, 2),
    kernel.map(_ => edge),
    level: T.from_int(3),
  )
  Console.print(
    "{signal} with {kernel}, {edge} {checksum(filter.apply(samples_for<T>(signal, 1)))}"
  )
}

fn print_all<T: Builtin>() {
  print_transforms<T>([1 << 19])
  print_transforms<T>([5 * 81 * 2401])
  print_transforms<T>([131_071])
  print_transforms<T>([2 * 100_003])
  print_transforms<T>([630, 715])
  print_transforms<T>([630, 715, 1])
  print_transforms<T>([1 << 19, 1])
  print_convolution<T>([500_000], [101])
  print_convolution<T>([500_000], [96_000])
  print_convolution<T>([600, 700], [31, 31])
  print_convolution<T>([500, 450], [300, 401])
  print_convolution<T>([200_000, 2], [101, 1])
  print_convolution<T>([40, 100, 90], [1, 5, 5])
  print_convolution<T>([30, 7, 9000], [4, 1, 1])
  print_convolution<T>([2, 1500, 300, 2], [1, 701, 1, 1])
  print_filter<T>([500_000], [96_000], :wrap)
  print_filter<T>([600, 700], [31, 31], :mirror)
  print_filter<T>([40, 100, 90], [1, 5, 5], :nearest)
  print_filter<T>([500, 450], [300, 401], :fill)
}

fn main() {
  print_all<F64>()
  print_all<F32>()
}
