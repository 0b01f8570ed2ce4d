// The tapers. Each is a sum of cosines, in the periodic form that suits a Fourier transform.
import math { tau }

// `leakage` is the most of a tone's power that falls outside its reach: -33, -86 and -160 dB.
pub table Window   | title: Str               | leakage: F64 {
  hann             | "Hann"                   | 5.1e-4
  blackman_harris4 | "4-term Blackman-Harris" | 2.4e-9
  blackman_harris7 | "7-term Blackman-Harris" | 1e-16
}

fn Window.coefficients(self) -> List<F64> {
  match self {
    :hann => [0.5, -0.5]
    :blackman_harris4 => [0.35875, -0.48829, 0.14128, -0.01168]
    :blackman_harris7 => [
      0.27105140069342,
      -0.43329793923448,
      0.21812299954311,
      -0.06592544638803,
      0.01081174209837,
      -0.00077658482522,
      0.00001388721735,
    ]
  }
}

// How many bins a tone spreads to each side. The main lobe of n cosines ends n bins from its
// center.
pub fn Window.reach(self) -> Size {
  claim result == match self {
    :hann => 2
    :blackman_harris4 => 4
    :blackman_harris7 => 7
  }

  @coefficients().size
}

pub fn Window.weights(self, length: Size) -> List<F64> {
  coefficients = @coefficients()
  List.filled_by(length, n => {
    var weight = 0.0
    for k, coefficient in coefficients {
      weight += coefficient * (tau * F64(k * n) / F64(length)).cos()
    }

    weight
  })
}
