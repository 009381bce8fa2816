// A fraction of any size, which only claims can use.
pub spec data Ratio { numerator: Int, denominator: Int = 1 } where denominator > 0

pub spec fn Ratio.is_worth(self, numerator: Int, denominator: Int) -> Bool {
  opaque
  @numerator * denominator == numerator * @denominator
}

pub spec fn Ratio.plus(self, other: Ratio) -> Ratio {
  opaque
  Ratio {
    numerator: @numerator * other.denominator + other.numerator * @denominator,
    denominator: @denominator * other.denominator,
  }
}

pub spec fn Ratio.minus(self, other: Ratio) -> Ratio {
  opaque
  @plus(Ratio { ..other, numerator: -other.numerator })
}

pub proof fn adding(first: Ratio, second: Ratio, m: Int, n: Int, denominator: Int) {
  require first.is_worth(m, denominator), second.is_worth(n, denominator)
  claim first.plus(second).is_worth(m + n, denominator)
  claim first.minus(second).is_worth(m - n, denominator)
}

pub proof fn scaling(ratio: Ratio, numerator: Int, denominator: Int, factor: Int) {
  require ratio.is_worth(numerator, denominator)
  claim ratio.is_worth(numerator * factor, denominator * factor)
}
