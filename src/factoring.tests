import ./helpers { nat, small }

fn Factoring.summary(self) -> Text {
  primes = @factors.map(factor => "{factor}").join(" ")
  "{primes} | {@composites.map(part => "{part}").join(" ")}"
}

expect Factoring.new(one).summary() == " | "
expect Factoring.new(small(2)).summary() == "2 | "
expect Factoring.new(small(720)).summary() == "2^4 3^2 5 | "
expect Factoring.new(small(65_521 * 65_521)).summary() == "65521^2 | "
expect Factoring.new(nat("13835058055282163706")).summary() == "2 3 2305843009213693951 | "
expect Factoring.new(small(2 * 65_537 * 65_539)).summary() == "2 | 4295229443"
