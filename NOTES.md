# Notes

## Open questions about the spec
- **Should a certificate be allowed to factor less than half of the number below its prime?** Later
  refinements of Pocklington's theorem need only a third. The spec names Pocklington, so the
  checker takes the plain theorem alone.
- **What are 0 and 1?** They're neither prime nor composite, so they're refused as bad input.

## Rules that must always hold
1. A number is called prime only with a certificate that passes the checker.
2. The checker never accepts a false certificate, and takes nothing in one on trust.
3. A number is called composite only with evidence that I can check.
4. Running out of effort gives "unproven", and never a guess either way.
5. The checker accepts a sound certificate, and points to the first faulty step of any other.
6. A new prime has exactly the length that I asked for.
