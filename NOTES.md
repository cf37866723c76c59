# Notes

## Open questions
- **Is swapping a part a test?** The spec says that faults which no test distinguishes are the same
  answer, and a swap would tell any two parts apart. Here a swap is a repair and not a test, since
  the point is to read symptoms before replacing parts. So two faults in different parts can be the
  same answer, though only a new part in the right place mends the board.

## Rules that must always hold
1. Every symptom that I'm shown comes from running the faulty board.
2. The real fault is always among the candidates.
3. A suggested test separates at least two candidates, and I get one whenever there is one.
4. My answer is right if no test can tell it from the real fault, and wrong otherwise.
5. No candidate is ruled out by a difference that I couldn't see on my screen.
6. Every fault shows in some test, and only swapping the faulty part mends it.
