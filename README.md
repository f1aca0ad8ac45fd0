# Follow Suit or Fib

A trick-taking game for four, played over TCP with a line-by-line client. SPEC.md describes it.
