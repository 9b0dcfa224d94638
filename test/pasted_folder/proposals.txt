## A1: T
adds: Article 1
text: Other.
by: B
  ## A2: T
  amends: Article 1
  append: More.
