// The things that a hand can do to the blanket. `radius` is how far around it that reaches.
pub table Tool | label: Str | radius: F64 | hint: Str {
  pinch        | "Pinch"    | 0.95        | "Pinch any thread and pull. It slides once you beat its grip. Pull far and hold to draw it right out."
  fray         | "Fray"     | 3.4         | "Rub back and forth along the fringe to tease its ends into fluff."
  part         | "Part"     | 1.6         | "Press between the threads to push them apart, and drag to explore. Some things got left on the grass."
  smooth       | "Smooth"   | 7.0         | "Press and sweep your palm to flatten puckers and close gaps. To mend a run, choose Darn."
  darn         | "Darn"     | 1.5         | "Hold on a run to weave yarn back in. Threads that you pull out go on the ball, ready to use."
}
