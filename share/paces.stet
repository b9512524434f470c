// How long a person has for each turn, and everyone for the guessing.

pub table Pace | title: Str           | limit: Duration? {
  no_clock     | "No clock"           | none
  live         | "Live (2 minutes)"   | 2m
  relaxed      | "Relaxed (48 hours)" | 48h
}
