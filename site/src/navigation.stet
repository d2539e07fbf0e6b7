pub table Mode | label: Str {
  operate      | "Operate"
  procedures   | "Procedures"
  practice     | "Practice"
  isolate      | "Isolate"
  draw         | "Draw"
}

pub var mode = Mode.operate

pub fn show(next: Mode) { @mode = next }
