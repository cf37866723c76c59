// The board's parts, and everything that can go wrong with them.

pub table Part | label: Str | title: Str     | address_lines: Int | is_plural: Bool {
  bus_buffer   | "U1"       | "bus buffer"   | 8                  | false
  tile_ram     | "U2"       | "tile RAM"     | 8                  | false
  tile_latch   | "U3"       | "tile latch"   | 8                  | false
  sprite_ram   | "U4"       | "sprite RAM"   | 8                  | false
  sprite_latch | "U5"       | "sprite latch" | 8                  | false
  tone_ram     | "U6"       | "tone RAM"     | 5                  | false
  tone_latch   | "U7"       | "tone latch"   | 5                  | false
  video_timers | "U8"       | "video timers" | 0                  | true
  tone_timers  | "U9"       | "tone timers"  | 0                  | true
}

// A timer chip carries no memory traffic. Every other part has address lines, and eight data lines.
pub fn Part.is_timer_chip(self) -> Bool { @address_lines == 0 }

// Each timer divides the clock by its period, and ticks on one output line of its chip.
pub table Timer | chip: Part    | line: Line | period: Int {
  frame         | :video_timers | 0          | 250
  blink         | :video_timers | 1          | 4000
  pitch         | :tone_timers  | 0          | 1
  fade          | :tone_timers  | 1          | 125
  tempo         | :tone_timers  | 2          | 1000
}

pub type Line = Int where 0 <= it < 8
pub type Level = low | high
pub type Defect = stuck(Line, Level) | joined(Line, Line) | stopped(Timer)
pub data Fault { part: Part, defect: Defect }

// Every fault that the bench can plant.
pub const catalog: List<Fault> = Part.all.flat_map(part => part.faults())

pub fn Part.faults(self) -> List<Fault> {
  var defects = List<Defect>()
  if not @is_timer_chip() {
    for line in 0..8 { defects.extend([:stuck(line, :low), :stuck(line, :high)]) }
  }

  for first in 0..@address_lines {
    for second in first + 1..@address_lines { defects.push(:joined(first, second)) }
  }

  for timer in Timer.all {
    if timer.chip == self { defects.push(:stopped(timer)) }
  }

  defects.map(defect => Fault { part: self, defect })
}

pub fn Part.parse(word: Str) -> Part? {
  Part.all.first_where(part => part.label.equals_no_case_ascii(word))
}

// Returns the fault as the learner types it, such as "U2 D3 high".
pub fn Fault.code(self) -> Text {
  match @defect {
    :stuck(line, level) => "{@part.label} D{line} {level.name}"
    :joined(first, second) => "{@part.label} A{first} A{second}"
    :stopped(timer) => "{@part.label} {timer.name}"
  }
}

// Finds the fault whose code has these words, in any order and either case.
pub fn Fault.parse(words: [Str]) -> Fault? {
  wanted = sorted_words(words.join(" "))
  catalog.first_where(fault => sorted_words(fault.code()) == wanted)
}

fn sorted_words(text: Str) -> List<Text> { text.words().map(word => word.lower_ascii()).sorted() }

pub fn Fault.description(self) -> Text {
  defect = match @defect {
    :stuck(line, level) => "data bit D{line} is stuck {level.name}"
    :joined(first, second) => "address lines A{first} and A{second} are joined"
    :stopped(timer) => "the {timer.name} timer has stopped"
  }

  "{defect} in {@part.label}, the {@part.title}"
}
