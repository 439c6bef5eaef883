// Pitches, and some sets of them that sound well together.

// A pitch is a MIDI note number, in which 60 is middle C.
pub const lowest_pitch = 48
pub const highest_pitch = 88

pub type Pitch = Int where lowest_pitch <= it <= highest_pitch

const note_names: List<Text> = ["C", "C♯", "D", "E♭", "E", "F", "F♯", "G", "A♭", "A", "B♭", "B"]

pub fn pitch_name(pitch: Pitch) -> Text { "{note_names[pitch % 12]}{pitch / 12 - 1}" }

pub fn hertz(pitch: Pitch) -> F64 { 440.0 * F64(2).pow(F64(pitch - 69) / 12.0) }

pub table Tuning   | label: Str {
  pentatonic       | "Pentatonic"
  major            | "Major scale"
  dorian           | "Dorian scale"
  thirds           | "Stacked thirds"
  minor_pentatonic | "Minor pentatonic"
  hirajoshi        | "Hirajōshi"
  whole_tone       | "Whole tones"
}

// From the lobby up.
pub table pitches_of(tuning: Tuning) -> List<Pitch> {
  :pentatonic       => [53, 60, 65, 67, 69, 72, 74, 77, 79]
  :major            => [55, 60, 62, 64, 65, 67, 69, 71, 72]
  :dorian           => [50, 62, 64, 65, 67, 69, 71, 72, 74]
  :thirds           => [50, 53, 57, 60, 64, 67, 71, 74, 77]
  :minor_pentatonic => [50, 57, 62, 65, 67, 69, 72, 74, 77]
  :hirajoshi        => [52, 57, 60, 64, 65, 69, 71, 72, 76]
  :whole_tone       => [56, 60, 62, 64, 66, 68, 70, 72, 74]
}

expect pitch_name(60) == "C4" and pitch_name(59) == "B3" and pitch_name(78) == "F♯5"
expect hertz(69) == 440.0 and hertz(57) == 220.0
