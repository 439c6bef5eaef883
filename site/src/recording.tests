import math { tau }
import test_tabs { BrowserTab, wait }
import ./house { House }
import ./pages { loop_seven_to_eight, open_house }
import ./pitch
import ./resident { Resident }
import ./samples { from_minute, full_house, two_neighbors }
import ./schedule { Schedule }

fn recorded(house: House) -> List<u8> { saved_audio(open_house(house)) }

fn saved_audio(tab: BrowserTab) -> List<u8> {
  tab.click("Save audio")

  // Rendering takes real time, which the page's clock doesn't measure. The time limit bounds it.
  while tab.attribute("Save audio", "aria-busy") == "true" { wait(1s) }
  tab.downloads()[0].body
}

// Where each channel's sample is in a frame's four bytes.
const left = 0
const right = 2

// How strong a frequency is in one channel during one minute of the evening, from 0 to 1.
fn strength(wav: [u8], minute: Int, hertz: F64, channel: Int = left) -> F64 {
  count = sample_rate / 6
  var across = 0.0, up = 0.0
  for i in 0..count {
    bits = wav.le16(44 + channel + 4 * (minute * sample_rate / 6 + i))
      else panic("the recording is too short")
    sample = F64(i16.wrap(bits)) / 32767.0
    angle = tau * hertz * F64(i) / F64(sample_rate)
    across += sample * angle.cos()
    up += sample * angle.sin()
  }

  2.0 * (across * across + up * up).sqrt() / F64(count)
}

test "the sound itself has each note, and a window is silent once it's dark" with test_tabs {
  set_time_limit(120s)
  var house = two_neighbors()
  house.residents.push(Resident(2, 8, Schedule { times: [150, 250] }))
  wav = recorded(house)
  (g3, e4, g4, c5) = (196.0, 329.6, 392.0, 523.3)
  (heard, silent) = (0.015, 0.0002)

  // The first chime is in the lobby, and then both windows are lit.
  expect strength(wav, 10, g3) < silent and strength(wav, 11, g3) > heard
  expect strength(wav, 55, e4) > heard and strength(wav, 55, g4) > heard

  // Bruno goes to bed at minute 90, while Ada is out, and she goes at minute 300.
  expect strength(wav, 89, g4) > heard and strength(wav, 91, g4) < silent
  expect strength(wav, 91, e4) < silent
  expect strength(wav, 299, e4) > heard and strength(wav, 301, e4) < silent

  // Cleo is on the top floor in between.
  expect strength(wav, 240, c5) > heard
}

// The frequencies of floors 1 to 8 in the next house.
const whole_tones = [261.6, 293.7, 329.6, 370.0, 415.3, 466.2, 523.3, 587.3]

fn floors_over(wav: [u8], minute: Int, level: F64, channel: Int = left) -> List<Int> {
  List
    .filled_by(8, i => i + 1)
    .filter(floor => strength(wav, minute, whole_tones[floor - 1], channel: channel) > level)
}

// Someone lives on each floor. Three cars stop together at minute 10, on floors 8, 5 and 2, and the
// first has just passed floor 7. From minute 210 a window goes dark every ten minutes, from the top
// down. A last resident gets out on floor 6 in the very last minute.
fn every_floor() -> House {
  arrivals = [(8, 0), (5, 3), (2, 6), (1, 50), (3, 65), (4, 80), (6, 95), (7, 110)]
  var residents = List<Resident>()
  for id, (home, arrival) in arrivals {
    residents.push(Resident(id, home, Schedule { times: [arrival, 290 - 10 * home] }))
  }

  residents.push(Resident(8, 6, Schedule { times: [344, 359] }))
  House(residents, tuning: :whole_tone, rings_in_passing: true, cars: 3)
}

test "every car and every window is heard, and no window outlasts the evening" with test_tabs {
  set_time_limit(120s)
  wav = recorded(every_floor())
  expect wav.size == 44 + 4 * 62 * 32_000 and wav.le32(24) == 32_000

  // A chime is louder than any window or passing note.
  (heard, chiming) = (0.015, 0.07)
  expect floors_over(wav, 9, chiming) == [] and floors_over(wav, 10, chiming) == [2, 5, 8]
  expect not floors_over(wav, 8, heard).has(7) and floors_over(wav, 9, heard).has(7)

  for top in 1..=8 {
    (bedtime, lit) = (290 - 10 * top, List.filled_by(top, i => i + 1))
    for channel in [left, right] {
      expect floors_over(wav, bedtime - 1, heard, channel: channel) == lit
      expect floors_over(wav, bedtime + 1, heard, channel: channel) == lit[..top - 1]
    }
  }

  // The last chime rings on at its window's pitch, but only the window has this overtone.
  overtone = 3.0 * whole_tones[5]
  expect strength(wav, 359, overtone) > 0.001
  for minute in 361..372 { expect strength(wav, minute, overtone) < 0.0004 }
}

test "a full house is loud enough, and doesn't clip" with test_tabs {
  set_time_limit(300s)
  house = full_house()
  wav = recorded(each(house, from_minute(house, 0, it => it.pitches = List.filled(9, 57))))
  var peak = 0
  for at in 44..wav.size by 2 { peak = max(peak, Int(i16.wrap(wav.load_le16(at))).abs()) }
  expect 8_000 < peak < 32_000
}

test "two windows with the same pitch are heard" with test_tabs {
  set_time_limit(120s)
  schedule = Schedule { times: [0, 300] }
  neighbors = House([Resident(0, 1, schedule), Resident(1, 2, schedule)])
  house = from_minute(neighbors, 0, it => it.pitches[2] = 60)
  expect strength(recorded(house), 100, 261.6) > 0.015
}

// A held note's strength at the top of its shimmer, which comes round within 20 minutes.
fn crest(wav: [u8], from: Int, hertz: F64) -> F64 {
  var highest = 0.0
  for minute in from..from + 20 { highest = max(highest, strength(wav, minute, hertz)) }
  highest
}

test "each window adds to a shared pitch, whenever it's lit, until the last goes dark"
    with test_tabs {
  set_time_limit(300s)
  shared = each(48, 60, 88)
  hertz = pitch.hertz(shared)
  residents =
    List.filled_by(8, id => Resident(id, id + 1, Schedule { times: [7 * id, 100 + 30 * id] }))
  wav = recorded(from_minute(House(residents), 0, it => it.pitches = List.filled(9, shared)))
  for resident in residents {
    bedtime = resident.schedule.bedtime()
    expect crest(wav, bedtime - 20, hertz) > crest(wav, bedtime + 10, hertz) + 0.005
  }

  expect strength(wav, 311, hertz) < 0.0002
}

test "Save audio records every movement while one is looped" with test_tabs {
  set_time_limit(120s)
  wav = saved_audio(loop_seven_to_eight())
  (e4, e_flat4) = (329.6, 311.1)
  expect wav.size == 44 + 4 * 62 * 32_000 and strength(wav, 1, 196.0) > 0.07

  // A beat is too short to keep pitches a semitone apart quite out of each other's measure.
  for minute in [40, 119] {
    expect strength(wav, minute, e4) > 0.015 and strength(wav, minute, e_flat4) < 0.004
  }

  for minute in [121, 299] {
    expect strength(wav, minute, e_flat4) > 0.015 and strength(wav, minute, e4) < 0.004
  }
}
