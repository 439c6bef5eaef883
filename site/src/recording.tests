import math { tau }
import test_tabs { wait }
import ./house { House }
import ./pages { open_house }
import ./resident { Resident }
import ./samples { full_house, two_neighbors }
import ./schedule { Schedule }

fn recorded(house: House) -> List<u8> {
  tab = open_house(house)
  tab.click("Save audio")

  // Rendering takes real time, which the page's clock doesn't measure. The time limit bounds it.
  while tab.attribute("Save audio", "aria-busy") == "true" { wait(1s) }
  tab.downloads()[0].body
}

// How strong a frequency is in the left channel during one minute of the evening, from 0 to 1.
fn strength(wav: [u8], minute: Int, hertz: F64) -> F64 {
  count = sample_rate / 6
  var across = 0.0, up = 0.0
  for i in 0..count {
    bits =
      wav.le16(44 + 4 * (minute * sample_rate / 6 + i)) else panic("the recording is too short")
    sample = F64(i16.wrap(bits)) / 32767.0
    angle = tau * hertz * F64(i) / F64(sample_rate)
    across += sample * angle.cos()
    up += sample * angle.sin()
  }

  2.0 * (across * across + up * up).sqrt() / F64(count)
}

test "the sound itself has each note, and a window is silent once it's dark" with test_tabs {
  set_time_limit(120s)
  var house = two_neighbors()
  house.residents.push(Resident(2, 8, Schedule { times: [150, 250] }))
  wav = recorded(house)
  (g3, e4, g4, c5) = (196.0, 329.6, 392.0, 523.3)
  (heard, silent) = (0.015, 0.0002)

  // The first chime is in the lobby, and then both windows are lit.
  expect strength(wav, 10, g3) < silent and strength(wav, 11, g3) > heard
  expect strength(wav, 55, e4) > heard and strength(wav, 55, g4) > heard

  // Bruno goes to bed at minute 90, while Ada is out, and she goes at minute 300.
  expect strength(wav, 89, g4) > heard and strength(wav, 91, g4) < silent
  expect strength(wav, 91, e4) < silent
  expect strength(wav, 299, e4) > heard and strength(wav, 301, e4) < silent

  // Cleo is on the top floor in between.
  expect strength(wav, 240, c5) > heard
}

test "a full house is loud enough, and doesn't clip" with test_tabs {
  set_time_limit(300s)
  wav = recorded(full_house())
  var peak = 0
  for at in 44..wav.size by 2 { peak = max(peak, Int(i16.wrap(wav.load_le16(at))).abs()) }
  expect 8_000 < peak < 32_000
}
