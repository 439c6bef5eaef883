import math { tau }
import test_tabs { becomes_true }
import ./pages { open_house }
import ./samples { two_neighbors }

// How strong a frequency is in the left channel during one minute of the evening, from 0 to 1.
fn strength(wav: [u8], minute: Int, hertz: F64) -> F64 {
  count = sample_rate / 6
  var across = 0.0, up = 0.0
  for i in 0..count {
    bits =
      wav.le16(44 + 4 * (minute * sample_rate / 6 + i)) else panic("the recording is too short")
    sample = F64(i16.wrap(bits)) / 32767.0
    angle = tau * hertz * F64(i) / F64(sample_rate)
    across += sample * angle.cos()
    up += sample * angle.sin()
  }

  2.0 * (across * across + up * up).sqrt() / F64(count)
}

test "the sound itself has each note, and a window is silent once it's dark" with test_tabs {
  set_time_limit(120s)
  tab = open_house(two_neighbors())
  tab.click("Save audio")
  expect becomes_true(60s, () => tab.attribute("Save audio", "aria-busy") != "true")
  wav = tab.downloads()[0].body
  (g3, e4, g4) = (196.0, 329.6, 392.0)
  (heard, silent) = (0.015, 0.0002)

  // The first chime is in the lobby, and then both windows are lit.
  expect strength(wav, 10, g3) < silent and strength(wav, 11, g3) > heard
  expect strength(wav, 55, e4) > heard and strength(wav, 55, g4) > heard

  // Bruno goes to bed at minute 90, while Ada is out, and she goes at minute 300.
  expect strength(wav, 89, g4) > heard and strength(wav, 91, g4) < silent
  expect strength(wav, 91, e4) < silent
  expect strength(wav, 299, e4) > heard and strength(wav, 301, e4) < silent
}
