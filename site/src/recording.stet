// Saves one evening as a sound file, played by the same synthesizer as the page.
import browser
import icons { Icon }
import widgets/toasts
import ./clock { beats_per_second, evening_minutes }
import ./composer
import ./music { beat_at }
import ./synth { Synth }
import ./wav { wav_bytes }

const sample_rate = 32_000
const evening_seconds = evening_minutes / beats_per_second

// The last chime needs time to die away.
const tail_seconds = 2

pub view Record() {
  <button class="ghost" aria-busy={record.running} on.click={record()}>
    <Icon name={icons.download}/>
    "Save audio"
  </button>
}

action record() {
  skip if running

  context = OfflineAudioContext(2, (evening_seconds + tail_seconds) * sample_rate, sample_rate)
  var synth = Synth(context)
  for minute in 0..evening_minutes {
    synth.play(
      beat_at(composer.house, composer.scenes, minute),
      F64(minute) / F64(beats_per_second),
    )
  }

  synth.hold([], F64(evening_seconds))
  sound = await context.start_rendering() catch _ {
    toasts.show("This browser couldn’t record the evening.", kind: :error)
    return
  }

  bytes = wav_bytes(sound.get_channel_data(0).list(), sound.get_channel_data(1).list(), sample_rate)
  Files.download(Files.from_bytes("evening.wav", "audio/wav", bytes))
}
