// The controls that play the storm, or stop it at any minute.
import icons { Icon }
import ../state/playback
import ../state/results
import ../words

pub view Player() {
  fallen = "{(results.weather.storm.rain(playback.minute) + 500) / 1000} mm in {words.minutes(playback.minute)}"

  <div class="player">
    <button on.click={playback.toggle()}>
      if playback.is_playing {
        <Icon name={icons.pause}/>"Pause"
      } else {
        <Icon name={icons.cloud_rain}/>"Play the storm"
      }
    </button>
    <input
      type="range"
      key={playback.duration}
      aria-label="Minute of the storm"
      aria-valuetext={fallen}
      min="0"
      max={playback.duration}
      value={playback.minute}
      on.input={playback.stop_at(value)}
    />
    <b>{fallen}</b>
  </div>
}
