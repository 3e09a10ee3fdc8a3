// Finds the runs in the windows that the sieve leaves, a block of dates at once.
import ./grid { Window }
import ./rows { block_size }
import ./scene { Scene }
import ./sky { Sky }
import ./timeline { Run, Timeline }
import ./track { Track }
import ./watch { Gauge, Watch }

// Returns each watch's runs among the steps of its windows.
pub fn search(
  seen: Sky,
  watches: [Watch],
  times: Timeline,
  windows: [List<Window>],
) -> List<Track> {
  gauge = Gauge(seen)
  var stage = Scene(), minutes = rows.zeros, margins = rows.zeros, steps = List<Size>()
  List.filled_by(watches.size, index => {
    steps.clear()
    for window in windows[index] {
      for step in window.from..window.to { steps.push(step) }
    }

    var found = Track()
    for block in steps.chunks(block_size) {
      rows.fill(edit minutes, block.size, k => F64(times.minute(block[k])))
      stage.look_at(seen, watches[index], minutes, block.size)
      stage.measure(seen, gauge, watches[index], block.size, edit margins)
      for k, step in block {
        margin = margins[k]
        if margin >= 0.0 {
          found.add(Run { first: step, last: step, peak: step, margin })
        }
      }
    }

    found
  })
}
