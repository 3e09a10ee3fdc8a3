// The moments at which the sky is looked at.
import ./calendar { Minute }

// The minutes from one look to the next.
pub type Stride = Int where 1 <= it <= calendar.max_minute

// Both `first` and `last` are looked at, so the final stride may be a short one.
pub data Timeline { first: Minute, last: Minute, stride: Stride } where first <= last

pub fn Timeline.steps(self) -> Size { (@last - @first).ceil_div(@stride) + 1 }

pub fn Timeline.minute(self, step: Size) -> Minute {
  require step < @steps()

  claim @first <= result <= @last
  claim result == @at(step)

  min(@first + step * @stride, @last)
}

// A step's minute, for claims. The steps that would come before the first and after the last are a
// minute outside the timeline.
pub spec fn Timeline.at(self, step: Int) -> Int {
  opaque
  if step < 0 {
    @first - 1
  } else if step < @steps() {
    min(@first + step * @stride, @last)
  } else {
    @last + 1
  }
}

// Whatever lasts a whole stride is looked at, and so is whatever is under way at either end.
pub proof fn no_stride_is_skipped(timeline: Timeline, step: Size) {
  require step + 1 < timeline.steps()

  claim 0 < timeline.minute(step + 1) - timeline.minute(step) <= timeline.stride
  claim timeline.minute(0) == timeline.first
  claim timeline.minute(timeline.steps() - 1) == timeline.last
}

// No event that lasts a stride's worth of minutes can fall between two steps.
pub proof fn a_stride_has_a_step(timeline: Timeline, begins: Minute, ends: Minute) {
  require timeline.first <= begins, ends <= timeline.last, ends - begins + 1 >= timeline.stride

  claim any step in 0..timeline.steps() { begins <= timeline.at(step) <= ends }

  prove begins <= timeline.at((begins - timeline.first).ceil_div(timeline.stride)) <= ends
}

// An unbroken stretch of steps at which something is happening. `peak` is the first of them that
// has the greatest margin.
pub data Run {
  first: Size,
  last: Size,
  peak: Size,
  // the fast search saw the steps surely rise to `peak`, and then fall
  has_one_crest: Bool = false,
} where first <= peak <= last

// Returns a run of one step.
pub inline fn Run.at(step: Size) -> Run { Run { first: step, last: step, peak: step } }

// Says whether a step other than `peak` could be a crest, as the heights module calls them.
pub fn Run.may_have_another_crest(self) -> Bool { not @has_one_crest and @last - @first >= 2 }

// The minutes from `begins` to `ends` are in the timeline, and have all of a run's steps and no
// others.
pub spec fn Timeline.takes_in(self, run: Run, begins: Int, ends: Int) -> Bool {
  @at(run.first - 1) < begins <= @at(run.first) and @at(run.last) <= ends < @at(run.last + 1)
}

pub proof fn steps_are_in_order(timeline: Timeline, earlier: Int, later: Int) {
  about timeline.at(earlier), timeline.at(later)
  claim if earlier <= later { timeline.at(earlier) <= timeline.at(later) }
  claim if -1 <= earlier < later <= timeline.steps() { timeline.at(earlier) < timeline.at(later) }
}

test "the last minute is looked at once, whether or not a stride lands on it" {
  uneven = Timeline { first: 100, last: 250, stride: 60 }
  expect List.filled_by(uneven.steps(), step => uneven.minute(step)) == [100, 160, 220, 250]
  expect Timeline { first: 100, last: 220, stride: 60 }.steps() == 3
  expect Timeline { first: 5, last: 5, stride: 60 }.steps() == 1
}
