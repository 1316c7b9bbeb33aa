// A simulated actuator, for this package's tests and for its users'.

pub data FakeActuator {
  // Where the end stops are.
  low: Int = 0,
  high: Int = 1000,
  // The slack's width in each of some equal zones between the end stops.
  slacks: List<Int>,
  // A shorter command has no effect.
  smallest_move: Int = 1,
  position: Int,
  // How far the drive has turned back from pushing the load up.
  backed_off: Int = 0,
}

pub fn FakeActuator.slack(self) -> Int {
  @slacks[min((@position - @low) * @slacks.size / (@high - @low), @slacks.size - 1)]
}

// How many steps the drive can turn in this direction before the load follows.
pub fn FakeActuator.gap(self, direction: Direction) -> Int {
  if direction is :up { @backed_off } else { @slack() - @backed_off }
}

pub fn FakeActuator.read(self) -> Reading {
  end_stop: Direction? = if @position == @high {
    :up
  } else if @position == @low {
    :down
  } else {
    none
  }

  Reading { position: @position, end_stop }
}

pub fn FakeActuator.move(edit self, steps: Int) -> Reading {
  if steps.abs() < @smallest_move { return @read() }
  if steps > @gap(:up) {
    @position = min(@position + steps - @gap(:up), @high)
    @backed_off = 0
  } else if -steps > @gap(:down) {
    @position = max(@position + steps + @gap(:down), @low)
    @backed_off = @slack()
  } else {
    @backed_off -= steps
  }

  @read()
}
