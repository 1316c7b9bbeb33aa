// How failures are shown to a user.
import backlash { Compensator, Reading }
import ./rig { usual }

const middle = Reading { position: 500 }

test "a request for a target outside the limits says so" {
  _ = Compensator.new(usual, middle).request(1001) catch problem {
    expect "{problem}" == "the target is outside the travel limits"
    return
  }

  panic("the target was accepted")
}

test "a restore of a line that isn't a save says so" {
  _ = Compensator.restore(usual, middle, "hello") catch refusal {
    expect "{refusal}" == "the line is damaged, or isn't a save"
    return
  }

  panic("the line was accepted")
}

test "a figure that's too large names the setting that refuses it" {
  var compensator = Compensator.new(usual, middle)
  compensator.forget_slack(251) catch refusal {
    expect "{refusal}" == "the slack or the sticking is more than max_lost_motion allows"
    return
  }

  panic("the figure was accepted")
}
