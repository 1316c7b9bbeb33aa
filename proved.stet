// A rule about several calls is proved of a function that makes them. Users can't import this file.
// Each subject has its own part.
part proofs/attempts, proofs/compensation, proofs/corrections, proofs/end_stops, proofs/forgetting
part proofs/jams, proofs/landing, proofs/models, proofs/restarts, proofs/spells, proofs/stalls
part proofs/steady

import ./src/losses { Command, Loss, Losses, Stroke }
import ./src/requests
import ./src/saves { Save }
import ./src/stops { StopSearch, Trail }
import ./src/tracker { Tracker }
import ./backlash {
  Approach, Compensator, Direction, Distance, Length, Position, Reading, Request, Settings, Steps,
  Threshold,
}
