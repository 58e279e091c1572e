// A press of the big button or of "Call a break", which a phone keeps until it has been answered.
import json { Json }

// The phone makes this up, so that a press is known however often it's sent.
pub type PressId = Text where 1 <= it.size <= 64

pub type Button = frame | pause

// `number` and `rewinds_seen` are the tap that the phone was offering, for a break too.
pub data Press { id: PressId, shot_id: Text, button: Button, number: Int, rewinds_seen: Int }

// `at` is when it was pressed. The phone has worked that out by the server's clock.
pub data KeptPress { press: Press, at: Moment }

// A phone that has more sends them in several calls.
pub const batch_size = 50

pub type Batch = List<KeptPress> where it.size <= batch_size

// A kept press that's older than this isn't logged.
pub const max_press_age = 24h

// What became of a press. Every case but the first says why it wasn't logged.
pub type Fate =
  | logged
  | off_set
  | rewound
  | too_old
  | taken(by: Text)  // the name on the frame that got there first
  | already_mine
  | out_of_turn
  | overtaken  // The log has a frame from after this break.
  | clock_set_back

pub Button is Json
pub Press is Json
pub Fate is Json
