// The ways in which a request can end.
import ./helper { Strike }

// Why a request got no answer, through no fault of its own.
pub type Excuse = no_helper | interrupted

// Why a request is harmful. A repeat of a harmful request needs only one strike.
pub type Grounds = strikes(List<Strike>) | repeat(Strike)

// How a request ended in an earlier run. One that's `unsaved` is harmful, but couldn't be added to
// the file of those. Journals spell out these names, so they can't change.
pub type Fate = ok | harmful | unsaved

pub type Outcome = answered(List<u8>) | harmful(Grounds) | unserved(Excuse) | recalled(Fate)
pub data Ending { number: Int, request: List<u8>, outcome: Outcome }
