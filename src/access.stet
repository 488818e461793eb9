// Who may do what. Handlers don't test the caller themselves.
import json { Json }
import server/verbs

// A higher rank may do all that a lower one may. Everyone joins as a buyer.
pub table Role | rank: Int {
  buyer        | 0
  forester     | 1
  office       | 2
  admin        | 3
}

pub Role is Json

pub type Office = verbs.HasRole<Text, 2>
