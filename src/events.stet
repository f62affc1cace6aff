// What's saved in a repair's history.
import ./repair { Plan, Prose, Title }

pub type Event =
  | planned(Plan)           // Its first version, or a later one.
  | reworded(Title, Prose)  // The title and the reason that it had before.

pub data Entry { by: Text, at: Moment, event: Event }
