// What's saved in a repair's history.
import ../share/counts { Counts, TableName }
import ../share/findings { Finding }
import ./repair { Plan, Prose, Title, Trial }

pub type Event =
  | planned(Plan)           // Its first version, or a later one.
  | reworded(Title, Prose)  // The title and the reason that it had before.
  | tried(Trial, Bool)      // And whether its counts were the expected ones.
  | approved(version: Int)
  | approval_taken_back(reason: Prose)
  | started
  | called_off(reason: Prose)
  | ran(Counts, Bool)            // And whether those were the expected ones.
  | explained(TableName, Prose)  // Only from before explanations needed accepting.
  | withdrawn(reason: Prose)
  | commented(Prose)
  | offered(TableName, Finding, Prose)
  | accepted(TableName, Finding)
  | sent_back(TableName, Prose)
  | corrected(tables: List<TableName>, correction: Int)
  | handed_over(from: Text, to: Text, reason: Prose)  // Those are the two authors' ids.

pub data Entry { by: Text, at: Moment, event: Event }
