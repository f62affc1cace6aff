// A repair as a line in a list.
import fields
import server/backend { User }
import ../share/counts { TableName }
import ../share/stages { Stage }
import ./account
import ./repair { Repair }
import ./state { State }

pub data Summary {
  key number: Int,
  title: Text,
  author: Text,
  written_at: Moment,
  tables: List<TableName>,
  stage: Stage,
  is_held: Bool,
}

pub Summary is fields.Fields

pub fn summary(db: State, user: User, number: Int, repair: Repair) -> Summary {
  Summary {
    number,
    title: repair.title,
    author: account.name_of(db, repair.author_id),
    written_at: repair.written_at,
    tables: repair.tables(),
    stage: repair.stage(),
    is_held: not db.obstacles_if_runnable(user, repair).holds.is_empty(),
  }
}
