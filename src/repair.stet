// A repair, as it's saved.
import ../share/counts { Counts }

// A form shows the message that follows each `where`.
pub type Title = Text
  where not it.is_blank() and it.char_count() <= 120, "Enter a title of up to 120 characters."

pub type Prose = Text
  where not it.is_blank() and it.char_count() <= 4_000,
    "Write something, in up to 4,000 characters."

pub type Script = Text where not it.is_blank() and it.size <= 200_000

// What a trial and an approval cover. Each edit makes a new version, starting from 1.
pub data Plan { version: Int = 1, script: Script, expected: Counts }

pub data Repair { author_id: Text, written_at: Moment, title: Title, reason: Prose, plan: Plan }
