// A runbook as a lead writes it. A form shows the message that follows each `where`.

pub type Title = Text
  where not it.is_blank() and it.char_count() <= 100, "Enter a title of up to 100 characters."

pub type Summary = Text where it.char_count() <= 500, "Keep the summary to 500 characters."

pub data Heading { title: Title, summary: Summary = "" }

pub const max_steps = 100
pub const max_fields = 10

pub type Wording = Text where it.char_count() <= 2_000, "Keep this to 2,000 characters."
pub type Minutes = Int where 1 <= it <= 10_080, "Choose from 1 to 10,080 minutes, which is a week."

pub type ValueName = Text
  where not it.is_blank() and it.char_count() <= 40 and not it.has('{') and not it.has('}'),
    "Enter a name of up to 40 characters, with no braces."

// A value that a step records. If it `can_wait`, the operator may fill it in later.
pub data DraftField { key id: Int, name: ValueName, can_wait: Bool = false }

pub data StepDetails {
  title: Title,
  instruction: Wording,
  command: Wording = "",
  fields: List<DraftField> = [],
  good_for: Minutes? = none,   // Only a check has this.
  relies_on: List<Text> = [],  // These are steps' ids, so that they survive a reordering.
  is_point_of_no_return: Bool = false,
}

// A rollback step `undoes` the main step with that id. places.stet says what order they're kept in.
pub data DraftStep { key id: Text, details: StepDetails, undoes: Text? = none }
