// A runbook as a lead writes it. A form shows the message that follows each `where`.

pub type Title = Text
  where not it.is_blank() and it.char_count() <= 100, "Enter a title of up to 100 characters."

pub type Summary = Text where it.char_count() <= 500, "Keep the summary to 500 characters."

pub data Heading { title: Title, summary: Summary = "" }
