// The rows that the server saves. A form shows the message that follows each `where`.

pub type UserName = Text
  where not it.is_blank() and it.char_count() <= 100, "Enter a name of up to 100 characters."

pub type DepartmentName = Text
  where not it.is_blank() and it.char_count() <= 40, "Enter a name of up to 40 characters."

// A weight. A department with twice the share gets twice the hours, while both have work waiting.
pub type Share = Int where 1 <= it <= 100, "Enter a whole number from 1 to 100."

pub data Department { id: Int, name: DepartmentName, share: Share }
