// What's kept of a batch once its rows have been read.

pub data Profile { rows: Size, fields: Map<Text, Field> }

pub data Field { blanks: Size, values: Values }

// What's known about a field's values, apart from the blank ones.
pub type Values = categories(Map<Text, Int>) | texts
