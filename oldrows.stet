// Remembers every change to a record layout by permanent field identity, so that rows written under
// any layout can be read under any other without being rewritten.

pub module

import ./src/values

pub type Value = values.Value
pub type Kind = values.Kind
pub type FieldType = values.FieldType
