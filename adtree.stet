// An all-dimensions tree, which answers counting questions about categorical records.

pub module

import ./src/categories
import ./src/records

pub type Records = records.Records
pub type RecordCount = records.RecordCount
pub type ValueCount = categories.ValueCount

// What the package's calls can fail with.
pub type TooManyRecords = records.TooManyRecords
pub type UnknownValue = categories.UnknownValue
pub type WrongLength = records.WrongLength
