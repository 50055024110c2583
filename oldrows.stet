// Remembers every change to a record layout by permanent field identity, so that rows written under
// any layout can be read under any other without being rewritten. Start with History.

pub module

import ./src/changes
import ./src/conditions
import ./src/fields
import ./src/filters
import ./src/history
import ./src/layouts
import ./src/plans
import ./src/readers
import ./src/rows
import ./src/sources
import ./src/steps
import ./src/values

// Values and rows

pub type Value = values.Value
pub type Kind = values.Kind
pub type FieldType = values.FieldType
pub type Row = rows.Row
pub type Values = rows.Values
pub type NewItems = rows.NewItems
pub type RowError = rows.RowError

// Recording changes

pub type History = history.History
pub type Change = changes.Change
pub type ItemType = changes.ItemType
pub type Conversion = steps.Conversion
pub type Mapping = steps.Mapping
pub type Layout = layouts.Layout
pub type ListLayout = layouts.ListLayout
pub type Field = fields.Field
pub type FieldId = fields.FieldId
pub type ChangeError = changes.ChangeError
pub type UnknownLayout = history.UnknownLayout

// Reading rows under another layout

pub type Reader = readers.Reader
pub type Plan = plans.Plan
pub type Source = sources.Source
pub type Step = steps.Step
pub type Method = steps.Method
pub type PlanError = plans.PlanError

// Filtering stored rows

pub type Filter = filters.Filter
pub type Condition = conditions.Condition
pub type Query = filters.Query
pub type StoredFilter = filters.StoredFilter
pub type FilterError = filters.FilterError
