// Times that are tied to a zone's changing offset, with separate arithmetic for elapsed time and
// clock-face time, and explicit choices for readings that are skipped or repeated.

pub module

must only panic explicitly

import ./core/calendar
import ./core/days
import ./core/patterns
import ./core/plans
import ./core/reading
import ./core/schedules
import ./core/yearly
import ./core/zoned
import ./core/zones

pub type FaceMicros = reading.FaceMicros

pub type Reading = reading.Reading
pub type OutOfRange = reading.OutOfRange
pub type Span = reading.Span

pub type Weekday = calendar.Weekday
pub type Week = calendar.Week  // No call takes one, since a bad week is refused.

pub type Zone = zones.Zone
pub type ZoneTable = zones.ZoneTable
pub type Change = zones.Change
pub type ZoneError = zones.ZoneError
pub type Occurrence = zones.Occurrence
pub type Gap = zones.Gap

pub type YearlyRule = yearly.YearlyRule
pub type YearlyChange = yearly.YearlyChange
pub type DayRule = yearly.DayRule
pub type RuleClock = yearly.RuleClock
pub type RuleError = yearly.RuleError

pub type ZonedTime = zoned.ZonedTime
pub type Policy = zoned.Policy
pub type IfSkipped = zoned.IfSkipped
pub type IfRepeated = zoned.IfRepeated
pub type Resolved = zoned.Resolved
pub type Resolution = zoned.Resolution
pub type Rejected = zoned.Rejected
pub type Keep = zoned.Keep
pub type Step = zoned.Step
pub type Direction = zoned.Direction
pub type Parsed = zoned.Parsed
pub type ParseError = zoned.ParseError

pub type Day = days.Day

pub type Schedule = schedules.Schedule
pub type Entry = schedules.Entry
pub type Outcome = schedules.Outcome
pub type Plan = plans.Plan
pub type End = plans.End
pub type PlanError = plans.PlanError
pub type Pattern = patterns.Pattern
pub type MonthDay = patterns.MonthDay
pub type PatternError = patterns.PatternError
